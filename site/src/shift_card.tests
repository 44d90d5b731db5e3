import ./units { Units }

test "any shift has a table, which agrees with its verdict and its longest closure" (
  shift: Shift,
  units: Units,
) {
  first_bad = rows(shift).find_where(row => row.kind != :works)
  expect first_bad.map(i => shift.slots[i].hour) == shift.first_failure()?.hour
  if shift.longest_closure(units).limit.allows(shift.job.length) { expect first_bad is none }
}
