# One Lane, Two Queues

A roadwork calculator for a closure where opposing traffic takes turns through one lane. It runs in
the browser, with no server. It's written in Stet, whose pages are experimental, and has been tried
only in Chromium.

Enter the closure's length, the speed through it, the share of trucks and the hourly traffic from
each end, in feet or meters. The page gives the flagging times, each end's waits and queue, and a
time and distance diagram with the traffic playing above it. Enter the distance back to a junction,
or a limit on waiting, and it finds the longest closure that keeps to them. Paste a day of hourly
counts, and it finds the hours when the lane can close, and plans a shift hour by hour. A switch
rounds the flagging times to 5 s. The job is kept in the page's address, so a plan can be bookmarked
or sent, and it prints with a card for the flaggers, and a table for their shift.

    stet run --watch                  # serves the page, and needs Node 22.15 or later
    stet prove --thorough
    stet test --thorough --scripts    # some tests need Chromium
    stet release                      # writes the site to site/dist

## Rules

The brief leaves these open, and the owner has settled them. These must always hold:

- If there are trucks, a junction is called clear only when its queue fits, with a truck in it and
  the surge allowance on top.
- Flaggers who follow the card never have opposing vehicles in the lane together, even after a turn
  is held.
- An hour is in a window exactly when it has a count, and works when that's typed in alone.
- A shift's longest closure works in every one of its hours, and no longer whole length does.
- An hour that starts or ends with a queue left over never has a waiting time.
- With "Round times to 5 s" on, every time on the card, and every turn and STOP in the shift's table,
  is a multiple of 5 s. With it off, nothing is rounded to 5 s.
- Rounding never shortens STOP. So 31 s becomes 35 s, and a crew that accepts less can lower "Safety
  margin".
- Every wait, queue and outcome is for the times that flaggers are given.
- Scrolling never changes a figure.
- An accepted line that has a tab gives each end the count in its own cell.
- No plan is shown or printed from a damaged link until the user asks for one.

The rest say what the page does.

- **"Round times to 5 s"** is off at first, and in a link that doesn't have it. With it on, STOP is
  the lane's time to empty plus the margin, raised to a multiple of 5 s. The turns are the shortest
  multiples of 5 s that keep up with that, between "Shortest turn" and "Longest turn". The greatest
  such multiple is then the longest turn, wherever flaggers or the verdict are given one. If none keep
  up, demand exceeds capacity, even where unrounded turns would do, and the quieter end's share is
  raised to a multiple of 5 s. Waits and queues follow those times, and aren't rounded to 5 s.
- **The turns have no time to spare,** so the card says what to do about a queue that's left. Within
  capacity, the flagger tells the other, and holds SLOW until it has gone, but never past the longest
  turn. Every later time comes later by as much, and both ends show STOP for the lane's whole time to
  empty, counted from when the paddle really turns. The other flagger may not see that paddle, so the
  card says to tell them then too. The waits and queues count on each queue being cleared. Over
  capacity, each turn ends on time, even with vehicles waiting. Held turns get no allowance of their
  own.
- **A limit on waiting is promised only "if no turn is held".** When there's a limit, the card and the
  shift's table warn that holding a turn can break it, wherever they say to hold one.
- **A closure works** if it keeps up, both junctions are clear, and no end with traffic has a longest
  wait above "Longest wait allowed", if that's given. The page names the first obstacle of capacity,
  junction A, junction B, the wait at A and the wait at B. The verdict names both junctions if both
  can be blocked. So where a junction can be blocked, neither the verdict nor the shift's table says
  whether a wait is over the limit too. The limit never changes the turns.
- **A longest closure keeps each junction as far behind its flagger as was entered.** If there's a
  junction, its panel and the shift's both say so, and to measure again if a flagger moves toward one.
  Each leaves that out where its own longest closure is "None".
- **"Hourly counts" has a line for each hour:** the hour, as 7, 07, 7:00 or 07:00, and its counts from
  A and B. Lines come in any order, and hours may be missing. Blank lines are ignored, even with tabs.
  The first bad line or repeated hour is refused by its number, which counts blank lines too. A
  refused paste outlasts a reload if it's at most 1,000 bytes. An accepted one comes back in order of
  its hours.
- **A line that has a tab is a row of cells,** split at each tab. Its first three must be the hour and
  the two counts, ignoring spaces around each, and any later ones must be blank. A line with no tab is
  split at its spaces, so it can't show an empty cell: "8 1 020" is 1 from A and 20 from B.
- **A window is an unbroken run of hours that work,** each judged alone, and may cross midnight. The
  longest is listed first, and then the earliest start. Midnight is written 0:00.
- **A shift** may cross midnight, and equal hours mean all 24. It needs both hours, and a count for
  each hour in it. Its longest closure is the least of its hours', in whole feet or meters, and is
  set by the first hour that has it. If every length works, no hour sets it. A shift isn't judged at
  the change of hour, where a sharp rise in traffic can meet the last hour's times, and queue further
  back than either hour does.
- **When there's a shift's table, the top of the page has two verdicts,** on the screen and on paper.
  One says that it's for the traffic fields, and the other is the shift's.
- **Queues are left over only in the shift's table.** A shift starts with none. An hour that's over
  capacity leaves each end's hourly growth to the next, which is planned with those vehicles added.
  If that hour keeps up, it's "Clearing a queue", whatever its junctions and waits, and leaves none.
  Once a sum passes 3,000, that hour and the rest are "Too much traffic to plan", with no times, and
  no figure for what's left. Flaggers then keep to the last times above it in the table, even if those
  pass few of one end's vehicles. Turns end on time in all of those hours, and are held in the others.
  "Clearing a queue" warns of no junction.
- **Demand exceeds capacity** when no turns of 10 to 180 s keep up with both ends. The busier end
  then gets 180 s, and the other a share in proportion to its traffic.
- **If either end is over capacity,** neither is given a waiting time or a queue length.
- **One vehicle of each queue counts as a truck,** if the share of trucks is above zero, and the
  others take the average space. A queue of no vehicles has no length. Rates of growth, and the
  vehicles in the drawings, go by the average space alone.
- **A junction is clear** when a queue 50% longer than usual would end at it, or short of it. That
  goes for a closure that's over capacity too.
- **A queue that barely grows** has its rate rounded up to 1 veh/h, but its time to a junction goes
  by the exact rate. From 24 hours on, that's given as "after a day or more". The time can be many
  cycles early.
- **A link that can't be read opens the example's fields, and no plan.** A notice takes the plan's
  place, on the screen and on paper, and Print and Copy link are off. Only "Plan with these figures"
  brings the plan back, for what's then in the fields. Until then the address stays as it came, so a
  reload starts from the example again. An address with no job opens the example and its plan.
- **Sliders are for a mouse and the keyboard.** A device with a touch screen has none, even if it has
  a mouse too, and a tap on the diagram picks a moment there. No slider follows a finger or a pen.
- **The card goes on counting minutes past the hour,** as in 137:17.
- **A longest closure of "None" always says "Try a quieter hour",** even for a junction so near that
  no hour with traffic at that end can work.
- **A longest closure between 10 m and 33 ft is "None" in feet,** since no whole number of feet that
  can be entered works.
- **The assumed figures haven't been checked in the field,** or against any agency's manual. They're
  plausible round numbers. A car takes up 25 ft and a truck 75 ft. The rest, including the turns'
  limits and the surge allowance, can be changed under Assumptions.

The model takes traffic to arrive evenly, and every vehicle to keep the entered speed. A slower
vehicle is outside it, so the page tells flaggers never to release traffic by the clock alone.

## What's proved

These hold for every job that can be entered, with "Round times to 5 s" on or off. The files are in
site/src. The proofs share four gaps:

- They go by the model above, and treat traffic as a steady stream, which can hold part of a vehicle.
- Waits and queues are proved only for turns that end on time. A held turn lengthens both at the other
  end. A queue has the surge allowance for that, but a wait has none, and can pass "Longest wait
  allowed".
- They cover each hour's own waits and queues, and not those at the change from one hour's times to
  the next, which can be longer.
- They cover how figures are worked out, but not how they're shown, apart from the times on the card
  and in the shift's table. The charts, the other levels of traffic and the flaggers' instructions
  are only tested.

### The flagging times

- **Opposing vehicles are never in the lane together,** even over capacity. A truck that's let in at
  the last instant has been wholly out for the safety margin before the other end goes. (cycle.stet)
- **The phases add up exactly to the cycle,** in whole seconds, with no gap or overlap. (cycle.stet)
- **The flaggers' card keeps both of those rules,** and each end shows SLOW for just its own turn.
  (card.stet, units.stet)
- **Holding a turn keeps opposing vehicles apart too,** however long it's held, if both flaggers let
  their later times come later by as much. The card gives the longest turn, and the time for STOP
  after a held one, just when the closure is within capacity. (card.stet, units.stet)
- **The turns are the shortest allowed that keep up.** Each vehicle takes the average following gap,
  plus the time to cover its space. If no turns keep up, the busier end gets the longest, and the
  other its share. (turns.stet, cycle.stet, job.stet)
- **With the switch on, every time on the card is a multiple of 5 s,** and so is every turn and STOP
  in the shift's table. STOP is rounded up, and the longest turn down, each by less than 5 s. With it
  off, nothing is rounded to 5 s. (card.stet, shift_card.stet, job.stet, turns.stet)

### Waits and queues

- **The waits, queues and outcomes are for the card's times.** (card.stet)
- **The longest wait runs from STOP until the first driver moves off.** The average follows Webster's
  formula for even traffic, to the nearest second. (queues.stet)
- **A queue has room for all who stop,** including those who join while its front moves off. If there
  are trucks, one vehicle has a truck's space, and the rest have the average. A surge adds just the
  surge allowance. (queues.stet, job.stet)
- **Within capacity, a junction is called clear just when that queue fits, with its surge.** So
  wherever trucks come, a junction that one truck would block is never called clear. (limit.stet)
- **If either end has more traffic than its turns pass, neither has a waiting time.** Each is given
  the vehicles an hour by which its queue grows. Where the growth is also given as a length, that's at
  least those vehicles' space. How much more, and when it's too fast to give, are only tested.
  (queues.stet)
- **A growing queue with a junction is always given a time at which a surge can block it.** That's
  when the queue first has no room left for a surge. An end that keeps up while the other doesn't is
  warned too, if its first queue has no such room. (queues.stet)

### The verdict and the longest closure

- **A closure is said to work just when it keeps up, clears both junctions and keeps to the limit on
  waiting.** Otherwise its first obstacle is named. The limit applies only to an end with traffic,
  and never changes the turns. (limit.stet)
- **Every length up to the longest closure works, and no longer whole length does,** in feet or
  meters. The obstacle that's named is the one at the next whole length, and every longer closure
  meets it too, or is over capacity. Each length is judged with the junctions as far behind the
  flaggers as was entered. So if lengthening moves a flagger toward one, measure again. (limit.stet)

### The day and the shift

- **An hour is in a window exactly when it has a count, and works when that's typed in alone.** No
  window could start sooner or end later, and they're in order. That none is listed twice, and which
  obstacle the chart gives for an hour, are only tested. (day.stet)
- **A shift is said to work just when each of its hours works alone.** Otherwise the first that
  doesn't is named, with its obstacle. (shift.stet)
- **A shift's longest closure works in every one of its hours, and no longer whole length does.** The
  hour that's named is the first that allows no more. (shift.stet)
- **No vehicle is lost or made up between a shift's hours.** It starts with no queue, and each hour is
  planned for its count plus what the last one left. Once a sum passes 3,000, no hour has times.
  (leftovers.stet, shift_card.stet)
- **The shift's table has each planned hour's own turns.** Its time for STOP gets a truck out, plus
  the margin, and is the same in every hour. Each row's time of day, vehicles and obstacle are only
  tested. (shift_card.stet, units.stet)
- **In that table, an hour that starts or ends with a queue left over never has a waiting time,** and
  ends its turns on time. Every other hour holds its turns, and has the longest wait of each end with
  traffic. (shift_card.stet)

### Fields, links and drawings

- **A field takes exactly what's typed,** in the unit beside it, and changes nothing else. It accepts
  every plain number in its range that needs no rounding, with up to two decimals, and with commas at
  every thousand or none. It refuses all else, but an optional field may be blank. (entries.stet)
- A paste that's accepted has a count for each line that isn't blank, and no others. **If the line has
  a tab, A's count is the number in its second cell and B's is the one in its third,** and any later
  cells are blank. Reading the hour, reading a line with no tab, and that every good paste is
  accepted, are only tested. (counts.stet)
- Switching units never changes the job. That a refused figure is still refused once it's converted
  is checked on every call. (worksheet.stet, entries.stet)
- The text that's written for a link reads back as the same job and day. (link.stet)
- The drawings' traffic is never let in on STOP, and none is left out, except where a busy drawing
  shows a sample. (trips.stet)

## What's only tested

- That whole vehicles behave as a steady stream does. Both ends of generated jobs are compared with
  a simulation of single vehicles, in trips.tests, which gives the reason for each tolerance.
  - None waits longer or stops further back than the page says, even with a truck at the head of its
    queue. Their average wait is close to the page's, though less so in thin traffic.
  - Over capacity, they're followed for 20 cycles. They pile up at the page's rate, and meet the back
    of the queue where its growth in length says, to within one turn's vehicles. None stops within a
    surge of a junction sooner than the page says.
- All that the page shows. Tests read back the figures, the tables, the diagram, the road and the
  charts. The flaggers' card is also read after changes, over capacity, for the longest cycle and as
  it's printed, and so is what it says about holding a turn. The day and the shift's table are read
  as they're printed too. Queues are rounded up, and the room that's left is rounded down.
- That the switch reaches the job, and that the drawings and the other levels of traffic follow it.
  Tests also read back the two verdicts at the top, and the sum that explains a rounded STOP.
- That the plan is for what's typed. Each field reaches its own part of the job, and after every
  event of a page test, the job must have each typed figure that isn't refused, and the day each
  count (worksheet.stet). No plan shows while a field is unfinished or out of range, even after a
  reload, which leaves "?" in that field, unless it's a paste that's kept.
- That a field accepts whatever figure the page writes in it. That's exactly what was typed, or to
  within a hundredth if it's from the other units.
- That scrolling changes nothing. A finger swipes from each control, in Chromium's touch emulation.
  No real phone or pen has been tried.
- That a damaged link shows no plan until it's asked for. Links are damaged at random, and the page
  is read on the screen and on paper after typing, pasting and reloading.
- That the page says to measure a junction again, and that holding a turn can break the limit on
  waiting, just where each applies. Both are read on the screen and on paper.
- Playback, links old and new, printing, fitting a phone, and that generated jobs cause no panic.

Each link is checked as it's opened. Its figures have to be in range, and its text has to be just
what the page would write for them. A changed digit can still pass, as another job.

## Stet's parts

The page uses the look, icons, toasts and extra/data_table. It leaves extra/zoomable, because the
diagram has to stay lined up with the road above it, and a click on it picks a moment. It leaves tabs
and tooltips, so that every answer and hint is in sight on a phone. The day's counts are a plain
text field, and not extra/data_table's grid, because a paste is kept as its lines and refused by
their numbers.
