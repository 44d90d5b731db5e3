# Reviews

## 2027-01-08, of 1b4e520

This review looked where the one below didn't. **It found one bug, on touch screens.**

### The bug

**Scrolling the form on a phone can overwrite a figure, and the plan follows it with no warning.**

- **Input.** Open the example on a touch screen of 390 by 800 px. Put a finger on the slider under
  "Speed through it", four fifths of the way along and well clear of its knob. Swipe straight up by
  280 px, to scroll toward the plan.
- **The right answer.** The page scrolls, the speed stays at 25 mph, and STOP stays at 29 s. The
  person only scrolled, and on a phone they have to scroll past all five sliders to reach any answer.
- **What it did.** The page scrolled, and the speed became 47 mph as its field left the screen. The
  card gives 18 s of STOP, for a lane that takes 24 s to empty at the speed that was entered. The
  longest closure goes from 1,171 to 2,682 ft. The plan on the screen doesn't repeat the speed, undo
  doesn't bring it back, and a reload keeps 47.
- **The sliders for length and traffic do it too.** Type 900 in "Traffic from A", and swipe up from a
  quarter of the way along its slider. The 900 becomes 270, and "Demand exceeds capacity" becomes
  "This closure keeps up".

This was seen with Chromium's touch emulation, and not on a real phone. A swipe that starts off the
sliders changes nothing. A bare slider on an empty page moves in the same way.

### What else was tried

All of it was on the released page, in Chromium, and nothing panicked.

- The drawings of 566 random jobs, measured against the page's figures: turns, standing queues,
  surges, junctions, distance labels, and the longest closure's chart. All agreed, and no opposing
  lines shared the lane. Each row of "If the traffic is different" matched that traffic typed in.
- Some 1,270 random edits and clicks. At 567 points, the edited plan was compared with a fresh
  opening of its address, element by element. Nothing was stale.
- Leaving and coming back, with the browser's page cache and without, jumps down the page, undo after
  a change of units, and clicks on the diagram. No figure was lost. Printing while a field is refused
  shows no plan.
- Screens from 320 to 1,180 px wide, with touch and without. At 320 px with touch, the card's
  "B shows" is cut to "ST" and "SL", and at 930 px "If the traffic is different" overflows by 56 px.
- A paste of 35,040 lines, which was refused in 1.5 s. The busiest jobs played at over 20 frames a
  second, on a processor slowed to a quarter.

### For the owner to decide

Both start from the example job, and neither breaks a rule as it's written.

1. **Should a blocked junction hide a broken permit?** Allow 2 minutes, and enter 1,500 ft. The
   verdict names only the junction behind A, and so does a shift's table for that traffic. The
   longest waits of 2 min 26 s and 2 min 43 s are shown with no mark, and only the note on the longest
   closure mentions the limit. A crew that deals with the junction by posting a flagger there would
   still break the permit.
2. **Should the page say "Try a quieter hour" where none can help?** Enter a junction 100 ft behind
   A. It says that even with 1 veh/h from A and none from B, since one truck and its surge need
   113 ft. The remedy is to move the flagger, which the page doesn't suggest.

## 2027-01-08, of a2e89b0

**No bug was found.**

### What was tried

All of it was on the built page, in Chromium.

- Some 4,300 random jobs with days and shifts, in both units, rounded and not, and at the ends of
  each range, against a separate model of the rules. The phases, card, waits, queues, rates of growth
  in vehicles, longest closures, windows, shift's verdict and shift's table all agreed. None panicked,
  or took over half a second to enter.
- The longest, slowest and busiest closures, with a shift of 24 hours. For six other jobs with no
  safety margin, the road was read at every second, and never had opposing vehicles in the lane.
- Odd numbers and pastes, switching units while they're refused, reloading, Back and Forward, undoing
  a replaced day, and links that were cut short or altered.
- A shift of 24 hours printed to PDF on A4, from a desktop and from a phone's screen in dark mode.
  No row or column was cut off, though the last of the table's instructions ran on to the next page.

### For the owner to decide

None of these breaks a rule as it's written, but each could hurt a user. The worst is first, and each
starts from the example job.

1. **Should a longer closure bring its junctions nearer?** Enter a junction 900 ft behind B. The
   longest closure is 1,171 ft, and "Use this length" says that it keeps up, with 32 ft to spare at A
   and 157 ft at B. But the flaggers have to move out by 371 ft between them, so on that road a surge
   can block a junction wherever they stand. With a junction at A alone, the answer holds only if B's
   flagger does the moving: if A's does it all, a surge ends 339 ft past the junction. The tickets'
   cases keep the distances fixed too, but the page never says so, or says to measure again.
2. **Should the page promise a wait that a held turn breaks?** Allow 2 minutes. The verdict says
   "Nobody waits over 2 min", and the card says to hold SLOW for a queue for up to 3:00. B's longest
   wait is 1 min 42 s, so holding A's turn for 19 s more breaks the permit, and holding it to 3:00
   makes the wait 4 min 1 s. Held turns were given no allowance on purpose, but the card doesn't
   mention the limit.
3. **Should a shift be judged at the change of hour?** Paste "16 100 850" and "17 500 100", with a
   shift from 16 to 18. It works, and A's longest wait at 17:00 is 1 min 12 s. But the times change
   only as A turns to SLOW, so 17:00's traffic can meet 16:00's wait of 2 min 58 s. By the page's own
   formula, worked by hand, that's up to 38 vehicles and 1,185 ft, past the junction with no surge.
   It takes a sharp change in the traffic, as when a factory lets out.
4. **Should a damaged link show a plan?** Copy a link for a closure of 3,000 ft, and cut off its end
   or add a full stop. The example opens with a good verdict, and a notice in the corner. The notice
   isn't printed, so Print gives a card with 29 s of STOP and no warning. And if the link loses a zero
   from its length, it opens as a closure of 300 ft with no notice, as README.md allows.
5. **Should an empty cell in a paste be refused?** Tabs and spaces count alike, so a row of "8",
   "1 020" and an empty cell is read as 1 from A and 20 from B, and the hour works. A row of "7", an
   empty cell, "380" and a total of "380" is read as 380 from each end.
6. **Should "Too much traffic to plan" keep times that starve one end?** Paste "16 3000 100" and
   "17 1500 900", with a shift from 16 to 18. At 17:00 the flaggers keep to turns of 180 and 10 s,
   which pass 40 of B's 900 vehicles.
