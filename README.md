# One Lane, Two Queues

This page helps a flagging contractor plan a closure where traffic from two ends, A and B, takes
turns through one lane. It gives the flagging times, each end's waits and queue, a time and distance
diagram, and the longest closure that keeps the queues clear of nearby junctions. With a day of
hourly counts, it also finds when the lane can close, and plans a shift hour by hour. It runs in the
browser, with no server.

## Plan a closure

You need Stet, and Node 22.15 or later. Run this in the project's folder, and open the address that
it prints.

    stet run --watch

The page opens with an example job, in feet. Type these figures over it, and the plan follows.

| Field | Type |
|-|-|
| Closure length | 1,200 |
| Speed through it | 30 |
| Traffic from A | 400 |
| Traffic from B | 250 |
| Share of trucks | 15 |
| Junction behind A | 900 |

The page says "This closure keeps up", and gives these answers.

- A flows for **41 s** and B for **27 s**. After each turn both ends show STOP for **34 s**, so one
  cycle takes 136 s.
- The queue at A is **563 ft** long, and its longest wait is 1 min 38 s. In a surge it reaches
  844 ft, which is 56 ft short of the junction. The queue at B is 368 ft long.
- The longest closure is **1,377 ft**. Any longer, and a surge at A would block the junction.

To plan a shift, paste these lines into "Hourly counts". Each has an hour and its counts from A and
B. Then type 9 in "Shift starts" and 12 in "Shift ends".

    9 380 260
    10 400 250
    11 480 320

The lane can close from 9:00 to 11:00, but the shift fails at 11:00, when the queue can block the
junction. Press "Use the shift’s length" to shorten the closure to **805 ft**, and the shift works.

"Print" gives the plan with a card for the flaggers, and a table for their shift. The job is kept in
the page's address, so you can bookmark it, or send it with "Copy link".

## Known limits

Read these before you put a plan on the road.

- **The assumed figures haven't been checked in the field,** or against any agency's manual. A car
  takes up 25 ft and a truck 75 ft, and the rest can be changed under "Assumptions".
- **Traffic is taken to arrive evenly, and to keep the entered speed.** A slower vehicle can still be
  in the lane when STOP ends, so flaggers are told never to release traffic by the clock alone.
- **Waits and queues are for turns that end on time and clear their queues.** A held turn lengthens
  both at the other end. A queue has only its surge allowance for that, and a wait has nothing. So the
  verdict promises a limit on waiting only "if no turn is held", and wherever flaggers are told to
  hold one, they're warned that it can break the limit.
- **A longest closure keeps each junction as far behind its flagger as you entered.** If a flagger
  moves toward one, measure again. Both longest closures say so if there's a junction, unless they're
  "None".
- **A blocked junction hides a wait that's over the limit,** in the verdict and in the shift's table.
  An hour that's "Clearing a queue" warns of neither.
- **A shift isn't judged at the change of hour.** A sharp rise in traffic can meet the last hour's
  times, and wait longer or queue further back than either hour does.
- **In an hour with "Too much traffic to plan",** flaggers keep to the last times above it in the
  table, even if those pass few of one end's vehicles.
- **A longest closure of "None" always says "Try a quieter hour",** even where a junction is so near
  that only moving the flagger would help. One between 10 m and 33 ft is also "None" in feet.
- **The time at which a barely growing queue blocks a junction can be many cycles early.**
- **Some damage to a link goes unnoticed.** A changed or lost digit can pass as another job, and a
  link that has lost its whole job opens the example. Check the figures in a link that you're sent.
- **A pasted line with no tab can't show an empty cell,** so "8 1 020" is 1 from A and 20 from B.
- **Some tables don't fit every screen.** The card's last column is cut off on a touch screen 320 px
  wide, and so is that of "If the traffic is different" in a window of about 930 px. On paper, a long
  shift's instructions can run on to another sheet.
- **The page has been tried only in Chromium,** and never with a real phone or pen. Stet's pages are
  experimental.

## What's proved, and what's only tested

**The rules in bold in this section must always hold.** The files that it names are in site/src.

### Proved

These hold for every job that can be entered, within the limits above. The proofs treat traffic as a
steady stream, which can hold part of a vehicle. They cover how figures are worked out, but not how
they're shown, apart from the times on the card and in the shift's table.

- **Flaggers who follow the card never have opposing vehicles in the lane together,** even over
  capacity or after a held turn. A truck that's let in at the last instant has been wholly out for the
  safety margin before the other end goes. (cycle.stet, card.stet)
- **The phases add up exactly to the cycle, in whole seconds,** and each end shows SLOW for just its
  own turn. (cycle.stet, card.stet)
- The turns are the shortest that keep up with both ends, from 10 to 180 s unless that's changed. Each
  vehicle takes the average following gap, plus the time to cover its space. If no turns keep up,
  demand exceeds capacity. The busier end then gets the longest turn, and the other a share in
  proportion to its traffic. (turns.stet, cycle.stet, job.stet)
- **With "Round times to 5 s" on, every time on the card, and every turn and STOP in the shift's
  table, is a multiple of 5 s. Rounding never shortens STOP. With it off, nothing is rounded to 5 s.**
  (job.stet, card.stet, shift_card.stet)
- **Every wait, queue and outcome is for the times that flaggers are given.** The longest wait runs
  from STOP until the first driver moves off, and the average follows Webster's formula. A queue
  counts all who stop, even while its front moves off. (card.stet, queues.stet)
- **A junction is called clear only when its queue fits, with a truck in it if there are any, and the
  surge allowance on top.** (verdict.stet, queues.stet)
- **If either end is over capacity, neither has a waiting time,** or a queue length. Each is given the
  vehicles an hour by which its queue grows, and the time at which a surge can first block its
  junction, if one ever can. (queues.stet)
- A closure works just when it keeps up, both junctions are clear, and no end with traffic waits
  longer than "Longest wait allowed". Otherwise the obstacle is the first of capacity, junction A,
  junction B, the wait at A and the wait at B. The limit on waiting never changes the turns.
  (verdict.stet)
- Every length up to the longest closure works, and no longer one in whole feet or meters does. The
  obstacle that's named is the one at the next whole length. (limit.stet)
- **An hour is in a window exactly when it has a count, and works when that's typed in alone.** No
  window could start sooner or end later. The longest comes first, and then the earliest. (day.stet)
- A shift works just when each of its hours works alone, and otherwise the first that fails is named.
  **Its longest closure works in every one of its hours, and no longer whole length does.** That's set
  by the first hour that allows no more. (shift.stet)
- The shift's table starts with no queue, and plans each hour for its counts plus the vehicles that
  the last one left. Once a sum passes 3,000, that hour and the rest have no times. **An hour that
  starts or ends with a queue left over never has a waiting time,** and ends its turns on time. Every
  other hour holds them. (leftovers.stet, shift_card.stet)
- A field takes exactly what's typed, and changes nothing else. It accepts just the plain numbers in
  its range that need no rounding, with up to two decimals, and with commas at every thousand or none.
  An optional one may be blank. Switching units never changes the job. (entries.stet, worksheet.stet)
- An accepted paste has a count for each line that isn't blank, and no others. **An accepted line that
  has a tab gives each end the count in its own cell.** (counts.stet)
- The text that's written for a link reads back as the same job and day. (link.stet)
- The drawings' traffic is never let in on STOP, and none is left out, except where a busy drawing
  shows a sample. (trips.stet)

Two more rules are checked on every call. A link's figures have to be in range, and its text just what
the page would write. A refused figure has to stay refused when the units change.

### Only tested

- Whole vehicles behave as the steady stream does. trips.tests simulates them one by one, and gives
  the reason for each tolerance. None waits longer, stops further back or blocks a junction sooner
  than the page says. Their average wait and a queue's growth in length are close to the page's.
- The page shows the right figures, words, charts and instructions, on the screen and on paper. That
  includes the obstacle for each hour, each row's time of day and vehicles in the shift's table, and
  that no window is listed twice.
- The plan is for what's typed, and none shows while anything is refused, even after a reload. A field
  accepts any figure that the page writes in it.
- Every good paste is accepted, and its hours and its lines without tabs are read correctly.
- **Scrolling never changes a figure.**
- **No plan is shown or printed from a damaged link until the user asks for one.**
- Playback works, old links still open, the page fits a phone, and generated jobs cause no panic.

## The other rules

SPEC.md leaves these open, and the owner has settled them.

- **Rounding** is off at first, and in a link that doesn't have it. It raises STOP, which is the
  lane's time to empty plus the margin, so 31 s becomes 35 s. A crew that accepts less can lower
  "Safety margin". Turns are then the multiples of 5 s from "Shortest turn" to "Longest turn", and the
  greatest of those is the longest turn wherever one is given. If none keep up, demand exceeds
  capacity even where unrounded turns would do, and the quieter end's share is raised to a multiple.
  Waits and queues aren't rounded to 5 s.
- **The turns have no time to spare.** Within capacity, a flagger with vehicles still queued tells the
  other, and holds SLOW until they have gone, but never past the longest turn. That flagger tells the
  other again on turning to STOP. Every later time comes later by as much, and the whole STOP counts
  from when the paddle really turns. Over capacity, each turn ends on time. The card goes on counting
  minutes past the hour, as in 137:17.
- **A queue's length** counts one vehicle as a truck, if there are any, and gives the others the
  average space. An empty queue has no length. A surge adds 50% unless that's changed, over capacity
  too, and one that ends just at a junction leaves it clear. Rates of growth and the drawings use the
  average space alone. Queues are shown rounded up, and the room that's left rounded down.
- **A queue that barely grows** is said to gain 1 veh/h, but its time to a junction goes by the exact
  rate. From 24 hours on, that's "after a day or more".
- **The verdict** names both junctions if both can be blocked. When there's a shift's table, the top of
  the page has a verdict for the traffic fields and another for the shift, on paper too.
- **"Hourly counts"** takes an hour as 7, 07, 7:00 or 07:00. Lines come in any order, hours may be
  missing, and blank lines are ignored, even with tabs. A line with a tab is split at each tab, spaces
  around its cells are ignored, and any cells after the third must be blank. Any other line is split
  at its spaces. The first bad line or repeated hour is refused by its number, counting blank lines.
- **A window or a shift** may cross midnight, which is written 0:00. A shift needs both of its hours,
  and a count for each hour in it. Equal hours mean all 24. If every length works, no hour sets its
  longest closure.
- **Queues are left over only in the shift's table,** where an hour that's over capacity leaves each
  end's hourly growth to the next. If that one keeps up, it's "Clearing a queue", and leaves none. An
  hour with no times is "Too much traffic to plan", has no figure for what's left, and ends its turns
  on time.
- **A reload** brings back an accepted paste in the order of its hours, and a refused one as it was if
  it's at most 1,000 bytes. Anything else that's refused comes back as "?".
- **A damaged link** opens the example's fields, with a notice in the plan's place, and "Print" and
  "Copy link" are off. Only "Plan with these figures" brings a plan, for what's then in the fields.
  Until then the address stays as it came, so a reload starts from the example again.
- **Sliders** are for a mouse and the keyboard, and never follow a finger or a pen. A device with a
  touch screen has none, even if it has a mouse too, and a tap on the diagram picks a moment there.

## Working on the code

    stet prove --thorough
    stet test --thorough --scripts    # some tests need Chromium
    stet release                      # writes the site to site/dist

The code is in site/src, and most files begin by saying what they're for.

- The calculation runs from job.stet through turns.stet, cycle.stet and queues.stet to verdict.stet
  and limit.stet. day.stet, shift.stet and leftovers.stet apply it to each hour.
- worksheet.stet holds what's entered, and address.stet keeps that in the page's address.
- app.stet lays out the panels. The words that they share, and all those for an obstacle, are in
  wording.stet.
- Tests are beside the file that they test, or are named for their subject. Page tests share their
  steps in tabs.tests, and their jobs in samples.tests.
- Spec functions, the sums in claims and the simulation in trips.tests repeat some of the code on
  purpose. Keep them apart from it, so that one slip can't change both.

The page uses Stet's look, icons, toasts and extra/data_table. It leaves extra/zoomable, because the
diagram has to stay lined up with the road above it, and a click on it picks a moment. It leaves tabs
and tooltips, so that every answer and hint is in sight on a phone. The day's counts are a plain text
field, and not extra/data_table's grid, because a paste is kept as its lines and refused by their
numbers.
