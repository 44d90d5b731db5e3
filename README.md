# One Lane, Two Queues

A roadwork calculator for a closure where opposing traffic takes turns through one lane. It runs in
the browser, with no server. It's written in Stet, whose pages are experimental, and has been tried
only in Chromium.

Enter the closure's length, the speed through it, the share of trucks and the hourly traffic from
each end, in feet or meters. The page gives the flagging times, each end's waits and queue, and a
time and distance diagram with the traffic playing above it. Enter the distance back to a junction,
and it finds the longest closure that keeps the queue clear of it. The job is kept in the page's
address, so a plan can be bookmarked or sent, and it prints with a card for the flaggers.

    stet run --watch                  # serves the page, and needs Node 22.15 or later
    stet prove --thorough
    stet test --thorough --scripts    # some tests need Chromium
    stet release                      # writes the site to site/dist

## Open questions

The brief leaves these open, so they were decided here.

- **What is capacity?** Longer turns pass more traffic, so there has to be a longest turn. Demand
  exceeds capacity when no turns of 10 to 180 s keep up with both ends. The busier end then gets
  180 s, and the other a share in proportion to its traffic.
- **What if only one end is over capacity?** Neither end is given a waiting time.
- **When is a junction clear?** When a queue 50% longer than usual would end at it, or short of it.
- **Are the assumed figures right for your road?** They're plausible round numbers, and haven't been
  checked against field counts or any agency's manual. A car takes up 25 ft and a truck 75 ft. The
  rest, including those above, can be changed under Assumptions.

The model takes traffic to arrive evenly, and every vehicle to keep the entered speed. A slower
vehicle is outside it, so the page tells flaggers never to release traffic by the clock alone.

## What's proved

These hold within that model, for every job that can be entered. The files are in site/src.

- **Opposing vehicles are never in the lane together.** A vehicle that's let in, even a truck at the
  last instant of its turn, has been wholly out for the safety margin before any is let in from the
  other end. That holds over capacity too. (cycle.stet)
- **The phases add up exactly to the cycle,** in whole seconds, with no gap or overlap. (cycle.stet)
- **The turns are the shortest that keep up.** If any allowed turns would pass a whole cycle's
  traffic, the chosen ones do, and neither is longer. (turns.stet, cycle.stet)
- **Over capacity there's a rate of growth, and no waiting time.** That's so exactly when either end
  has more traffic than its turns pass, and an end's rate is its excess. (queues.stet)
- **The longest closure is the longest.** Every length up to it keeps up, with each queue's
  worked-out length clear of its junction, and no greater length does. That queue length has room
  at least for all who arrive while the flagger shows STOP. (limit.stet, queues.stet)
- No vehicle that's followed for the drawings is let in on STOP. (trips.stet)
- A job's text in a link reads back as the same job. (link.stet)

## What's only tested

- The time between vehicles, the waits, the exact length of a queue, and how soon a growing queue
  reaches its junction. They're compared with worked examples, and the last three with a simulation
  of single vehicles.
- All that the page shows. Tests read back the figures, the tables, the diagram, the road and the
  chart. Queues are rounded up, and the room that's left is rounded down.
- Reading what's typed. No plan shows while a field is unfinished or out of range, and switching
  units never changes the job.
- Playback, links, printing, fitting a phone, and that generated jobs cause no panic.

## Stet's parts

The page uses the look, icons, toasts and extra/data_table. It leaves extra/zoomable, because the
diagram has to stay lined up with the road above it, and a click on it picks a moment. It leaves tabs
and tooltips, so that every answer and hint is in sight on a phone.
