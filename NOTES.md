# Notes

## Rules that must always hold
1. Every litre that's released is in transit, stored or passed downstream.
2. Neither a change of plan nor an outage that lies wholly ahead alters water that's already
   released, even after a restart. That has two limits, since the program can't know better:
   - A restart believes the clock. If that was set back between runs, a change can alter minutes
     that the last run had already released.
   - A restart believes kept-plan.json. A refused change that reached it is in force, if the program
     was killed before it could write over it, or quit with the warning that it couldn't.
3. Advice never asks for more than the turbines can take. Neither advice nor a projection uses
   capacity that's out.
4. Neither advice nor an outage cuts the river below its minimum flow. (An empty reservoir still
   lets out only what comes in, and a flow that's gauged under the minimum is still believed.)
5. The countdown is right: acting at its end still works, with the turbines that are left, and
   acting any later doesn't.
6. Making room for a flood never takes a reservoir under its lower limit.
7. The screen never calls a reservoir within its limits while its present level is outside them, or
   while it's empty. Nor does its row while a fresh reading has it off plan or spilling, or its
   latest level is fresh and was skipped.
8. Nothing that's said of the present, `SPILL NOW` included, hides a deadline.
9. No outage changes the plan in force, and taking advice never writes an outage's cut into it.
10. A swap changes only when one dam lets its water go within two hours of its plan, and never how
    much in all.
11. Between readings, a dam's turbine flow lies between its measured flow and its cut plan, unless
    it runs dry.
12. No copy of the program writes over a change that another saved while both were running.

## Other rules

### The water
- Time moves in whole minutes. A minute's water counts as released when the minute ends. If the
  clock is set back while running, the river waits for it.
- Turbines can change flow at once.
- A dam that a gauge finds over its upper limit rises no further, and is advised to generate its way
  back.
- The projection follows a plan even under the lower limit, down to the shape's lowest point.
- A level exactly at a limit is within it, unless the reservoir is empty. The level is judged to the
  litre, not as it's rounded for the screen. So with a lower limit at the shape's lowest point, the
  advice keeps one litre back.
- Before its first row a dam's plan is its minimum flow, and its inflow is 0. Plan rows and outages
  from before the river's `start` say what's already in transit then.
- When turbines are out, what's left is the capacity less the losses, but never under the minimum
  flow, which a bypass then carries. That counts as turbine flow, in readings too.

### Advice
- The minimum flow comes first, then the lower limit, then avoiding a spill. README.md has the
  exception, for a reservoir that's over its upper limit.
- Advice keeps no margin. It's the very last moment, and runs a reservoir right up to its limit.
- Advice is for one dam at a time, with the others on their plans. The screen warns when taking it
  would make things worse below: a sooner or larger spill, a level further outside a limit, or less
  than the minimum flow. It names the uppermost such dam.
- Nothing beyond 48 hours is considered, so a later flood or drought gets no advice yet.

### The screen
- On a dam's row, a spill or a level that stays too low in this minute gives way to its deadline to
  generate or hold back, but not to later harm that can't be averted. The sentences still give it.
- A screen under 80 columns has just each dam's mark and what its row says, for as many as fit.
- The line about dams that are scrolled away gives their soonest countdown. If they have none, it
  gives their most pressing condition, at the uppermost of equals: `SPILL NOW`, then a level that
  stays too low, then any other that's outside its limits, then `CHECK LEVEL`, and then `OFF PLAN`.
- A warning gives both flows of a dam that's off plan, and when it would first spill or be too low
  if it kept to the measured one. That flow is cut in minutes that have less left than its own had.
  Of several such dams, it's about the one whose trouble would come soonest, or else the uppermost.
- An outage is marked under the chart, in hours that aren't over. A sentence gives the present or
  next stretch of reduced capacity, and all that outages cut from the plan in the 48 hours. One that
  takes nothing away, such as a loss of 0, has no mark and no sentence.
- The sentences about an outage and a gauged spill take rows from the chart if the dam then has more
  than four.
- A stretch of reduced capacity runs from one change in what's left to the next, whichever rows make
  it up. A time that's over 48 hours away has its date, and a date in another year has the year.
- If what's left changes within the chosen hour, the title's range ends at the most that's left.
- Water in transit is red where it's more than the next dam's full capacity.

### The keys
- `+` and `-` leave the plan of a minute whose cut plan is at that end of its range already.
- Loading plan.csv replaces a dam's plan from its first row in the file, or from now if that's
  later. Undoing a load puts plan.csv back on offer.
- A swap is minute for minute. Outages stay where they are, and cut whatever lands on them. If the
  two hours are alike, the choice still moves, with nothing to undo.
- A swap with an hour that can't be chosen is refused, even if the two are alike. A refused swap has
  a notice, and leaves the plan and the choice.
- An undo doesn't move the choice, and doesn't reach back past a restart.

### Readings
- A measured level replaces the estimate, and the difference is shown as "gauged". It isn't
  projected forward as an inflow. One from before the river's `start` is ignored, even if its row is
  skipped.
- A skipped row gives `CHECK LEVEL` if its time and dam can be read, and its level isn't blank or
  missing. Only a later level that's believed clears that within the hour. The row is skipped whole,
  so its flow neither puts the dam off plan nor back on it.
- In a skipped row, the cells are counted from the left, and a quote that's left open takes in no
  commas, so the time, dam and level are still found after it.
- A reading's numbers are rounded to three decimals, and a tie goes away from 0. Their range is
  checked afterwards, so a flow of -0.0004 is 0.
- A measured flow is believed even above what's left. While it stands, it moves as the cut plan
  does, but a kept plan that's above the capacity doesn't move it past the capacity.
- A dam is gauged as spilling while the reading of flows that stands has a spill above 0. A blank
  spill is worked out.

### The files
- Of two rows for one dam and minute, the later counts.
- A CSV file that's empty or lacks a column is bad, and so is a plan.csv with a flow outside a dam's
  range. If a file goes bad or missing while running, its last good version stands, with a warning.
- At startup, a bad inflows.csv or outages.csv is refused, and so is a bad plan.csv if no plan is
  kept. A bad readings.csv only gets a warning.
- While it runs, an inflows.csv or readings.csv that had rows and is cut back to its header is bad.
  At startup a header alone is good, and in outages.csv it always is. A reading that's skipped as
  bad counts as a row. A blank line doesn't, and nor does a reading with no line ending yet.
- A last row with no line ending gets a warning. In inflows.csv and outages.csv it's believed, and
  in readings.csv it waits for its ending. README.md has the limit for plan.csv.
- An outage lasts until just before its `until`, which has to be in a later minute than its `from`.
  Rows come in any order, and overlapping losses add up.
- A change whose save fails isn't made, but it may have reached kept-plan.json. So the real plan is
  written again each second until that works, and once more on quitting. If it still fails then, the
  program says so and exits with 1.
- A copy whose folder was replaced still reads the files at that path, and shows its own plan. It
  takes changes again if its own folder is put back.
- river.json is read only at startup, and applies to the whole past. The kept plan isn't checked
  against new limits, but the advice brings the cut plan within them. One that's above the capacity
  is cut only during an outage.
- Flows go up to 1,000,000 m³/s, volumes to 10,000,000 hm³, levels from -1,000 to 10,000 m, and
  travel times to 30 days, so that the arithmetic fits.
