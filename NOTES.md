# Notes

## Open questions
- Should a reading with an exponent, such as 1e-05, be rounded and believed too? It's skipped as
  bad, and so gives `CHECK LEVEL` if its row has a level.

## Rules that must always hold
1. Every litre that's released is in transit, stored or passed downstream.
2. Changing a plan never alters water that's already released, even after a restart. That has two
   limits, since the program can't know better:
   - A restart believes the clock. If that was set back between runs, a change can alter minutes
     that the last run had already released.
   - A restart believes kept-plan.json. A refused change that reached it is in force, if the program
     was killed before it could write over it, or quit with the warning that it couldn't.
3. Advice never asks for more than the turbines can take. Neither advice nor a projection uses
   capacity that's out.
4. Advice never cuts the river below its minimum flow.
5. The countdown is right: acting at its end still works, with the turbines that are left, and
   acting any later doesn't.
6. Making room for a flood never takes a reservoir under its lower limit.
7. The screen never calls a reservoir within its limits while its present level is outside them, or
   while it's empty.
8. No notice about the present, `SPILL NOW` included, hides a deadline.
9. No row says "within limits" while a fresh reading has that dam off plan or spilling, or its
   latest level is fresh and was skipped.
10. No outage changes the plan in force, and one that lies wholly ahead alters no water that's
    already released.
11. No outage cuts the river below its minimum flow. (An empty reservoir still lets out only what
    comes in, and a flow that's gauged under the minimum is still believed.)
12. A swap changes when a dam's plan lets water go, and never how much in all.
13. A swap leaves every other hour and every other dam's plan alone.
14. Taking advice never writes an outage's cut into the plan.
15. Between readings, a dam's turbine flow lies between its measured flow and its cut plan, unless
    it runs dry.
16. No copy of the program writes over a change that another saved while both were running.

## Other rules
- Actual levels and flows come from readings.csv, which a gauge system appends to.
- The minimum flow comes first, then the lower limit, then avoiding a spill. README.md has the
  exception, for a reservoir that's over its upper limit.
- Advice keeps no margin. It's the very last moment, and runs a reservoir right up to its limit.
- Advice is for one dam at a time, with the others on their plans. The screen warns when taking it
  would make things worse below: a sooner or larger spill, a level further outside a limit, or less
  than the minimum flow. It names the uppermost such dam.
- A level exactly at a limit is within it, unless the reservoir is empty. The level is judged to the
  litre, not as it's rounded for the screen. So with a lower limit at the shape's lowest point, the
  advice keeps one litre back.
- The line about dams that are scrolled away gives their soonest countdown. If they have none, it
  gives their most pressing notice, at the uppermost of equals: `SPILL NOW`, then a level that stays
  too low, then any other that's outside its limits, then `CHECK LEVEL`, and then `OFF PLAN`.
- On a dam's row, `SPILL NOW` and `UNDER LIMIT NOW` give way to its deadline to generate or hold
  back, but not to later harm that can't be averted. A dam that's too low and gauged as spilling
  says `SPILL NOW`.
- Of several dams that are off plan, the warning is about the one whose trouble would come soonest.
  In a tie, or if none has any, it's about the uppermost.
- Time moves in whole minutes. A minute's water counts as released when the minute ends.
- Nothing beyond 48 hours is considered, so a later flood or drought gets no advice yet.
- A dam spills whatever would raise it past its upper limit. One that a gauge finds over the limit
  rises no further, and is advised to generate its way back.
- The projection follows a plan even under the lower limit, down to the shape's lowest point.
- Turbines can change flow at once, and the minimum flow goes through them or their bypass.
- An outage from before the river's `start` cuts what's already in transit then.
- An outage that takes nothing away, such as a loss of 0, has no mark and no sentence. Nor has one
  that begins after the 48 hours. The chart doesn't mark hours that are over. A narrow screen has
  the mark too.
- The sentences about an outage and a gauged spill take rows from the chart if the dam then has more
  than four.
- A stretch of reduced capacity runs from one change in what's left to the next, whichever rows make
  it up. Its start has a date if it's over 48 hours ago, and a date in another year has the year.
- If what's left changes within the chosen hour, the title's range ends at the most that's left.
- Water in transit is red where it's more than the next dam's full capacity, whatever is out there.
- Before its first row a dam's plan is its minimum flow, and its inflow is 0. Plan rows from before
  the river's `start` say what's already in transit then.
- A plan.csv with a flow outside a dam's range is refused whole. Loading one replaces a dam's plan
  from its first row in the file, or from now if that's later.
- Undoing a load puts plan.csv back on offer.
- `]` and `[` swap the plan, and not the cut plan, of the chosen hour and the one after or before,
  and the choice goes along. If the two are alike, it still does, with nothing to undo.
- A swap with an hour that can't be chosen is refused, even if the two are alike. A refused swap has
  a notice, and leaves the plan and the choice.
- Undoing a swap leaves the choice where it is. Like any undo it works from now on, so once some of
  the swapped water is released, it can change how much goes in all.
- `a` leaves a minute's plan alone where the advice is just the cut plan.
- Of two rows for one dam and minute, the later counts.
- A measured level replaces the estimate, and the difference is shown as "gauged". It isn't
  projected forward as an inflow. One from before the river's `start` is ignored, even if its
  row is skipped.
- Only a later level that's believed clears `CHECK LEVEL` within the hour. A bad row is skipped
  whole, so its flow neither puts the dam off plan nor back on it.
- In a skipped row, the cells are counted from the left, and a quote that's left open takes in no
  commas, so the time, dam and level are still found after it.
- In rounding a reading, a tie goes away from 0. Its range is checked afterwards, so a flow of
  -0.0004 is 0.
- A measured flow is believed even above what's left. A kept plan that's above the capacity doesn't
  move it past the capacity. A blank spill is worked out.
- A bad row of readings is skipped with a warning, and so is a last line with no line ending. If a
  file goes bad or missing while running, its last good version stands, with a warning.
- A CSV file that's empty or lacks a column is bad. At startup, a bad inflows.csv or outages.csv is
  refused, and so is a bad plan.csv if no plan is kept. A bad readings.csv only gets a warning.
- In telling whether a file has only its header, a reading that's skipped as bad counts as a row. A
  blank line doesn't, and nor does a reading with no line ending yet.
- A change of plan that can't be saved isn't made. Undo doesn't reach back past a restart.
- A copy whose folder was replaced still reads the files at that path, and shows its own plan. It
  takes changes again if its own folder is put back.
- If the clock is set back while running, the river waits for it.
- river.json is read only at startup, and applies to the whole past. The kept plan isn't checked
  against new limits, but the advice brings the cut plan within them. One that's above the capacity
  is cut only during an outage. A swap moves its flows as they are.
- Flows go up to 1,000,000 m³/s, volumes to 10,000,000 hm³, levels from -1,000 to 10,000 m, and
  travel times to 30 days, so that the arithmetic fits.
