# Water Already on Its Way

A terminal display that follows releases down a chain of dams. It draws the water in transit,
projects each reservoir 48 hours ahead, and counts down to the last moment at which a dam must
generate or hold back, or to a spill that can't be averted.

    stet build
    tmp/main                                          # rehearse the built-in sample river
    tmp/main sample --rehearse 2027-04-12T06:30:00Z   # rehearse a folder, saving nothing
    tmp/main FOLDER                                   # follow your own river, live

```
▸ Alder Gorge      417.76 ▕████▌    ▏   40    40    40  GENERATE in 8:27:06
  ╰▂▂▂▃▃▃▃▄▄▄▅▅▅▅▅▅▅▅▅▅▄▄▄▃▃▃▃▃▃▃▂▂▶ 1.66 hm³ 5h30      ▄▅▆▆▲▲▲▲▲████▇▇▇▆▆▅▄▅▅▅▅
```
A dam's first row has its level (`~` if it wasn't measured in the last hour), how full it is between
its limits, and its inflow, outflow and plan, rounded. The second has the water that's moving toward
the next dam, and its own level over the next 48 hours (`▲` spilling, `▼` too low). The selected dam
is charted below, with its advice. The screen wants 80 by 24 or more.

A dam with no countdown says `SPILL NOW` while it's spilling, or `OVER LIMIT NOW` or
`UNDER LIMIT NOW` while its present level, measured or estimated, is outside its limits. After those
come `CHECK LEVEL` and then `OFF PLAN`, and otherwise it says "within limits". A spilling dam that
has a deadline shows that, and the sentences give the spill. A narrow screen has just the
countdowns and those notices, for as many dams as fit. An empty reservoir counts as under its lower
limit, even if that limit is its shape's lowest point.

A dam is spilling if its projection spills in this minute, or while its latest reading of flows is
under an hour old and has a spill above 0. The projection and the advice still start from the cut
plan, so a spill that's only gauged has no `▲`.

A bad row of readings is skipped, with a warning. So is one whose level is outside the dam's shape,
since that can't be told from a glitch. If the row's time and dam can be read and its level isn't
blank or missing, the dam says `CHECK LEVEL` while that's its latest level and is under an hour old.
**A shape has to reach past both limits** for the levels of a flood or a drought to be believed.

When turbines are out, what's left is the capacity less the losses, but never under the minimum
flow, which a bypass then carries. That counts as turbine flow, in readings too. The dam follows its
**cut plan:** the plan or what's left, whichever is less. The screen gives that, and advice is
measured against it, so a cut that does no harm gets no countdown. The plan itself isn't changed,
and comes back if the outage is shortened or withdrawn. `×` marks a dam that loses capacity in the
48 hours, and those hours under its chart. A sentence gives the present or next stretch of reduced
capacity, and all that outages cut from the plan in the 48 hours.

A measured flow stands until the next, or for an hour. Meanwhile it moves as the cut plan does, but
never leaves the range between the measured flow and that minute's cut plan.

A dam is off plan while its latest measured turbine flow is under an hour old, and differs from the
cut plan for that minute by more than a twentieth of its full capacity. Nobody can know how long
that will last, so **the projection, the countdown and the advice still start from the cut plan.** A
warning line gives both flows, and when the dam would first spill or be too low if it kept to the
measured one. That's cut too, in minutes that have less left than the reading's minute had.

| Key | |
|-|-|
| ↑ ↓ | choose a dam |
| ← →, then + - | choose an hour, and raise or lower its planned flow |
| [ ] | move that hour's plan an hour earlier or later |
| a | take the dam's advice into its plan |
| l | load a changed plan.csv, from now on |
| u | undo the last change, from now on |
| space, < > | pause a rehearsal, or change its speed |
| q | quit |

`+` and `-` step from each minute's cut plan, and `+` stops at what's left. A minute that can't move
keeps its plan. So does one whose advice is just the cut plan, so `a` never writes an outage's cut
into the plan. `u` never undoes an outage.

`]` swaps the chosen hour's plan with the next hour's, minute for minute, and `[` with the one
before. The choice goes along, so pressing again carries the same hour further. Outages stay where
they are, and cut whatever lands on them. A swap is refused, with a notice, if the other hour can't
be chosen, or if it would change a minute that's over.

## Limits
**The screen and the advice**
- A distant countdown hides a spill at a dam that's scrolled away, since one line stands for them all.
- Getting back under the upper limit comes before sparing the lower limit later on. So advice for a
  reservoir that's over its limit can leave it too low later, where the plan wouldn't.
- A kept plan that's above a lowered capacity is projected as if it could run. The row says
  `HOLD BACK`, but only the sentences about the advice give any spill that follows.
- The hour that repeats in autumn has the same name both times.
- At 80 by 24, several warnings can crowd out the chart, and very large totals are cut short.
- With a year of readings or very long reaches, starting or showing a late reading can take seconds.

**The keys**
- An arrow key that arrives in two parts, as over a slow link, acts as `[`. That swaps the plan with
  no notice, and when it's live the swap is saved.
- A swap that would change a minute that's over is refused. So once an hour has begun, it can be
  swapped only if its minutes that are over have the same plan in both hours.
- Undoing a swap once its hours have begun can change how much water goes in all, with no warning.
- `u` after an `l` that changed no flow undoes the change before it.

**The files**
- A reading with an exponent, such as 1e-05, is skipped.
- A reading that's dated ahead waits for its time, with no warning.
- A reading is set against the plan for its own minute, even if that plan was changed later in the
  minute. So a change in the minute of a reading doesn't move the measured flow, and can put the dam
  off plan, until the next reading or for an hour.
- An outage that's entered twice counts twice, with no warning.
- A plan.csv that's cut short gets no warning, so a last flow of 150 can be loaded as 15.
- A file that has lost only some of its rows is believed, so rotating readings.csv can clear an alarm.
- A file that's rewritten in place with the same size and time isn't read again.
- An optional file that's a broken link counts as no file. A link to outside the folder is refused.
- A change that's saved between copying a folder and replacing it stays in the old folder.

## A river's folder
sample/ has one of each input but outages.csv. Levels are in metres, flows in m³/s, volumes in hm³
(millions of m³) and times in RFC 3339.

- **river.json** lists the dams from the top down. A `shape` is pairs of level and volume. A release
  reaches the next dam as a wave whose crest takes `travel_minutes`, and which stretches
  `spread_minutes` to either side of that.
- **plan.csv** has `time,dam,flow`: a turbine flow that holds until that dam's next row.
- **inflows.csv** (optional) has the same columns, for rivers and rain that join at each reservoir.
- **readings.csv** (optional) has `time,dam,level,turbine,spill`, and the last three may be blank.
  Append to it as the gauges report. Its numbers are rounded to three decimals, and a last line
  waits for its line ending.
- **outages.csv** (optional) has `from,until,dam,lost`: the capacity that a dam loses from `from`
  until just before `until`, which has to be in a later minute. A blank `until` means until further
  notice. Rows come in any order, and overlapping losses add up. **End an outage by filling in its
  `until`.** Removing its row says that it never happened.
- **kept-plan.json** is written by the program, and holds the plan in force. Remove it to start
  again from plan.csv. If a save fails, the change isn't made, but it may have reached this file.
  So the real plan is written again each second until that works, and once more on quitting. If it
  still fails then, the program says so and exits with 1.

One copy of the program follows a folder live, and others may only rehearse it. If the folder is
replaced or moved meanwhile, that copy warns of it and refuses changes. Restart it to follow the
folder that's there now, with the plan that's kept in it.

Each CSV file begins with its header, and is watched while it runs. Keep the old rows of inflows.csv,
readings.csv and outages.csv, since the past is worked out from them, or else move the river's
`start` and `start_level`s forward.

While it runs, an inflows.csv or readings.csv that had rows and is cut back to its header is bad.
Its last good version stands, with a warning, until it has a row again. At startup a header alone is
good, and in outages.csv it always is, since that withdraws the last outage. A last row of
inflows.csv or outages.csv with no line ending is believed, with a warning, since its number may be
cut.

## What's proved
The proofs cover what's worked out from the plans, inflows, readings and outages. Reading those from
the files, keeping up with the files and the clock, and drawing the screen are only tested. A
reading that's skipped as bad counts for nothing below, unless it gives `CHECK LEVEL`. The proofs
don't rule out a crash, and overflow is checked at run time. "The model" is src/model.stet, which
says what each dam does in each minute.

**The water**
- Every litre is stored, in transit or passed downstream. After the start, the only water that comes
  in is the inflow it's given, and what a gauge finds or misses, which is booked apart.
- A release goes down its own dam's reach, and comes out at the next dam or past the last. It
  arrives as the triangular wave that its course gives, with none before that begins or after it
  ends. Unless a spill is gauged, a dam spills just what would raise it past its upper limit, or
  further past it.
- The present river, the last six hours and the projections are what the model gives, whatever order
  the readings came in. That includes which reading is believed in each minute.
- In an outage, no projection or advice has more going through a dam's turbines than what's left.
  Adding up the rows of outages.csv into each minute's loss is only tested.
- Whatever is out, a dam lets out at least its minimum flow, unless it runs dry, or its plan or its
  measured flow is under the minimum. (An outage can still help to empty the reservoir below.)
- While a measured flow is fresh, a dam's turbine flow lies between that and its cut plan, unless it
  runs dry.

**What's released stays released**
- While the program runs, nothing changes the plan for a minute that's over. No key and no passing
  of time changes what a dam released in such a minute, however long ago. New or changed inflows,
  readings and outages can, since they say what really happened.
- No outage changes a plan. Entering, changing or withdrawing one moves no water, so long as the
  losses are the same for the minutes that are over.
- Given the same river, inflows and readings, and the same plans and losses for the minutes that are
  over, a restart has the same water at the same minute: levels, waves, totals and the last six
  hours. It believes the clock, so one that was set back between two runs reopens the minutes in
  between. It believes kept-plan.json too, even if that holds a change whose save failed.
- When it's live, a changed plan comes into force only once it has been saved to kept-plan.json.
  What's saved is accepted when it's read back, and gives each dam the same flow in every minute.
  That the disk keeps it through a crash is only tested, and so is taking back a save that failed.
- That save writes only in the folder that this copy holds open. That its lock keeps other copies
  out of that folder is only tested, and so is refusing changes once the folder has been replaced.

**Advice and the countdown,** where "the plan" is the cut plan
- Each dam's advice is for its own limits, present level, plan, outages and projected inflow, and is
  never left over from before one of those changed. It takes every dam to be on its plan from now
  on, whatever flow or spill was last measured.
- Advised flows are never above what's left of the capacity or below the minimum flow. (An empty
  reservoir still lets out only what comes in. One dam's advice can empty the next, and the warning
  about that is only tested.)
- In any minute in which the advice is above the minimum flow, it leaves the reservoir at or above
  its lower limit, and so not empty.
- The countdown ends at the first minute in which advice and plan differ, or at a spill or a low
  level that comes before that. There's none only if the 48 hours have none of those. For a
  reservoir that's too low or spilling already, it ends at that first difference whenever there is
  one. A dam that's gauged as spilling has that countdown, or else a spill that's due now.
- If any way of running the turbines that a dam has left avoids a spill and stays within its limits
  for the 48 hours, the advice does. Apart from a gauged spill, any countdown is then to generating
  or holding back. The advice keeps to the plan until it ends, and no such way keeps to the plan for
  a minute more. That's proved of each outlook by itself. That it still holds once the clock has run
  to the deadline is only tested.
- A dam's row is given its countdown if it has one. Otherwise it says "within limits", unless its
  present level is outside them, it's empty, it's off plan, it's gauged as spilling, or its latest
  level is fresh and was found in a skipped row. Finding those levels, and which notice a dam with
  no countdown gets, are only tested.

**The keys**

What's proved is the change that each key asks for. That pressing the key puts that change in force
is only tested. When it's live, a change that can't be saved isn't made.
- After `a`, the dam's cut plan is exactly the advised flows, and its projection is just what the
  advice foresaw. Its plan changes only in minutes whose advice isn't the cut plan, and is never
  lowered to what an outage leaves. No other dam's plan changes, nor any beyond the 48 hours.
- `+` and `-` change only the rest of the chosen hour at the selected dam. They raise or lower each
  minute's flow from its cut plan, between the minimum flow and what's left. A minute that's at that
  end already keeps its plan. The size of a step is only tested.
- `[` and `]` swap the selected dam's plans for two hours, minute for minute, and the choice goes
  along. No other hour or dam's plan changes. The plan keeps its total, though an outage may then
  cut more of it or less.
- A swap is made whenever the other hour can be chosen and no minute that's over would change.
  Otherwise the plans and the choice stay, and there's a notice. Finding where the local clock's
  hours begin is only tested, and so is that two alike hours leave nothing to undo.
- `l` follows the offered rows from now on, and `u` brings back the plans from before the last
  change, from now on. So undoing a swap once its hours have begun can change the total.
- No key changes an outage.
- Any flow that `a`, `+`, `-` or `l` changes is within its dam's range, and so is all of a plan
  that's read from plan.csv. A kept plan isn't checked against a changed river.json, so it can be
  out of range. A swap can move such a flow, and `u` can bring it back.

**The rest is only tested.** That includes all wording and drawing, such as the countdown's digits,
the marks for outages, the sentences under the chart with their flows, the line about dams that are
scrolled away, and the warning about a dam that's off plan, with its time.

Where harm can't be avoided, a test compares the advice with every possible schedule on a small
reservoir that doesn't start over its limit, with outages and without. It finds none that stays
closer to the lower limit, or as close with less spill. A simulation kills the program, cuts the
power and fails the disk while a plan is being changed.
