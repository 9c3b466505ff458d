# Water Already on Its Way

A terminal display that follows releases down a chain of dams. It draws the water in transit,
projects each reservoir 48 hours ahead, and counts down to the last moment at which a dam must
generate or hold back, or to a spill that can't be averted.

    stet build
    tmp/main                                          # rehearse the built-in sample river
    tmp/main sample --rehearse 2027-04-12T06:30:00Z   # rehearse a folder, saving nothing
    tmp/main FOLDER                                   # follow your own river, live

```
▸ Alder Gorge      417.76 ▕████▌    ▏   40    40    40  GENERATE in 8:27:06
  ╰▂▂▂▃▃▃▃▄▄▄▅▅▅▅▅▅▅▅▅▅▄▄▄▃▃▃▃▃▃▃▂▂▶ 1.66 hm³ 5h30      ▄▅▆▆▲▲▲▲▲████▇▇▇▆▆▅▄▅▅▅▅
```
A dam's first row has its level (`~` if that's an estimate), how full it is between its limits, and
its inflow, outflow and plan. The second has the water that's moving toward the next dam, and its
own level over the next 48 hours (`▲` spilling, `▼` too low). The selected dam is charted below,
with its advice. The screen wants 80 by 24 or more.

A dam with no countdown says `OVER LIMIT NOW` or `UNDER LIMIT NOW` while its present level, measured
or estimated, is outside its limits, and otherwise "within limits". A narrow screen has just the
countdowns and those two notices.

| Key | |
|-|-|
| ↑ ↓ | choose a dam |
| ← →, then + - | choose an hour, and raise or lower its planned flow |
| a | take the dam's advice into its plan |
| l | load a changed plan.csv, from now on |
| u | undo the last change, from now on |
| space, < > | pause a rehearsal, or change its speed |
| q | quit |

## A river's folder
sample/ has one of each input. Levels are in metres, flows in m³/s, volumes in hm³ (millions of m³)
and times in RFC 3339.

- **river.json** lists the dams from the top down. A `shape` is pairs of level and volume. A release
  reaches the next dam as a wave whose crest takes `travel_minutes`, and which stretches
  `spread_minutes` to either side of that.
- **plan.csv** has `time,dam,flow`: a turbine flow that holds until that dam's next row.
- **inflows.csv** (optional) has the same columns, for rivers and rain that join at each reservoir.
- **readings.csv** (optional) has `time,dam,level,turbine,spill`, and the last three may be blank.
  Append to it as the gauges report.
- **kept-plan.json** is written by the program, and holds the plan in force. Remove it to start
  again from plan.csv.

The CSV files are watched while it runs. Keep the old rows of inflows.csv and readings.csv, since
the past is worked out from them, or else move the river's `start` and `start_level`s forward.

## What's proved
- In the model of the river, every litre is stored, in transit or passed downstream. After the
  start, the only water that comes in is the inflow it's given, and what a gauge finds or misses,
  which is booked apart.
- Changing a plan moves no water, and while the program runs, nothing changes the plan for a minute
  that's over.
- Advised flows are never above the turbines' capacity or below the minimum flow. (An empty
  reservoir still lets out only what comes in.)
- In any minute in which the advice is above the minimum flow, it leaves the reservoir at or above
  its lower limit.
- Given a dam's projected inflow, if any way of running its turbines avoids a spill and stays within
  its limits for the 48 hours, the advice does. It departs from a valid plan only when one more
  minute of the plan would leave no such way.
- The choice of what a dam's row says: its countdown if it has one, and "within limits" exactly when
  it has none and its present level is within them. The wording and drawing of that are only tested,
  as are the sentences under the chart and the line about dams that are scrolled away.

The rest is only tested. That includes reading the files, the timing and shape of waves, projecting
the inflow, turning advice into a countdown and a plan, the screen, and that a replay or a restart
finds the same past. Where harm can't be avoided, a test compares the advice with every possible
schedule on a small reservoir, and finds none that stays closer to the lower limit, or as close with
less spill. Overflow is checked at run time.
