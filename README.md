# Water Already on Its Way

This is a terminal display for the scheduler of a chain of hydroelectric dams. It draws the water
that's on its way from each dam to the next, and projects each reservoir 48 hours ahead. When one is
heading for a spill or a low level, it counts down to the last moment at which the dam can generate
more or hold back. The program calls itself "headwater" in its messages.

## An example
A river is a folder of files. In this one, Upper sends 100 m³/s down to Lower, which plans to let
out only 50. Run this from the project's top, in a terminal of 80 by 24 or more.

```sh
stet build
mkdir -p tmp/demo
cat > tmp/demo/river.json <<'EOF'
{"name": "Demo", "start": "2027-04-12T00:00:00Z", "dams": [
  {"name": "Upper", "shape": [[0, 0], [10, 10]], "lower_level": 2, "upper_level": 8,
   "start_level": 5, "turbine_capacity": 200, "min_flow": 10, "travel_minutes": 120},
  {"name": "Lower", "shape": [[0, 0], [10, 10]], "lower_level": 2, "upper_level": 8,
   "start_level": 7, "turbine_capacity": 200, "min_flow": 10}
]}
EOF
cat > tmp/demo/plan.csv <<'EOF'
time,dam,flow
2027-04-11T00:00:00Z,Upper,100
2027-04-11T00:00:00Z,Lower,50
EOF
cat > tmp/demo/inflows.csv <<'EOF'
time,dam,flow
2027-04-11T00:00:00Z,Upper,100
EOF
TZ=UTC tmp/main tmp/demo --rehearse 2027-04-12T00:00:00Z
```

A rehearsal runs at a minute a second, and saves nothing. Press space to pause it, and ↓ to choose
Lower. These lines are then on the screen, with the countdown less the time that has passed.

```
  Dam             Level m  Low  Full    In   Out  Plan  Next 48 hours
  Upper             ~5.00 ▕████▌    ▏  100   100   100  within limits
  ╰████████████████████████████████▶ 0.72 hm³ 2h        ████████████████████████
▸ Lower             ~7.00 ▕███████▌ ▏  100    50    50  GENERATE in 5:33:00

As planned, it spills 7.64 hm³ from Mon 05:33.
By Mon 05:33, generate up to 100 m³/s: 7.64 hm³ more by Wed 00:00.
Then, it stays within its limits.
```

Press `a` to take that advice. Lower's plan now rises at 05:33, and its row says "within limits".
Press `u` to undo that, and `q` to quit.

To follow a river live, on the real clock, run `tmp/main FOLDER`. Each change to a plan is then
saved in that folder. With no folder, the program rehearses the four dams in sample/.

## The screen
A dam's row has its level (with `~` if that wasn't measured in the last hour), how full it is
between its limits, and its inflow, outflow and plan. Under that are the water that's moving toward
the next dam, and the dam's own level over the next 48 hours, where `▲` is a spill and `▼` is too
low. The chosen dam has a chart, and its advice is under that.

The row ends with the dam's countdown, if it has one. Otherwise it ends with the first condition
below that's true, or with "within limits".

| It says | What that means |
|-|-|
| `GENERATE in`, `HOLD BACK in` | This counts down to the last moment to act. |
| `SPILL in`, `UNDER LIMIT in` | This counts down to harm that the advice can't avert. |
| `SPILL NOW` | It's projected to spill in this minute, or it's gauged as spilling. |
| `OVER LIMIT NOW`, `UNDER LIMIT NOW` | Its level is outside its limits, or it runs low in this minute. An empty reservoir is always too low. |
| `CHECK LEVEL` | Its latest level is under an hour old, and was in a row that was skipped as bad. |
| `OFF PLAN` | Its latest measured flow is under an hour old, and differs from its cut plan by over a twentieth of its full capacity. |

`×` marks a dam that has turbines out in the 48 hours. It follows its **cut plan,** which is the
plan or the capacity that's left, whichever is less. The screen and the advice go by that, and the
plan itself comes back with the turbines. **The projection, the countdown and the advice always
start from the cut plan,** even for a dam that's off plan or gauged as spilling.

| Key | What it does |
|-|-|
| ↑ ↓ | These choose a dam. |
| ← → | These choose an hour. |
| + - | These raise or lower that hour's planned flow. |
| [ ] | These swap that hour's plan with the hour before or after, and the choice goes along. |
| a | This takes the dam's advice into its plan. |
| l | This loads a changed plan.csv, from now on. |
| u | This undoes the last change, from now on. |
| space, < > | These pause a rehearsal, and change its speed. |
| q | This quits. |

## A river's folder
Levels are in metres, flows in m³/s, volumes in hm³ (millions of m³) and times in RFC 3339. Each CSV
file begins with its header, and is read again when it changes.

- **river.json** lists the dams from the top down. A `shape` is pairs of level and volume, and **has
  to reach past both limits** for the levels of a flood or a drought to be believed. A release
  reaches the next dam as a wave whose crest takes `travel_minutes`, and which stretches
  `spread_minutes` to either side of that.
- **plan.csv** has `time,dam,flow`. Each turbine flow holds until that dam's next row.
- **inflows.csv** is optional. It has the same columns, for rivers and rain that join at each dam.
- **readings.csv** is optional. It has `time,dam,level,turbine,spill`, and the last three may be
  blank. Append to it as the gauges report. A measured flow stands until the next, or for an hour. A
  bad row is skipped with a warning, and so is one whose level is outside the shape.
- **outages.csv** is optional. It has `from,until,dam,lost`, for the capacity that a dam loses, and
  a blank `until` means until further notice. **End an outage by filling in its `until`.** Removing
  its row says that it never happened.
- **kept-plan.json** is written by the program, and holds the plan in force. Remove it to start
  again from plan.csv.

Keep the old rows of inflows.csv, readings.csv and outages.csv, since the past is worked out from
them, or else move the river's `start` and `start_level`s forward.

One copy of the program follows a folder live, and others may only rehearse it. If the folder is
replaced or moved meanwhile, that copy warns of it and refuses changes. Restart it to follow the
folder that's there now. NOTES.md has the finer rules.

## What's proved, and what's only tested
`stet prove` checks the proofs, and `stet test --scripts` runs the tests. The proofs cover what's
worked out from the plans, inflows, readings and outages. They don't rule out a crash, and overflow
is checked as the program runs.

**The water**
- Every litre is stored, in transit or passed downstream. Water comes in only as the given inflow,
  or as what a gauge finds or misses, which is booked apart.
- The present river, the last six hours and the projections are what src/model.stet gives, whatever
  order the readings came in. There, a release reaches the next dam as a triangular wave, and unless
  a spill is gauged, a dam spills just what would raise it past its upper limit, or further past it.
- In an outage, no projection or advice uses more than the capacity that's left. A dam still lets
  out its minimum flow, unless it runs dry, or its plan or its measured flow is under that.
- While a measured flow is fresh, the turbine flow lies between that and the cut plan, unless the
  reservoir runs dry.

**What's released stays released**
- No key and no passing of time changes the plan or the release of a minute that's over. Only news
  of past inflows, readings or outages revises a release, and no outage changes a plan.
- A restart with the same river and the same past finds the same water. It believes the clock and
  kept-plan.json, even if the clock was set back or the file holds a change whose save failed.
- When it's live, a changed plan comes into force only once it's saved. It's saved only in the
  folder that this copy holds open, and reads back with the same flows.

**Advice and the countdown,** where "the plan" is the cut plan
- Advice is never out of date, above the capacity that's left, or below the minimum flow. In any
  minute in which it's above the minimum flow, it leaves the reservoir at or above its lower limit.
- If any way of running a dam's turbines avoids a spill and stays within its limits for the 48
  hours, the advice does. It keeps to the plan until the countdown ends, and no such way keeps to
  the plan for a minute more.
- The countdown ends at the first minute in which advice and plan differ, or at a spill or a low
  level before that. For a dam that's spilling or too low already, it ends only at that difference.
- A dam's row is given its countdown if it has one. It's left to say "within limits" just when
  nothing else in the table above is true.

**The keys**
- After `a`, the dam's cut plan is exactly the advised flows, and its projection is what the advice
  foresaw. Its plan changes only where the advice isn't the cut plan, and is never lowered to what
  an outage leaves.
- `+` and `-` raise or lower the rest of the chosen hour from its cut plan, between the minimum flow
  and the capacity that's left.
- `[` and `]` swap two hours whenever the other can be chosen and no minute that's over would
  change. The plan keeps its total, though an outage may then cut more of it or less.
- Those five keys change no other dam's plan, and none of the hours that they aren't about.
- `l` follows the offered rows from now on, and `u` brings back the plans from before the last
  change, from now on. No key changes an outage.
- A plan that's read from plan.csv is within each dam's range, and so is any flow that `a`, `+`, `-`
  or `l` changes. A kept plan can be outside a range that was changed since.

**The rest is only tested.** That includes:
- Reading the files and keeping up with them and the clock. That takes in adding up the rows of
  outages, finding the levels in skipped rows, and finding where the local clock's hours begin.
- That a key on the keyboard asks for the right change and puts it in force, and the size of a step.
- All wording and drawing, such as the countdown's digits, the sentences, the warnings, and which
  condition a row or the line about dams that are scrolled away gives first.
- That a countdown which was right when it was worked out is still right once the clock has run.
- The advice where harm can't be avoided. On a small reservoir that doesn't start over its limit, no
  possible schedule stays closer to the lower limit, or as close with less spill.
- That a save outlasts a kill, a power cut or a failing disk, that one which failed is taken back,
  that the lock keeps other copies out, and that a replaced folder is noticed.

## Limits
**The screen and the advice**
- A distant countdown can hide a spill at a dam that's scrolled away, as such dams share one line.
- Getting back under the upper limit comes before sparing the lower limit later on. So advice for a
  reservoir that's over its limit can leave it too low later, where the plan wouldn't.
- A kept plan that's above a lowered capacity is projected as if it could run. The row says
  `HOLD BACK`, but only the sentences about the advice give any spill that follows.
- The hour that repeats in autumn has the same name both times.
- At 80 by 24, several warnings can crowd out the chart, and very large totals are cut short.
- With a year of readings or very long reaches, starting or showing a late reading can take seconds.

**The keys**
- An arrow key that arrives in two parts, as over a slow link, acts as `[`. That swaps the plan with
  no notice, and when it's live the swap is saved.
- A swap that would change a minute that's over is refused. So once an hour has begun, it can be
  swapped only if its minutes that are over have the same plan in both hours.
- Undoing a swap once its hours have begun can change how much water goes in all, with no warning.
- `u` after an `l` that changed no flow undoes the change before it.

**The files**
- A reading with an exponent, such as 1e-05, is skipped.
- A reading that's dated ahead waits for its time, with no warning.
- A reading is set against the plan for its own minute, even if that plan was changed later in the
  minute. So a change in the minute of a reading doesn't move the measured flow, and can put the dam
  off plan, until the next reading or for an hour.
- An outage that's entered twice counts twice, with no warning.
- A plan.csv that's cut short gets no warning, so a last flow of 150 can be loaded as 15.
- A file that has lost only some of its rows is believed with no warning, so rotating readings.csv
  can clear an alarm.
- A file that's rewritten in place with the same size and time isn't read again.
- An optional file that's a broken link counts as no file. A link to outside the folder is refused.
- A change that's saved between copying a folder and replacing it stays in the old folder.
