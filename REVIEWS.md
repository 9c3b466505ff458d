# Reviews

## 2027-01-09, after "Move an hour's generation earlier or later"
I drove the built program in a terminal, live and in rehearsal, and found three bugs. All are about
readings. I found none in `[`, `]` or the new rule for `a`.

**Tried:** swaps at both ends of the 48 hours, into an hour that has begun, across a change of the
clocks and in a zone that's 45 minutes off; eight live runs of up to 150 random keys with overlapping
outages, whose kept plans all matched a model of my own; a restart, a kill, a save that fails and a
second copy; files with a BOM, CRLF, stray quotes, NULs, escapes, repeated rows, a cut last row and
the years 1 and 9999; links; screens from 1 by 1 to 2,000 columns; and a year of readings for twelve
dams, one a minute (6 s to start, 3 s to show a new one, 510 MB).

Below, the river starts at 2027-04-12T00:00:00Z, and times are on that Monday, in UTC. Dam A has the
shape [[0, 0], [10, 10]], limits of 2 and 8 m, a start level of 5 m, a capacity of 200, a minimum
flow of 10, a travel time of 60 minutes, and a plan and an inflow of 100. The clock is paused at
00:10.

### Bugs, worst first
1. **A dam that's gauged as spilling says "within limits".**
   - Input: a start level of 8, and readings of `A,8,100,300` every five minutes from 00:00 to
     02:00. That's a flood that inflows.csv didn't foresee. Look at 02:00.
   - Right: `SPILL NOW`. README.md says "A dam with no countdown says `SPILL NOW` while it's
     spilling", and the program believes the spill, since it sends that water down the river.
   - Seen: "within limits" and "As planned, it stays within its limits", with no warning, after two
     hours of spilling 300 m³/s. The Out column does say 400.
2. **Advice that's taken in the minute of a reading moves no water while that reading is fresh.**
   - Input: the reading `2027-04-12T00:10:00Z,A,8.5,100,`, which is on plan and gives
     `GENERATE NOW`. Press `a` at once, at 00:10, and let the clock run.
   - Right: Out goes to 200 and the level falls. NOTES.md says that a measured flow "moves as the
     cut plan does meanwhile", and the plan rose after the reading was taken. With `a` a minute
     later, that's what happens: at 00:56 the level is 8.23, and 0.61 hm³ is in transit.
   - Seen: at 00:55 Out is still 100, the level is still 8.50, and 0.33 hm³ is in transit. The row
     asks for more generation (`GENERATE in 0:38:00`). From the key on, a warning says "gauged
     100 m³/s, plan 200", though the plan was 100 when it was gauged. (README.md's words for "off
     plan" allow that warning.)
3. **A level outside the shape says "within limits" if it has four decimals.**
   - Input: the reading `2027-04-12T00:05:00Z,A,10.5123,100,0`.
   - Right: `CHECK LEVEL`, as 10.512 gives, by rule 9 of NOTES.md. Neither README.md nor NOTES.md
     limits a number's decimals.
   - Seen: "within limits" beside ~5.00, and "it stays within its limits". There's a warning that a
     row was skipped.

### For the owner to decide
These look deliberate, or no rule covers them. I saw each, and each could hurt a user.
- **One bad cell loses a good level.** `A,9,-0.1,0` (noise at stopped turbines) and `A,9,0.0001,0`
  are skipped whole. The row says "within limits" of a reservoir that's gauged a metre over, with
  just the warning about a skipped row. Should the level count, or at least give `CHECK LEVEL`?
- **A late `u` of a swap loses water from the plan.** With 200 from 03:00 to 04:00, press `]` on that
  hour, and `u` at 04:02. The extra 100 m³/s then goes for two minutes of its sixty. The notice is
  the usual one. Should it say that the total changed?
- **`[` can't start generation now.** With the same plan, `[` on the hour from 03:00 is refused from
  02:01 on, since the hour before has begun. This is the open question in NOTES.md.
- **The hour that repeats in autumn has one name.** In Europe/Berlin on 2027-10-31, `]` goes from
  "Sun 02:00" to "Sun 02:00", so it seems to have done nothing. Should such times give their zone?
- **A plan.csv that's cut short gets no warning,** unlike inflows.csv and outages.csv. A last row
  of 150 that's cut to 15, with no line ending, is offered and loaded.
- **An outages.csv that's a broken link counts as no file.** The program starts with no outages and
  no warning. A readings.csv that's a link to outside the folder stops it from starting, with a
  message about package.stet.
- **An outage that's entered twice counts twice,** with no warning. Two like rows of 80 leave 40.
- **At 80 columns the books are cut short** after a year at 1,000 m³/s, and end in "31533.04 pas…".
  With three dams, an outage and five warnings, the chart is blank at 80 by 24.

## 2027-01-09, a second look
I drove the same program in a terminal, where the review above hadn't looked, and found three more
bugs. The code hasn't changed, so that review's bugs are still open. Its dam A and its clock are
used here too.

**Tried:** 300 random rivers of up to 25 dams, with values at the ends of their ranges, odd names,
60 random keys each, and zones that shift by half an hour or a day (no crash); spaced and repeated
column names, rows of the wrong length, and other ways to write numbers and times; pasted text,
other terminals' keys and arrows that arrive in two parts; signals and a closed terminal; a folder
that's linked to or replaced; six warnings at once at 80 by 24; most of the gaps that README.md and
NOTES.md name; and long reaches. Twelve dams that are two days apart, with a spread of a day and a
year behind them, take 21 s to start, and 18 s to show a reading that's seven hours late. I didn't
try setting the clock back.

### Bugs, worst first
1. **A reservoir whose lower limit is its shape's lowest point runs dry "within limits".**
   - Input: a lower limit of 0 m, as a table of usable storage would give, a start level of 0.3 m, a
     plan of 10 and an inflow of 2. Look at 00:10 and at 12:00.
   - Right: a countdown or a warning, or else a refusal of river.json. The reservoir is empty from
     about 10:25, and the river then gets 2 m³/s of its minimum of 10. With a lower limit of 0.001 m,
     the row says `UNDER LIMIT in 10:12:00`, and later `UNDER LIMIT NOW`. (NOTES.md counts a level at
     a limit as within it. README.md asks for a shape that reaches past the limits, but only so that
     readings are believed.)
   - Seen: "within limits" and "As planned, it stays within its limits" both times, with no warning.
     At 12:00 the level is ~0.00 and Out is 2.
2. **Once the folder is replaced, two copies follow it live, and a saved change is lost.**
   - Input: follow `river` live. Run `cp -a river new; mv river old; mv new river`, as a restore
     might, and start a second live copy on `river`. Press → and `+` in the second, and then → twice
     and `-` in the first. Quit both, and start again.
   - Right: the second copy is refused, or the first stops saving and says so. NOTES.md says "One
     copy of the program follows a folder live."
   - Seen: both say "live" and take their keys, with no warning. The second shows 110 for the next
     hour until it quits, and after the restart that hour has 100.
3. **A level outside the shape says "within limits" if its flows have a cell too few or too many.**
   This is like bug 3 above, but here the level itself is well written.
   - Input: a reading at 00:05 of `A,10.5,100` (no spill), `A,10.5,1,200,0` (a flow of 1,200) or
     `A,10.5,"100,0`.
   - Right: `CHECK LEVEL`, as `A,10.5,100,x` gives. NOTES.md says that it does so "even if the row's
     flows are bad too".
   - Seen: "within limits" beside ~5.00. There's a warning that a row was skipped.

### For the owner to decide
These look deliberate, or no rule covers them. I saw each, and each could hurt a user.
- **Advice can make a reservoir too low that the plan wouldn't.** Take a minimum flow and a plan of
  50, an inflow of 10, and a level of 9 at 00:05. As planned it's never too low. The row says
  `GENERATE NOW`, and after `a`, `UNDER LIMIT in 43:07:00`, which nothing can then avert. A sentence
  does foretell that. Which comes first, getting back under the upper limit or sparing the lower?
- **A dam that follows its plan a minute early is taken to stop the river.** The plan and the inflow
  drop from 200 to 100 at 03:00, and the last reading is `A,5,100,0` at 02:59. At 03:55 Out is 0,
  the level is 5.34 with no `~`, and 0.05 hm³ is in transit, where 100 m³/s would give 0.36. In the
  same way, a dam that's gauged back at 100 five minutes before a full outage ends has an Out of 190
  after it. Both say `OFF PLAN`. Should a flow that already matches the new plan stay where it is?
- **A distant countdown hides a spill at a dam that's scrolled away.** With eight dams at 80 by 24,
  the line says "5 more, and the soonest is G: GENERATE in 40:40:00" while H spills 2,900 m³/s.
  Nothing on the screen tells of H. Should the line give both?
- **An arrow key that arrives in two parts swaps the plan.** With 200 from 03:00 to 04:00 and that
  hour chosen, send → as Esc and then `[C` 80 ms later, as a bad link might. It acts as `[`, and the
  200 moves to 02:00. When it's live that's saved, with no notice. A gap of 40 ms does no harm.
- **A reading that's dated ahead waits with no warning, even live.** A level of 9 that's stamped two
  hours ahead, as by a gauge that writes local time with a Z, leaves the row "within limits".
- **Rotating readings.csv clears an alarm.** With A gauged at 9, replace the file by a header and one
  row for another dam. `GENERATE NOW` becomes "within limits" at ~5.00, with no warning. README.md
  names this gap. Should a file that shrinks get a warning?
- **`u` after an `l` that changed no flow undoes the change before it.** Press `+` at dam B, load a
  plan.csv that has just A's present plan, and press `u`. The file is back on offer, as if the load
  were undone, but B has lost its `+`.
- **A kept plan above a lowered capacity is projected as if it could run.** With a plan and an inflow
  of 200, restart with a capacity of 120. The row says `HOLD BACK NOW` and "As planned, it stays
  within its limits", though the dam must spill 10.82 hm³. Only the advice's sentence gives that.
- **A file that's rewritten in place with the same size and time isn't read again.** An inflow of 100
  that's corrected to 900 in that way is missed, with no warning.
