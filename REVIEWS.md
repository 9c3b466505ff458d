# Reviews

## 2027-01-09, after "Move an hour's generation earlier or later"
I drove the built program in a terminal, live and in rehearsal, and found three bugs. All are about
readings. I found none in `[`, `]` or the new rule for `a`.

**Tried:** swaps at both ends of the 48 hours, into an hour that has begun, across a change of the
clocks and in a zone that's 45 minutes off; eight live runs of up to 150 random keys with overlapping
outages, whose kept plans all matched a model of my own; a restart, a kill, a save that fails and a
second copy; files with a BOM, CRLF, stray quotes, NULs, escapes, repeated rows, a cut last row and
the years 1 and 9999; links; screens from 1 by 1 to 2,000 columns; and a year of readings for twelve
dams, one a minute (6 s to start, 3 s to show a new one, 510 MB).

Below, the river starts at 2027-04-12T00:00:00Z, and times are on that Monday, in UTC. Dam A has the
shape [[0, 0], [10, 10]], limits of 2 and 8 m, a start level of 5 m, a capacity of 200, a minimum
flow of 10, a travel time of 60 minutes, and a plan and an inflow of 100. The clock is paused at
00:10.

### Bugs, worst first
1. **A dam that's gauged as spilling says "within limits".**
   - Input: a start level of 8, and readings of `A,8,100,300` every five minutes from 00:00 to
     02:00. That's a flood that inflows.csv didn't foresee. Look at 02:00.
   - Right: `SPILL NOW`. README.md says "A dam with no countdown says `SPILL NOW` while it's
     spilling", and the program believes the spill, since it sends that water down the river.
   - Seen: "within limits" and "As planned, it stays within its limits", with no warning, after two
     hours of spilling 300 m³/s. The Out column does say 400.
2. **Advice that's taken in the minute of a reading moves no water while that reading is fresh.**
   - Input: the reading `2027-04-12T00:10:00Z,A,8.5,100,`, which is on plan and gives
     `GENERATE NOW`. Press `a` at once, at 00:10, and let the clock run.
   - Right: Out goes to 200 and the level falls. NOTES.md says that a measured flow "moves as the
     cut plan does meanwhile", and the plan rose after the reading was taken. With `a` a minute
     later, that's what happens: at 00:56 the level is 8.23, and 0.61 hm³ is in transit.
   - Seen: at 00:55 Out is still 100, the level is still 8.50, and 0.33 hm³ is in transit. The row
     asks for more generation (`GENERATE in 0:38:00`). From the key on, a warning says "gauged
     100 m³/s, plan 200", though the plan was 100 when it was gauged. (README.md's words for "off
     plan" allow that warning.)
3. **A level outside the shape says "within limits" if it has four decimals.**
   - Input: the reading `2027-04-12T00:05:00Z,A,10.5123,100,0`.
   - Right: `CHECK LEVEL`, as 10.512 gives, by rule 9 of NOTES.md. Neither README.md nor NOTES.md
     limits a number's decimals.
   - Seen: "within limits" beside ~5.00, and "it stays within its limits". There's a warning that a
     row was skipped.

### For the owner to decide
These look deliberate, or no rule covers them. I saw each, and each could hurt a user.
- **One bad cell loses a good level.** `A,9,-0.1,0` (noise at stopped turbines) and `A,9,0.0001,0`
  are skipped whole. The row says "within limits" of a reservoir that's gauged a metre over, with
  just the warning about a skipped row. Should the level count, or at least give `CHECK LEVEL`?
- **A late `u` of a swap loses water from the plan.** With 200 from 03:00 to 04:00, press `]` on that
  hour, and `u` at 04:02. The extra 100 m³/s then goes for two minutes of its sixty. The notice is
  the usual one. Should it say that the total changed?
- **`[` can't start generation now.** With the same plan, `[` on the hour from 03:00 is refused from
  02:01 on, since the hour before has begun. This is the open question in NOTES.md.
- **The hour that repeats in autumn has one name.** In Europe/Berlin on 2027-10-31, `]` goes from
  "Sun 02:00" to "Sun 02:00", so it seems to have done nothing. Should such times give their zone?
- **A plan.csv that's cut short gets no warning,** unlike inflows.csv and outages.csv. A last row
  of 150 that's cut to 15, with no line ending, is offered and loaded.
- **An outages.csv that's a broken link counts as no file.** The program starts with no outages and
  no warning. A readings.csv that's a link to outside the folder stops it from starting, with a
  message about package.stet.
- **An outage that's entered twice counts twice,** with no warning. Two like rows of 80 leave 40.
- **At 80 columns the books are cut short** after a year at 1,000 m³/s, and end in "31533.04 pas…".
  With three dams, an outage and five warnings, the chart is blank at 80 by 24.
