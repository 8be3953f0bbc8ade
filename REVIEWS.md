# Reviews

## 2027-01-09, at a74a2b2

Three bugs, of which the first is serious. None breaks the spec's rules for protecting the motor.
Each example begins in a new folder.

### Tried

- 20,000 generated series of runs and clears, over all the settings, faults, resets and changes of
  motor, with each stop and warning compared with the simulated site. There was no panic and no
  false air, closed valve or leak. Outside a drought, no well with 5 m of rested water above the
  pump gave air.
- 5,000 generated villages for six days, each with and without one passing fault, comparing the
  water that they got. That found bug 1.
- 600 kills of a `clear`, five commands at once, saves that fail, and files that were cut short,
  swapped, linked or replaced by a folder. Nothing was lost or half saved.
- Odd folder names, the largest numbers that the options take, and a simulated year (10 seconds).

### Bugs

**1. After a dry spell, a good well can be rested for 6 hours at a time, for good.**

    wellpump run v --for 90d --water-table 47 --refill 20m --fault dry-season@0s+6h

- Right: once the six dry hours are over, the fit comes back to about 47 m and 20 minutes, and the
  village gets its water. Without the fault it gets 1,802,501 L, and no demand is unmet. SPEC.md has
  the controller fit how quickly the well refills, and rule 7 in NOTES.md says that the pump runs
  once the well has rested. No known limit covers this.
- Seen: 449,337 L delivered and 1,348,163 L unmet, with no warning. On day 90 it still prints
  `the well refills halfway to 30.5 m in 11 h 33 min` and `resting for 6 h`, though the water has
  never stood above 47 m. It's no better after 365 days. A later run with no fault inherits it from
  the record, and a `clear` ends it. Of seeds 1 to 10, it sticks with 1 and 9.
- It also happens for days on the default well. `run v --for 7d --fault dry-season@7h+2d` is still
  resting a 45-minute well for 6 hours on day 7, four days after the dry season ended. It leaves
  77,239 L unmet, which is more than if the dry season never ends (75,317 L with `dry-season@7h`).

**2. After air, the rest can be shorter than for a low well.**

    wellpump run v --for 3d --refill 8m --water-table 52 --demand 100000 --fault drought@5h

- Right: NOTES.md says that the rest after air is twice as long as for a low well, and that a low
  well rests for at least 4 hours once its rest has doubled to 8 times. So from the fourth stop for
  air in a row, the rest should be the longest allowed, 6 hours.
- Seen: from day 1 07:38:54, every stop for air is followed by `resting for 2 h 40 min`. The pump is
  started in a dry well 9 times a day, and not 4.
- A raised pump doesn't get twice the rest either. After `setup v --pump-depth 45`, the second rest
  is 2 hours both for low water (`run v --water-table 42`) and for air (`--water-table 50`).

**3. A folder whose name ends in `/.` is refused by all but `show`.** This one is minor.

    wellpump run v --for 1m
    wellpump clear v/.

- Right: `The record was cleared`, since `show v/.` prints that record, and `.` and `v/./` work.
- Seen: exit 1, with `"(an invalid path, such as one with a name that's empty, . or .., or contains
  a slash)": the path or the operation is invalid`. `run` and `setup` do the same.

### For the owner to decide

README.md names these gaps, and each could hurt a pump or a village. Those that earlier tickets
settled are no worse than it says.

- **A slow well's fit can be far too short.** `--for 5d --refill 12h --water-table 54` is fitted as
  40 minutes. It didn't run dry, but the printed figure gives no sign of being wrong.
- **Frequent resets.** With one every 200 s, a 12-hour well at 50 m gave air 4 times in a day, and
  the default well's record showed 0 L of the 6,153 L delivered. With one every 100 s, the pump
  never started.
- **A well with little water over the pump** gave air 4 times a day for a week, both with 2 m over a
  pump at 60 m and with 1 m over one at 45 m.
- **A damaged record** turned a 5-hour rest for air into an hour's wait, and the pump then drew air
  again.
- **Deleted files.** Deleting the record between runs allowed 8 starts in 24 minutes. Deleting the
  settings of a pump at 45 m let the controller draw the water down to 56 m, with no warning.
- **A leak only warns.** With a 500 L tank, the pump ran on it for a week, and the record counted 8%
  more water than was delivered.

## 2027-01-09, at 9f3d55c

A second look at the same code, so the three bugs above still stand. There are five more, of which
the first three cost water or lose a record. None is a fault in the stops for air or a full tank.
Each example begins in a new folder, and the braces need bash.

### Tried

- 3,000 generated villages for 40 days with no fault, and 2,500 for 10 days with a lasting leak or
  a daily power cut. No sound survey was rejected, no leak was called mended, and a leak was only
  missed if the pump never started again.
- 2,000 pairs of runs, between which the demand, the well, the motor, the tank or the settings
  changed, comparing the second with a new folder. No well with 4 m over the pump gave air.
- 2,000 records written by the build from before there were settings. Each gave the same output in
  both builds, through three more runs with faults and resets.
- Resets every 2 to 6 hours for a month, signals, and a folder that's moved, deleted or relinked
  during a run.

### Bugs

**1. With a reset every few hours, every rest becomes three times as long, and stays so.**

    wellpump run v --for 30d --refill 1h --reset={4..716..4}h

- Right: NOTES.md says that after 19 short rests, *one* lasts three half-lives. The others should
  last one, which is about an hour here. A reset is only meant to add up to 15 minutes.
- Seen: from day 14 15:58:28, all 99 rests are `3 h 3 min`, and the refill is never fitted again.
  The village's water falls from 14,700 L a day to 11,100 L, with no warning. Nine of seeds 1 to 10
  end that way, two of them from day 2. A long rest with no reset in it ends it.
- It needs no `--reset`. Repeat `run v --for 2h --tank 50000` 60 times, and the last 24 rests are
  `1 h 54 min`, where they had been 38 minutes.

**2. The six-hour rests of the last review's bug 1 need no dry spell.** A rise in the water table
between two runs is enough, so a fix should be tried on this too.

    wellpump run v --for 20d --water-table 52 --refill 2h --seed 9
    wellpump run v --for 365d --water-table 46 --refill 2h --seed 9

- Right: the fit moves to about 46 m and 2 hours. In a new folder the second run delivers
  1,892,849 L.
- Seen: 1,184,632 L. After a year it still prints `halfway to 23.4 m in 15 h 39 min` and `resting
  for 6 h`. Of seeds 1 to 10, it sticks with 7 and 9.

**3. If its folder is replaced, a run overwrites the record that's now there.**

    wellpump run north --for 1m
    wellpump run south --for 6h --water-table 65
    ln -s north v
    wellpump run v --for 90d --quiet & sleep 1; ln -sfn south v; wait
    wellpump show south

- Right: south keeps its three stops for air, and the 1 h 2 min left of its rest. The run should go
  on in north, or fail. README.md lets only one command use a folder at a time, and only a reset
  before it's saved, damage or a clear may cut a rest short.
- Seen: the run exits 0, and south's record has been replaced by north's, with 1,793,174 L, no stops
  for air and a 13-minute rest for low water. It happened 3 times in 3.
- It needs no link. During `run v --for 365d`, start over with `rm -r v`, `setup v --pump-depth 45`
  and `run v --for 1h --water-table 50`. Both commands are let in, and the old run, which still goes
  by a pump at 60 m, then overwrites the new record and its rest for air. It does exit 1, but only
  says that the record was missing.

**4. A quick well's half-life drifts to hours.** This one is minor, as it cost little water.

    wellpump run v --for 35d --refill 2m --demand 3000 --seed 19

- Right: README.md says that a quick well that's only ever given long rests keeps the first guess of
  30 minutes. Every rest here is over 5 hours.
- Seen: `refills halfway to 41.1 m in 3 h 45 min`, for a well that takes 2 minutes. Of 120 such
  wells, 8 were fitted at over an hour on day 90.

**5. A year with regular power cuts is slow.** This one is minor too.

    wellpump run v --for 365d --quiet --fault=power-cut@{6..8760..12}h+2h

- Right: README.md gives 10 to 20 seconds for a year, and it takes 17 without the cuts.
- Seen: 91 seconds. With one cut a night, four times as many days took nine times as long.

### For the owner to decide

These are gaps that README.md or NOTES.md names, and that the last review didn't try.

- **A drive that keeps dropping out** cuts runs short, as frequent resets do. With one silent second
  in every 170, a 12-hour well with 10 m over the pump gave air 5 times in a day. With 20 starts an
  hour, a 1-minute backspin and a reset every 2 minutes, it was 6.
- **Time without power isn't rest.** With `--for 2d --refill 4h --fault power-cut@18h+12h`, the well
  had stood for 15 hours when the power came back at 06:00, but the pump waited until 07:07.
- **Restoring an older record** dropped an hour's rest for air, with no warning. The pump started
  after 2 minutes, and drew air.
- **Depths read about a metre too deep,** which starves a well that's just above the depth at which
  it's rested. `--for 7d --water-table 55 --refill 1m` delivers 4,943 L and leaves 132,632 L unmet,
  though the water never falls below 55.5 m.
