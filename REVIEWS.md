# Reviews

## 2027-01-09, at a74a2b2

Three bugs, of which the first is serious. None breaks the spec's rules for protecting the motor.
Each example begins in a new folder.

### Tried

- 20,000 generated series of runs and clears, over all the settings, faults, resets and changes of
  motor, with each stop and warning compared with the simulated site. There was no panic and no
  false air, closed valve or leak. Outside a drought, no well with 5 m of rested water above the
  pump gave air.
- 5,000 generated villages for six days, each with and without one passing fault, comparing the
  water that they got. That found bug 1.
- 600 kills of a `clear`, five commands at once, saves that fail, and files that were cut short,
  swapped, linked or replaced by a folder. Nothing was lost or half saved.
- Odd folder names, the largest numbers that the options take, and a simulated year (10 seconds).

### Bugs

**1. After a dry spell, a good well can be rested for 6 hours at a time, for good.**

    wellpump run v --for 90d --water-table 47 --refill 20m --fault dry-season@0s+6h

- Right: once the six dry hours are over, the fit comes back to about 47 m and 20 minutes, and the
  village gets its water. Without the fault it gets 1,802,501 L, and no demand is unmet. SPEC.md has
  the controller fit how quickly the well refills, and rule 7 in NOTES.md says that the pump runs
  once the well has rested. No known limit covers this.
- Seen: 449,337 L delivered and 1,348,163 L unmet, with no warning. On day 90 it still prints
  `the well refills halfway to 30.5 m in 11 h 33 min` and `resting for 6 h`, though the water has
  never stood above 47 m. It's no better after 365 days. A later run with no fault inherits it from
  the record, and a `clear` ends it. Of seeds 1 to 10, it sticks with 1 and 9.
- It also happens for days on the default well. `run v --for 7d --fault dry-season@7h+2d` is still
  resting a 45-minute well for 6 hours on day 7, four days after the dry season ended. It leaves
  77,239 L unmet, which is more than if the dry season never ends (75,317 L with `dry-season@7h`).

**2. After air, the rest can be shorter than for a low well.**

    wellpump run v --for 3d --refill 8m --water-table 52 --demand 100000 --fault drought@5h

- Right: NOTES.md says that the rest after air is twice as long as for a low well, and that a low
  well rests for at least 4 hours once its rest has doubled to 8 times. So from the fourth stop for
  air in a row, the rest should be the longest allowed, 6 hours.
- Seen: from day 1 07:38:54, every stop for air is followed by `resting for 2 h 40 min`. The pump is
  started in a dry well 9 times a day, and not 4.
- A raised pump doesn't get twice the rest either. After `setup v --pump-depth 45`, the second rest
  is 2 hours both for low water (`run v --water-table 42`) and for air (`--water-table 50`).

**3. A folder whose name ends in `/.` is refused by all but `show`.** This one is minor.

    wellpump run v --for 1m
    wellpump clear v/.

- Right: `The record was cleared`, since `show v/.` prints that record, and `.` and `v/./` work.
- Seen: exit 1, with `"(an invalid path, such as one with a name that's empty, . or .., or contains
  a slash)": the path or the operation is invalid`. `run` and `setup` do the same.

### For the owner to decide

README.md names these gaps, and each could hurt a pump or a village. Those that earlier tickets
settled are no worse than it says.

- **A slow well's fit can be far too short.** `--for 5d --refill 12h --water-table 54` is fitted as
  40 minutes. It didn't run dry, but the printed figure gives no sign of being wrong.
- **Frequent resets.** With one every 200 s, a 12-hour well at 50 m gave air 4 times in a day, and
  the default well's record showed 0 L of the 6,153 L delivered. With one every 100 s, the pump
  never started.
- **A well with little water over the pump** gave air 4 times a day for a week, both with 2 m over a
  pump at 60 m and with 1 m over one at 45 m.
- **A damaged record** turned a 5-hour rest for air into an hour's wait, and the pump then drew air
  again.
- **Deleted files.** Deleting the record between runs allowed 8 starts in 24 minutes. Deleting the
  settings of a pump at 45 m let the controller draw the water down to 56 m, with no warning.
- **A leak only warns.** With a 500 L tank, the pump ran on it for a week, and the record counted 8%
  more water than was delivered.
