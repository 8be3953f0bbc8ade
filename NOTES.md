# Notes

## Open questions
None.

## Rules that always hold
1. The pump stops at once when the float says that the tank is full, or the motor's load says that
   it's running dry.
2. The pump never starts when that would put more starts in the last hour than the limit then set,
   through any resets, clears and changes of settings. A start that can't be saved doesn't happen.
3. The motor never lingers below 30 Hz. It has 3 seconds to get there, and is stopped if it falls
   back.
4. The motor never restarts until it has been still for the backspin wait then set, even after a
   reset.
5. At every setting, the well is rested before the water falls to the pump's intake. But the depth
   is only known after a minute or two of pumping, so rule 1 is what protects a well that's nearly
   dry even when rested, or whose runs are all cut short.
6. Air earns exactly twice the rest that low water would have at that stop, up to 6 hours. Only a
   reset before it's saved, or a damaged record, can cut either rest short.
7. The village gets its water: when nothing here forbids it and the well has rested, the pump runs.
   After a steady week, an earlier dry spell or water table no longer starves it.
8. At every pump depth and motor load, air, low water and a closed valve are told apart.
9. Only a `setup` changes the settings, and it never shortens a rest or loses anything that has been
   learned or counted. The pump doesn't run on damaged settings.
10. A `setup` or a `clear` takes effect whole or not at all, even if it's killed.
11. A command never writes in any folder but the one that it began with.

## Other rules

### Rests
- A closed valve or a survey that makes no sense earns 10 minutes, and a motor that can't hold its
  speed 5. If the float rises in the same second as another reason to stop, the other is reported,
  so that its rest isn't skipped.
- Each run in a row that finds no water doubles the next rest, up to 8 times as long. At 8, a low
  well rests for at least 4 hours. A low well's doubled rest is also a fifteenth longer for each
  metre that the pump is above 60 m.
- The long rest after 19 short ones only comes once there's a fit, and counts even if it's
  interrupted. A rest of two half-lives or 6 hours starts the 19 over, as does any stop that long
  that's fitted, and a `clear`.

### The fit
- The half-life is taken to be 30 minutes until it's fitted. The fit goes by the last 20 rests, and
  holds the water table near the highest water that they showed.
- A rest with a reset in it can't be timed, but counts among the 20 if the next run finds water and
  draws it down. Once there are 20, the fit is made again as that run stops. But if none of them was
  both timed and at least a quarter of the half-life, the fit goes back to not learned yet.
- If a survey finds the motor's power changed by over 2%, the fit starts afresh. Otherwise the rest
  before the survey is fitted, unless the well is still low.

### The motor
- The pump slows from 50 to 45 Hz when the water is 8 m above the depth at which it's rested.
- At 45 Hz or more, a power that isn't air but is under 125% of the no-flow power is a closed valve.
- A survey takes two minutes. It's repeated every 50 runs, on the second run after a reset, and
  whenever the last one is no longer trusted.
- The first run after a reset begins at 45 Hz, or at 50 with a pump below 60 m, and slows to 30 Hz
  for 16 seconds before it believes a depth. Until then, faults are judged by the data sheet. If the
  power there is over 1% from the record's, the run goes on as a survey. With a pump above 60 m or a
  margin of 3 m, that limit is 0.5%.
- The check valve is judged when a run first knows the depth. It leaks if the run began with a surge
  above what water at 32 m would give. A start with no surge, after at least 10 minutes off, clears
  the warning.

### The record and the folder
- A reset loses up to 15 minutes of the water total and of the time that has been waited, and the
  backspin wait begins again. A run that a reset or a power cut ends isn't counted among the stops.
- A start that can't be saved still counts toward the limit, and a rest that can't be is tried again
  every second.
- A run prints the record that was saved, even if it ends in a power cut. If there's none, it says
  so in the record's place, after any settings.
- A run reports a damaged record and replaces it, losing its learning. A `clear` replaces it without
  a report, and `show` exits with 1 and prints no settings.
- A `clear` works even if the settings are damaged. A `setup` with no options saves the values that
  the folder already goes by.
- A command goes on in its folder if that's moved, or if a link to it is changed. If it's deleted,
  saves fail, so a run makes no more starts, and exits with 1 at its end.
- The record or the settings may be a link, but only straight to a file in the folder, by a name
  that's relative to it and has no `.` or `..` part.

### The simulated site
- So that a survey can work, the water table is at least 35 m down, the motor's load is within 15%
  of its data sheet, and the tank holds at least 500 L.
