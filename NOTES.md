# Notes

## Open questions
None.

## Rules that always hold
1. When the float says that the tank is full, the pump stops at once.
2. When the motor's load says that the pump is running dry, it stops at once.
3. The pump never starts when that would put more starts in the last hour than the limit then set,
   through any resets, clears and changes of settings.
4. The motor never lingers below 30 Hz. It has 3 seconds to get there, and is stopped if it falls
   back.
5. The motor never restarts until it has been still for the backspin wait then set, even after a
   reset.
6. At every setting, the well is rested before the water falls to the pump's intake. But the depth
   is only known after a minute or two of pumping, so rule 2 is what protects a well that's nearly
   dry even when rested, or whose runs are all cut short.
7. The village gets its water: when nothing above forbids it and the well has rested, the pump runs.
8. Only a `setup` changes the settings. It takes effect whole or not at all, and never shortens a
   rest or loses anything that has been learned or counted.
9. The pump doesn't run on damaged settings.
10. At every pump depth and motor load, air, low water and a closed valve are told apart.
11. A `clear` takes effect whole or not at all, even if it's killed. It never shortens a rest for
    low water or air.
12. Air earns exactly twice the rest that low water would have at that stop, up to 6 hours.
13. A command never writes in any folder but the one that it began with.
14. Once a well has been steady for a week, an earlier dry spell or water table no longer starves
    the village, and the well still isn't run dry.

## Other rules
- Each run of the command is a reset of the controller. The site starts afresh at midnight, with a
  rested well and a half-full tank, and only the record and the settings carry over.
- The controller has no calendar clock. Time without power doesn't count toward a rest or the start
  limit, and a reset loses up to 15 minutes of those, and of the water total. A run that a reset or
  a power cut ends isn't counted among the stops.
- A start that can't be saved doesn't happen. A rest is saved as the pump stops, and if that fails,
  it's tried again every second. Only a reset before it has been saved, or a damaged record, can
  cut short a rest for low water or air. A `clear` ends any other.
- A damaged record is reported and replaced. Its learning is lost, and the pump stays off for an
  hour, whatever the start limit is or becomes. A `clear` replaces it without a report, and the hour
  is still waited. `show` on a damaged record prints no settings.
- A command goes on in its folder if that's moved, or if a link to it is changed. If it's deleted,
  saves fail, so a run makes no more starts, and exits with 1 at its end.
- The record or the settings may be a link, but only straight to a file in the folder, by a name
  that's relative to it and has no `.` or `..` part.
- A `clear` in a folder that has settings but no record says that there's no record.
- A `setup` with no options sets a folder up with the values that it already goes by.
- A run that saved no record prints the settings just before the line that says so.
- A low well rests for at least 10 minutes. After a closed valve or a survey that makes no sense
  it's 10 minutes, and after a motor that can't hold its speed, 5.
- If the float rises in the same second as another reason to stop, the other is the one that's
  reported, so that its rest isn't skipped.
- The record that a run prints is the one that was saved, even if it ends in a power cut.
- Each run in a row that finds no water doubles the next rest, up to 8 times. Once it's 8, a low
  well rests for at least 4 hours, in case the fit is wrong. No rest is over 6 hours. A `clear`
  starts the doubling over, even if it leaves a rest going.
- A pump above 60 m draws more in each try. So after a run that found the water still low, its rest
  is a fifteenth longer for each metre that it's raised.
- The half-life is taken to be 30 minutes until it has been fitted. Once it has, after 19 short
  rests in a row, one lasts three half-lives, to find the water table. That one counts even if a
  reset, a power cut or the end of a run falls in it. A rest of two half-lives or 6 hours starts the
  19 over, and so does any stop that long that's fitted, and a `clear`.
- Where the rests can't tell a quick well from a slow one, the fit leans to the quick one, which
  costs the village no water.
- A rest with a reset in it can't be timed, but still counts among the last 20 if the next run finds
  water and draws it down. Once there are 20, the fit is made again as that run stops. But if none
  of them was both timed and at least a quarter of the half-life, the fit is dropped, and shows as
  not learned yet.
- The survey is repeated every 50 runs, on the second run after a reset, and after air, a closed
  valve or a run that found the water already low. If the motor's power has changed by over 2%, the
  refill is fitted afresh. Otherwise the rest before the survey is fitted, if it brought the water
  back above the depth at which the well is rested.
- The first run after a reset slows to 30 Hz for 16 seconds, before it believes a depth. If the
  motor's power there is over 1% from the record's, the run goes on as a survey. Until then, air
  and a closed valve are judged by the data sheet. With a pump above 60 m or a margin of 3 m, the
  limit is 0.5%.
- A pump below 60 m begins its first run after a reset at 50 Hz, and not at 45.
- The check valve is judged when a run first knows the depth. A leak's warning is cleared by a start
  with no surge after at least 10 minutes off.
- The survey needs water that's too deep to lift at 30 Hz, and a motor near its data sheet. So the
  simulated water table is at least 35 m down, and the motor's load is within 15%.
- The simulated tank holds at least 500 L, so that a survey can finish before the float rises.
