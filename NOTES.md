# Notes

## Open questions
- The spec gives no numbers. These are taken from a typical 4-inch submersible pump: at most 6
  starts an hour, a minimum speed of 30 Hz that has to be reached within 3 seconds, and a wait of
  2 minutes for backward spinning to end. A real pump's data sheet should replace them, along with
  the curves and the pump's depth in src/pump.stet.
- Should a leaking check valve stop the pump? It only gives a warning, so the village keeps its
  water.
- Should a missing record be treated like a damaged one? It's taken to be a new pump, so deleting
  the record also forgets the last hour's starts.
- Should runs that keep being cut short earn a rest? A reset every 150 to 240 seconds ends each run
  before its depth is known. A slow well then gives air up to 5 times a day, for a second or two,
  and only rule 2 protects the pump. The controller can't tell that well from a good one, so a rest
  that prevented it would cut a good well from about 5,000 L a day to one short run in 4 hours.
- Should a well that's still low after its longest rests be left for more than 6 hours? Each try
  draws about 60 L. With the water table at 58 m and a half-life of 12 hours, that's more than comes
  back, and the pump draws air 4 times a day. A longer rest would be slower to notice rain.
- Should the water total be saved more often while the pump runs? With a reset every 5 minutes, the
  record has about half of the water, and with one every 3, almost none. More saves would wear the
  memory.
- Should the water total leave out what only refills a leaking pipe? It counts all that's pumped, up
  to 35 L a start. That's 17% too much with a 500 L tank, and 70% on a well that gives little.
- Should the record be kept twice? Damage to the one copy replaces a rest of up to 6 hours with the
  wait of an hour.

## Rules that always hold
1. When the float says that the tank is full, the pump stops at once.
2. When the motor's load says that the pump is running dry, it stops at once.
3. The pump never starts more than 6 times in any hour, however often the controller is reset.
4. The motor never lingers below 30 Hz. It has 3 seconds to get there, and is stopped if it falls
   back.
5. The motor never restarts until it has been still for 2 minutes, even after a reset.
6. The well is rested before the water falls to the pump's intake. But the depth is only known after
   a minute or two of pumping, so rule 2 is what protects a well that's nearly dry even when rested,
   or whose runs are all cut short.
7. The village gets its water: when nothing above forbids it and the well has rested, the pump runs.

## Other rules
- Each run of the command is a reset of the controller. The site starts afresh at midnight, with a
  rested well and a half-full tank, and only the record carries over.
- The controller has no calendar clock. Time without power doesn't count toward a rest or the start
  limit, and a reset loses up to 15 minutes of those, and of the water total. A run that a reset or
  a power cut ends isn't counted among the stops.
- A start that can't be saved doesn't happen. A rest is saved as the pump stops, and if that fails,
  it's tried again every second. Only a reset before it has been saved, or a damaged record, can
  cut a rest short.
- A damaged record is reported and replaced. Its learning is lost, and the pump stays off for an
  hour.
- A low well rests for at least 10 minutes. After air, the rest is twice as long as for a low well.
  After a closed valve or a survey that makes no sense it's 10 minutes, and after a motor that can't
  hold its speed, 5.
- If the float rises in the same second as another reason to stop, the other is the one that's
  reported, so that its rest isn't skipped.
- The record that a run prints is the one that was saved, even if it ends in a power cut.
- Each run in a row that finds no water doubles the next rest, up to 8 times. Once it's 8, a low
  well rests for at least 4 hours, in case the fit is wrong. No rest is over 6 hours.
- The half-life is taken to be 30 minutes until it has been fitted. After 19 short rests in a row,
  one lasts three half-lives, to find the water table.
- The survey is repeated every 50 runs, on the second run after a reset, and after air, a closed
  valve or a run that found the water already low. If the motor's power has changed by over 2%, the
  refill is fitted afresh. Otherwise the rest before the survey is fitted, if it brought the water
  back above 56 m.
- The first run after a reset slows to 30 Hz for 16 seconds, before it believes a depth. If the
  motor's power there is over 1% from the record's, the run goes on as a survey. Until then, air
  and a closed valve are judged by the data sheet.
- The check valve is judged when a run first knows the depth. A leak's warning is cleared by a start
  with no surge after at least 10 minutes off.
- The survey needs water that's too deep to lift at 30 Hz, and a motor near its data sheet. So the
  simulated water table is at least 35 m down, and the motor's load is within 15%.
- The simulated tank holds at least 500 L, so that a survey can finish before the float rises.
