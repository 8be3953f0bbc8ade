# Notes

## Open questions
- The spec gives no numbers. These are taken from a typical 4-inch submersible pump: at most 6
  starts an hour, a minimum speed of 30 Hz that has to be reached within 3 seconds, and a wait of
  2 minutes for backward spinning to end. A real pump's data sheet should replace them.

## Rules that always hold
1. When the float says that the tank is full, the pump stops at once.
2. When the motor's load says that the pump is running dry, it stops at once.
3. The pump never starts more than 6 times in any hour, however often the controller is reset.
4. The motor never lingers below 30 Hz. It has 3 seconds to get there, and is stopped if it falls
   back.
5. The motor never restarts until it has been still for 2 minutes, even after a reset.
6. The well is rested before the water falls to the pump's intake.
7. The village gets its water: when nothing above forbids it and the well has rested, the pump runs.
