#!/usr/bin/env python3
# Over 90 days, a dry spell or a risen water table costs a village under a tenth of its water. This
# simulates ten years, so the gate doesn't run it. Set PROGRAM to the built program.
import os, re, subprocess, tempfile

# Makes the runs in one new folder, and returns the litres that the last delivered.
def delivered(seed, *runs):
    with tempfile.TemporaryDirectory() as folder:
        for options in runs:
            command = [os.environ["PROGRAM"], "run", folder, "-q", "--seed", str(seed)]
            totals = subprocess.check_output(command + options.split(), text=True)
    assert "ran dry for   0 s" in totals
    return int(re.search(r"delivered +([\d,]+)", totals)[1].replace(",", ""))

quick = "--for 90d --water-table 47 --refill 20m"
slow = "--for 90d --water-table 46 --refill 2h"
for seed in range(1, 11):
    dry = delivered(seed, quick + " --fault dry-season@0s+6h") / delivered(seed, quick)
    risen = delivered(seed, "--for 20d --water-table 52 --refill 2h", slow) / delivered(seed, slow)
    print(f"seed {seed}: {dry:.0%} after a dry spell, and {risen:.0%} after a rise")
    assert dry >= 0.9 and risen >= 0.9
