#!/usr/bin/env python3
# A year with two power cuts a day takes at most twice as long as one without. It saves the record
# so often that it can take minutes, so the gate doesn't run it. Set PROGRAM to the built program.
import os, subprocess, tempfile

# Only the processor's time is compared, since the disk's varies widely from one run to the next.
def seconds_for_year(options):
    with tempfile.TemporaryDirectory() as folder:
        before = os.times().children_user
        command = [os.environ["PROGRAM"], "run", folder, "--for", "365d", "--quiet", *options]
        subprocess.run(command, check=True, stdout=subprocess.DEVNULL)
        return os.times().children_user - before

usual = seconds_for_year([])
with_cuts = seconds_for_year([f"--fault=power-cut@{hour}h+2h" for hour in range(6, 8760, 12)])
print(f"{with_cuts:.1f} s with the cuts, and {usual:.1f} s without")
assert with_cuts <= 2 * usual
