#!/usr/bin/env python3
"""The README's examples of expected reactions, a check and an alarm run as shown."""
import os
import re
import subprocess

top = os.path.join(os.path.dirname(os.path.abspath(__file__)), "..")
readme = open(f"{top}/README.md").read()
examples = re.findall(r"^    out/stallprobe ((?:.*\\\n)+.*)\n\n.*\n +(.*)", readme, re.M)
assert len(examples) == 3
for arguments, shown in examples:
    report = subprocess.check_output(f'"$PROGRAM" {arguments}', shell=True, cwd=top, text=True)
    print(report)
    [row] = report.split("Tolerances\n")[1].split("\n\n")[0].splitlines()[1:]
    found, wanted = re.split(r"  +", row), re.split(r"  +", shown)
    assert (found[:2], found[4]) == (wanted[:2], wanted[4])
    assert all(abs(int(found[at].split()[0]) - int(wanted[at].split()[0])) <= 30 for at in [2, 3])
    for line in re.findall(r"^    (Expected: .*)", readme, re.M) if "--expect" in arguments else []:
        assert line in report.splitlines(), line
