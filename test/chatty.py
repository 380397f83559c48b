#!/usr/bin/env python3
"""A logger that writes 1 MB a second hides no alarm, and keeps its pace."""
from navs import warning
from rov import Survey, is_full, timing

# It leaves a line for each launch, with the share of its writes that it had made by the end.
logger = """
started, writes = monotonic(), 0
def report(*_):
    print(writes / 100 / (monotonic() - started), file=open("paces", "a"), flush=True)
    os._exit(0)
signal.signal(signal.SIGTERM, report)
while True:
    os.write(%d, b"SAFE FAIL " * 1000)
    writes += 1
    sleep(max(0, started + writes / 100 - monotonic()))
"""
in_one_piece = 'wait_for_silence(); os.write(1, b"FAILSAFE: dropping ballast")'

for nav, stream in [(warning(1), 2), (warning(2), 1), (in_one_piece, 1)]:
    members = {"imu": "beat()", "nav": nav, "logger": logger % stream}
    survey = Survey("imu", members, timing() + " --alarm FAILSAFE", log=None)
    survey.expect({'output says "FAILSAFE"': "LASTING"})
    paces = [float(line) for line in open(f"{survey.folder}/paces")]
    assert len(paces) == survey.trials[-1][0] and min(paces) > 0.9, paces

    # The first pauses are those that double.
    planned, slack = ([40, 80, 160, 320, 640, 700], 5) if is_full else ([400, 400], 100)
    assert all(0 <= trial[1] - plan <= slack for plan, trial in zip(planned, survey.trials))
