#!/usr/bin/env python3
"""An alarm is found in the system's output, and only in what it writes during a trial."""
from navs import answering, depth, warning
from rov import Survey, timing

alarms = " --alarm FAILSAFE --alarm failsafe --alarm FAILSAFE"
options = timing() + alarms
row = {'output says "FAILSAFE"': "LASTING"}
for stream in [1, 2]:
    Survey("imu", {"imu": "beat()", "nav": warning(stream)}, options).expect(row)

talks = """
os.write(1, b"FAILSAFE is armed\\n")
signal.signal(signal.SIGTERM, lambda *_: (os.write(1, b"FAILSAFE is off\\n"), os._exit(0)))
"""
survey = Survey("imu", {"imu": "beat()", "nav": talks + warning(1)},
                options + " --check 'noisy=echo failsafe'", log="failsafe from yesterday\n")
survey.expect(row)
launches = survey.trials[-1][0]
lines = survey.log.splitlines()
assert lines[0] == "failsafe from yesterday"
assert lines.count("FAILSAFE is armed") == lines.count("FAILSAFE is off") == launches
assert lines.count("failsafe") == launches + 1 + len(survey.trials)
warnings = sum("says" in seen for *_, seen in survey.trials)
assert lines.count("FAILSAFE: dropping ballast") == warnings

# An exit hides neither an alarm nor a check.
gives_up = answering % "" + warning(1) + "hears(0.15) or os._exit(1)"
longer = timing(quick=(600, 600)) + alarms + depth
Survey("imu", {"imu": "beat()", "nav": gives_up}, longer).expect(
    {**row, "nav exits": "LASTING", "check depth fails": "LASTING"},
    at={"nav exits": 400, "check depth fails": 400})
