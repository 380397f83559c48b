#!/usr/bin/env python3
"""A pause in which the member ran is never shown as tolerated, even if it was stopped again."""
from rov import Survey, imu_and_nav, is_full, timing

members = imu_and_nav()
start = "imu = int(look_up('imu'))\n"
resumed = "imu is resumed by another process"


def tolerated(row):
    return 0 if row[2] == "no pause" else int(row[2].split()[0])


# Nav is left out of a short survey, since a busy machine could hold up the limiter.
limiter = start + """
while True:
    os.kill(imu, signal.SIGSTOP)
    sleep(0.09)
    os.kill(imu, signal.SIGCONT)
    sleep(0.01)
"""
system = members if is_full else {"imu": members["imu"]}
survey = Survey("imu", system | {"limiter": limiter}, timing(quick=(450, 450)))
assert all(seen == resumed for _, length, seen in survey.trials if length >= 160)
assert [row[1] for row in survey.rows] == [resumed] and tolerated(survey.rows[0]) <= 110

rescuer = start + """
while True:
    wait_for_stop("imu")
    sleep(0.1)
    os.kill(imu, signal.SIGCONT)
"""
survey = Survey("imu", system | {"rescuer": rescuer}, timing() + f" --expect '{resumed}'")
assert survey.rows[0][1] == "only expected" and tolerated(survey.rows[0]) // 10 == 8 * is_full
assert f"Expected: {resumed}, in {5 if is_full else 2} trials of imu." in survey.report

survey = Survey("imu", members, timing() + " --expect 'nav exits'")
assert survey.rows[0][1] == "only expected" and tolerated(survey.rows[0]) // 10 == 16 * is_full
count = 4 if is_full else 2
assert f"Expected: nav exits, in {count} trials of imu ({count} lasting)." in survey.report

# A process has to run in order to die, and that takes a large one some time.
large = "held = b'.' * (200 << 20); publish('imu', os.getpid())"
killer = start + "wait_for_stop('imu'); sleep(0.1); os.kill(imu, signal.SIGKILL)"
survey = Survey("imu", {"imu": large, "killer": killer}, "--shortest 400ms --longest 400ms"
                " --settle 2s --learn 400ms --recovery 400ms")
assert [seen for *_, seen in survey.trials] == ["imu exits (lasting)"] * 2

# One that's resumed and then killed shows both, and only its exit is lasting.
parent = """
import subprocess
imu = subprocess.Popen(["imu", "600"], executable="sleep")
os.waitpid(imu.pid, os.WUNTRACED)
sleep(0.1)
imu.send_signal(signal.SIGCONT)
sleep(0.2)
imu.kill()
imu.wait()
"""
survey = Survey("imu", {"parent": parent}, timing(quick=(700, 700), full=(700, 700)))
both = f"imu exits (lasting), {resumed}"
assert [(launch, seen) for launch, _, seen in survey.trials] == [(1, both), (2, both)]
assert [(row[1], row[2], row[4]) for row in survey.rows] == [
    ("imu exits", "no pause", "LASTING"), (resumed, "no pause", "passes")]
assert all(700 <= int(row[3].split()[0]) <= 800 for row in survey.rows)
