#!/usr/bin/env python3
"""An expected reaction gets a line under the table, and no row or pause of its own."""
import signal

from rov import Survey, is_full, timing

dvl = """
server = socket.create_server(("127.0.0.1", 0))
publish("port", server.getsockname()[1])
publish("dvl", os.getpid())
while True:
    with server.accept()[0] as client:
        try:
            while client.recv(4096):
                client.send(b"!")
        except ConnectionError:
            pass
"""
nav = """
while True:
    with socket.create_connection(("127.0.0.1", int(look_up("port")))) as link:
        timeout = None
        while link.send(b"?") and hears(timeout, link.fileno()):
            timeout = %s
            sleep(0.005)
"""
pair = {"dvl": dvl, "nav": nav % 0.2}
reopens, accepts = "nav reopens a connection", "dvl accepts a new connection"
both = f" --expect '{reopens}' --expect '{accepts}'"


def expected_lines(survey):
    return [line for line in survey.report.splitlines() if line.startswith("Expected")]


def tally(survey, reaction):
    count = sum(reaction in seen for *_, seen in survey.trials)
    return f"Expected: {reaction}, in {count} trial{'s' * (count != 1)} of dvl."


def check_only_expected(survey, planned, showing):
    lengths = [length for _, length, _ in survey.trials[:len(planned)]]
    assert all(0 <= length - plan <= (5 if is_full else 100) for length, plan in zip(lengths, planned))
    assert survey.rows[0] == ["dvl", "only expected", f"{max(lengths)} ms", "-", "-", "-"]
    assert sum(reopens in seen and accepts in seen for *_, seen in survey.trials) == showing
    assert expected_lines(survey) == [tally(survey, reopens), tally(survey, accepts)]


planned, showing = ([40, 80, 160, 320, 640, 700, 700], 4) if is_full else ([400, 400], 2)
for others in [[], ["nav"]]:
    survey = Survey("dvl", pair, timing() + both + " -p nav" * len(others))
    check_only_expected(survey, planned, showing)
    assert len(survey.trials) == len(planned) * (1 + len(others))
    assert [row[:2] for row in survey.rows[1:]] == [[name, "none seen"] for name in others]

survey = Survey("dvl", pair, timing() + f" --expect '{reopens}'" * 2)
survey.expect({accepts: "passes"})
assert expected_lines(survey) == [tally(survey, reopens)]

typos = ["nav reopens", "Nav reopens a connection"]
survey = Survey("dvl", pair, timing() + "".join(f" --expect '{typo}'" for typo in typos))
survey.expect({reopens: "passes", accepts: "passes"})
assert expected_lines(survey) == [f"Expected, but never seen: {typo}." for typo in typos]

# This takes what to do, over and over, and how long dvl has to have been stopped first.
waiting = """
while True:
    running = monotonic()
    while is_stopped("dvl"):
        %s if monotonic() - running > %s else sleep(0.005)
    sleep(0.005)
"""
longer = timing(quick=(800, 800))
survey = Survey("dvl", {"dvl": dvl, "nav": nav % 0.5, "helm": waiting % (None, 0.2)},
                longer + " --expect 'helm spins'")
survey.expect({reopens: "passes", accepts: "passes"}, at={reopens: 500, accepts: 500})
assert expected_lines(survey) == [tally(survey, "helm spins")]
assert not any(165 < length < 320 for _, length, _ in survey.trials)

# The tool is the nearest ancestor with that option. Its helper, stet-exec, is the same program.
interrupt = """
def interrupt(pid=os.getpid()):
    while "--expect" not in open(f"/proc/{pid}/cmdline").read():
        pid = procs.parent(pid)
    os.kill(pid, signal.SIGINT)
    idle()
"""
signal.signal(signal.SIGINT, signal.SIG_DFL)
planned, delay = ([40, 80, 160, 320], 0.45) if is_full else ([400], 0.6)
survey = Survey("dvl", {**pair, "user": interrupt + waiting % ("interrupt()", delay)},
                timing(quick=(400, 800)) + both, code=-signal.SIGINT)
check_only_expected(survey, planned, 1)
assert len(survey.trials) == len(planned) and len(survey.rows) == 1
assert survey.report.endswith("The search for dvl is unfinished: interrupted.\n")

burst = """
sleep(3)
start = time.process_time()
while time.process_time() - start < 0.3:
    pass
"""
survey = Survey("dvl", {**pair, "helm": burst},
                "--learn 1s --longest 4s --expect 'helm spins'", code=1)
assert "with no pause at all, helm spins" in survey.message and not survey.rows + survey.trials
