import ./process { Link, Process }
import ./scenes { id, record, running, tcp_to }

fn learned(scene: fn(Duration) -> List<Process>) -> Baseline { learn(record(0s, 1s, scene), []) }

fn system_of(commands: [Str]) -> Baseline {
  learned(_ => List.filled_by(commands.size, at => running(at + 10, commands[at])))
}

fn names(baseline: Baseline) -> List<Text> { baseline.members.map(member => member.name) }

test "only what stays is a member, and what comes and goes is a helper" {
  baseline = learned(at => {
    var all = List<Process>()
    all.push(running(10, "sh loop.sh"))
    all.push(running(11, "sonar"))
    all.push(if at < 500ms { running(12, "sleep 1", 10) } else { running(13, "sleep 1", 10) })
    all
  })

  expect names(baseline) == ["loop.sh", "sonar"]
  expect baseline.members.map(member => member.helpers.programs.size) == [1, 0]
  expect baseline.members[0].helpers.programs.has("sleep")
  expect baseline.members.map(member => member.runs_helpers) == [true, false]
}

test "a helper belongs to the nearest member above it, however deep it is, and to no other" {
  baseline = learned(at => {
    all: List<Process> = [running(10, "launcher"), running(11, "helm", 10), running(12, "log", 10)]
    passing: List<Process> = [running(20, "sh", 11), running(21, "df", 20), running(22, "cron")]
    if at < 500ms { all + passing } else { all }
  })

  expect baseline.members.map(member => member.helpers.programs.keys()) == [[], ["sh", "df"], []]
  expect baseline.strays.programs.keys() == ["cron"]
}

test "an ignored program is a helper however long it stays" {
  baseline = learn(record(0s, 1s, _ => [running(10, "helm"), running(11, "log", 10)]), ["log"])
  expect names(baseline) == ["helm"]
  expect baseline.members[0].runs_helpers
}

test "a helper that's too quick for any sample is still noticed" {
  baseline = learned(at => [Process { ..running(10, "poll"), child_faults: at / 300ms }])
  expect baseline.members[0].runs_helpers
}

test "a socket that stays open is steady, and one that doesn't is routine" {
  baseline = learned(at => [
    running(10, "helm", sockets: [(1, tcp_to("sonar")), (2 + at / 300ms, tcp_to("log"))]),
  ])
  expect baseline.members[0].steady == Map.of_pairs([(1, tcp_to("sonar"))])
  expect baseline.members[0].passing_sockets.keys() == [tcp_to("log")]
}

test "CPU use is that of the busiest window" {
  baseline = learned(at => [Process { ..running(10, "helm"), cpu: (at - 400ms).clamp(0s, 100ms) }])
  expect baseline.members[0].busiest == 50
}

test "copies keep their names when they start in another order" {
  first = system_of(["motor left", "motor right", "helm --port 1"])
  expect names(first) == ["motor/1", "motor/2", "helm"]

  again = system_of(["helm --port 2", "motor right", "motor left"]).renamed_like(first)
  expect again.map(each => names(each)) == ["helm", "motor/2", "motor/1"]
}

table Launchable | command: Str {
  left           | "motor left"
  right          | "motor right"
  helm           | "helm"
}

type Launch = List<Launchable> where it.size <= 4

test "a relaunch gets the same names if it has the same programs" (one: Launch, other: Launch) {
  first = system_of(one.map(each => each.command))
  second = system_of(other.map(each => each.command))
  expect Set.of(names(first)).size == one.size

  is_same = one.size == other.size
    and one.count(each => each is :helm) == other.count(each => each is :helm)
  expected: List<Text>? = if is_same { names(first).sorted() } else { none }
  expect second.renamed_like(first).map(each => names(each).sorted()) == expected
}

fn listening_at(address: Str) -> Link { Link { protocol: :tcp, side: :listening, address } }

// A helm with these steady connections and a passing one, and a server that listens at two ports.
fn networked(steady: [Str], passing: Str?, ports: [Str; 2]) -> Baseline {
  learned(at => {
    var links = steady.map(address => tcp_to(address))
    if passing is some(address) and at < 500ms { links.push(tcp_to(address)) }
    [
      running(10, "helm", sockets: List.filled_by(links.size, index => (index, links[index]))),
      running(11, "server", sockets: [(8, listening_at(ports[0])), (9, listening_at(ports[1]))]),
    ]
  })
}

test "a routine socket follows its own address to the next launch, and no other" {
  // The helm's steady connections in each launch. Only the server knows where b went in some.
  choices: List<(List<Str>, List<Str>)> = [
    (["a1", "b1"], ["a2", "b2"]),
    (["a1", "b1"], ["b2", "a2"]),
    (["a1"], ["a2"]),
    ([], []),
  ]
  for (before, now) in choices {
    first = networked(before, "b1", ["a1", "b1"])
    second = networked(now, none, ["a2", "b2"]).with_routine_of(first)
    expect second.members.map(member => member.passing_sockets.keys())
      == [[tcp_to("b1"), tcp_to("b2")], []]
  }
}

test "it follows a listener on every host by its port" {
  any_host = "0".repeat(each(8, 32))
  first = networked([], "0100007F:B001", ["{any_host}:A001", "{any_host}:B001"])
  second = networked([], none, ["{any_host}:A002", "{any_host}:B002"]).with_routine_of(first)
  expect second.members[0].passing_sockets.keys()
    == [tcp_to("0100007F:B001"), tcp_to("0100007F:B002")]
}

test "an address that's still in use hasn't moved" {
  first = networked(["fixed", "c1"], "fixed", ["a", "b"])
  second = networked(["c2", "fixed"], none, ["a", "b"]).with_routine_of(first)
  expect second.members[0].passing_sockets.keys() == [tcp_to("fixed")]
}
