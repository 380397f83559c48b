// Checks what's made of a helm's sockets in a trial.
import ./process { Process }
import ./quiet { Baseline }
import ./reactions
import ./scenes {
  baseline_of, helm_with, lasting, passing, record, running, seen_in, tcp_to, watch_of,
}
import ./socket_text

type Tenths = Int where 1 <= it <= 40
type Few = Int where 0 <= it <= 2

fn reconnects(at: Duration, link: Link) -> List<Process> {
  if at < 300ms { helm_with([(1, tcp_to("sonar"))]) } else { helm_with([(2, link)]) }
}

test "a reconnection passes, even to a new address, and isn't seen again in the next trial" {
  link = tcp_to(each("sonar", "spare sonar"))
  expect seen_in(at => reconnects(at, link)) == [passing("helm", :reopens)]

  next = reactions.carry_over(
    baseline_of(at => reconnects(at, link)),
    watch_of(at => reconnects(at, link)),
  )
  expect reactions.judge(next, watch_of(_ => helm_with([(2, link)]))).is_empty()
}

test "the server's end of a reconnection has a name of its own" {
  link = Link { protocol: :tcp, side: :accepted, address: "sonar" }
  expect seen_in(at => helm_with([(if at < 300ms { 1 } else { 2 }, link)]))
    == [passing("helm", :accepts)]
}

test "a connection that isn't reopened is lasting damage" {
  expect seen_in(at => helm_with(if at < 300ms { [(1, tcp_to("sonar"))] } else { [] }))
    == [lasting("helm", :drops)]
}

test "so is reconnecting over and over" {
  expect seen_in(at => helm_with([(max(at / 100ms, 0), tcp_to("sonar"))]))
    == [lasting("helm", :reopens), lasting("helm", :drops)]
}

test "and retrying for good beside a connection that's kept" {
  expect seen_in(at => helm_with([(0, tcp_to("sonar")), (max(at / 100ms, 0), tcp_to("sonar"))]))
    == [lasting("helm", :reopens)]
}

type Sample = Int where 0 <= it <= 99  // These are the trial's samples, but for its last.
type Retries = List<(Sample, Sample)> where 1 <= it.size <= 4

test "retries are lasting just if one is opened in the tail, however many connections are kept" (
  retries: Retries,
  spares: Few,
  is_server: Bool,
  has_reconnected: Bool,
) {
  link = Link { ..tcp_to("sonar"), side: if is_server { :accepted } else { :outgoing } }
  spans = retries.map(((one, other)) => (20ms * min(one, other), 20ms * max(one, other)))
  seen = seen_in(at => {
    first = if has_reconnected and at >= 300ms { 10 } else { 0 }
    var sockets = List.filled_by(1 + spares, number => (first + number, link))
    for index, (from, to) in spans {
      if from <= at <= to { sockets.push((100 + index, link)) }
    }

    helm_with(sockets)
  })

  retrying = passing("helm", if is_server { :accepts } else { :reopens })
  expect seen == [Sighting { ..retrying, is_lasting: spans.any(((from, _)) => from >= 1s) }]
}

test "a reconnection that leaks the old socket is lasting damage" {
  first = (1, tcp_to("sonar"))
  expect seen_in(at => helm_with(if at < 300ms { [first] } else { [first, (2, tcp_to("sonar"))] }))
    == [passing("helm", :reopens), lasting("helm", :keeps_extra)]
}

test "a socket that comes late isn't extra if it's in the place of one that's closed" {
  expect seen_in(at => helm_with([(if at < 1500ms { 1 } else { 2 }, tcp_to("sonar"))]))
    == [lasting("helm", :reopens), lasting("helm", :drops)]
}

test "but a second one is, and so is one of another kind" {
  other = each(tcp_to("sonar"), Link { protocol: :udp, side: :outgoing, address: "sonar" })
  expect seen_in(
    at => helm_with(
      if at < 1500ms { [(1, tcp_to("sonar"))] } else { [(2, tcp_to("sonar")), (3, other)] }
    )
  ) == [lasting("helm", :reopens), lasting("helm", :drops), lasting("helm", :keeps_extra)]
}

test "a reconnection that worked isn't made lasting by the loss of another kind of socket" {
  telemetry = (9, Link { protocol: :udp, side: :listening, address: "helm" })
  expect seen_in(at => {
    if at < 300ms {
      helm_with([(1, tcp_to("sonar")), telemetry])
    } else {
      helm_with([(2, tcp_to("sonar"))])
    }
  }) == [passing("helm", :reopens), lasting("helm", :drops)]
}

test "a routine connection isn't a reaction, and doesn't make up for a lost one" {
  expect seen_in(at => helm_with([(1, tcp_to("sonar")), (100 + at / 90ms, tcp_to("log"))]))
    .is_empty()
  expect seen_in(at => {
    if at < 0s {
      helm_with([(1, tcp_to("sonar")), (100 + at / 90ms, tcp_to("log"))])
    } else {
      helm_with([(200, tcp_to("log"))])
    }
  }) == [lasting("helm", :drops)]
}

test "a brief connection to somewhere else isn't a reconnection" {
  steady = (1, tcp_to("sonar"))
  expect seen_in(
    at => helm_with(if 300ms <= at < 400ms { [steady, (2, tcp_to("log"))] } else { [steady] })
  ).is_empty()
}

test "the sockets that a member closes as it exits aren't a reaction of their own" {
  expect seen_in(at => {
    if at < 300ms {
      helm_with([(1, tcp_to("sonar"))])
    } else if at < 340ms {
      helm_with([])
    } else {
      []
    }
  }) == [lasting("helm", :exits)]
}

test "sockets that can't be seen aren't taken to be closed" {
  expect seen_in(at => {
    if at < 0s {
      helm_with([(1, tcp_to("sonar"))])
    } else {
      [Process { ..running(10, "helm"), sockets: none }]
    }
  }).is_empty()
}

// Beside its steady sockets, the helm opens another to the same address once in each period.
data SocketJob { steady: Few, open_for: Tenths, closed_for: Few }

fn SocketJob.scene(self, at: Duration, has_reconnected: Bool = false) -> List<Process> {
  period = 100ms * @open_for + 700ms * @closed_for
  var sockets = List<(Inode, Link)>()
  if at - period * (at / period) < 100ms * @open_for {
    sockets.push((100 + at / period, tcp_to("bus")))
  }

  for number in 0..@steady {
    sockets.push((if has_reconnected { 10 + number } else { number }, tcp_to("bus")))
  }

  helm_with(sockets)
}

// The first quiet time shows a socket closing. The second may begin anywhere in the period.
fn SocketJob.learned(self, start: Duration) -> Baseline {
  closing = 100ms * @open_for
  first = quiet.learn(record(closing - 100ms, closing + 900ms, at => @scene(at)), [])
  quiet.learn(record(start, start + 1s, at => @scene(at)), []).with_routine_of(first)
}

test "a socket's routine isn't blamed, whatever part of it the next launch's quiet time sees" (
  job: SocketJob,
  phase: Tenths,
) {
  var start = 100ms * phase, baseline = job.learned(start)
  for _ in 0..4 {
    start += 2s
    watch = watch_of(at => job.scene(start - 1s + at))
    expect reactions.judge(baseline, watch) == []
    baseline = reactions.carry_over(baseline, watch)
  }
}

test "nor is it after a real reconnection to the same address" (
  open_for: Tenths,
  closed_for: Few,
  phase: Tenths,
) {
  job = SocketJob { steady: 1, open_for, closed_for }
  var start = 100ms * phase, baseline = job.learned(start)
  baseline = reactions.carry_over(baseline, watch_of(at => job.scene(start + 1s + at, at >= 300ms)))
  for _ in 0..4 {
    start += 2s
    watch = watch_of(at => job.scene(start + 1s + at, true))
    expect reactions.judge(baseline, watch) == []
    baseline = reactions.carry_over(baseline, watch)
  }
}

test "a passing socket that outlasts a trial doesn't excuse a reconnection in the next" {
  job = SocketJob { steady: 1, open_for: 40, closed_for: 2 }  // It's open from 5.4 s to 9.4 s.
  baseline = reactions.carry_over(job.learned(4200ms), watch_of(at => job.scene(5200ms + at)))
  expect reactions.judge(baseline, watch_of(at => job.scene(7200ms + at, at >= 300ms)))
    == [passing("helm", :reopens)]
}

test "only the sockets to one address count toward its passing ones" {
  sonar = (1, tcp_to("sonar"))
  bus = (2, tcp_to("bus"))
  job = (3, tcp_to("bus"))
  first = baseline_of(at => helm_with(if at < -500ms { [sonar, bus, job] } else { [sonar, bus] }))
  baseline = baseline_of(_ => helm_with([sonar, bus, job])).with_routine_of(first)
  expect reactions.judge(baseline, watch_of(_ => helm_with([sonar, bus]))) == []
  expect reactions.judge(baseline, watch_of(_ => helm_with([sonar]))) == [lasting("helm", :drops)]
  expect reactions.judge(baseline, watch_of(_ => helm_with([bus, job])))
    == [lasting("helm", :drops)]
}

fn pseudo_terminal(number: Int) -> Link {
  Link { protocol: :terminal, side: :outgoing, address: "pts:{number}", is_picked: true }
}

test "a passing pseudo-terminal is routine under any number, and doesn't make up for a lost one" {
  steady = (-1, pseudo_terminal(1))
  baseline = baseline_of(at => {
    helm_with(if -800ms <= at < -500ms { [steady, (-2, pseudo_terminal(2))] } else { [steady] })
  })

  job = (-3, pseudo_terminal(3))
  expect reactions.judge(baseline, watch_of(_ => helm_with([steady, job]))) == []
  expect reactions.judge(baseline, watch_of(_ => helm_with([job]))) == [lasting("helm", :drops)]
  expect reactions.judge(baseline, watch_of(_ => helm_with([(-4, pseudo_terminal(1)), job])))
    == [passing("helm", :reopens)]
}

// The time from closing one socket to opening the next, which may come first.
table Gap  | time: Duration {
  overlap  | -160ms
  at_once  | 0s
  brief    | 80ms
  too_long | 100ms
  long     | 400ms
}

// What a launch's quiet time shows of the helm's swapped connection.
type Showing = swaps(Gap, phase: Tenths) | holds | lacks

// The bus has a new address in each launch. The helm's `steady` sockets to it are never swapped.
fn Showing.scene(self, at: Duration, launch: Int, steady: Few) -> List<Process> {
  bus = tcp_to("bus{launch}")
  var sockets = List.filled_by(steady, number => (number, bus))
  match self {
    :swaps(gap, phase) => for run in -1..10 {
      age = at + 1s + 20ms * phase - 600ms * run
      if 0s <= age < 600ms - gap.time { sockets.push((100 + run, bus)) }
    }
    :holds => sockets.push((100, bus))
    :lacks => {}
  }

  helm_with(sockets) + [running(12, "bus", sockets: [(1, Link { ..bus, side: :listening })])]
}

fn Showing.is_short(self) -> Bool { self is :lacks | :swaps(:too_long | :long, _) }

type Showings = List<Showing> where it.size <= 2

test "a swapped connection's loss is lasting, unless a quiet time did without it for 100 ms" (
  gap: Gap,
  phase: Tenths,
  others: Showings,
  place: Few,
  steady: Few,
) {
  swapping = Showing.swaps(gap, phase)
  var launches: List<Showing> = others
  launches.insert(min(place, others.size), swapping)

  var learned = baseline_of(at => launches[0].scene(at, 0, steady)), live = copy learned
  for launch in 1..launches.size {
    found = baseline_of(at => launches[launch].scene(at, launch, steady))
    learned = learned.with_routine_of(found)
    live = found.with_routine_of(learned)
  }

  last = launches.size - 1
  expect reactions.judge(live, watch_of(at => launches[last].scene(at, last, steady))) == []

  is_needed = not launches.any(each => each.is_short())
  for is_back in [false, true] {
    seen = reactions.judge(live, watch_of(at => {
      showing = if at < 300ms or (is_back and at >= 1400ms) { launches[last] } else { :lacks }
      showing.scene(at, last, steady)
    }))

    expected: List<Sighting> = if is_needed and not is_back {
      [lasting("helm", :drops)]
    } else {
      []
    }

    expect seen == expected
  }
}

test "a swapped connection is followed to its new address, even if no member listens there" {
  first = baseline_of(at => helm_with([(if at < -500ms { 1 } else { 2 }, tcp_to("bus1"))]))
  second = baseline_of(_ => helm_with([(1, tcp_to("bus2"))])).with_routine_of(first)
  expect reactions.judge(second, watch_of(at => helm_with([(1 + at / 700ms, tcp_to("bus2"))])))
    == []
  expect reactions.judge(second, watch_of(_ => helm_with([]))) == [lasting("helm", :drops)]
}

test "a connection that closes as a quiet time ends wasn't swapped, whatever jobs came before" {
  baseline = baseline_of(at => {
    var sockets = List<(Inode, Link)>()
    if at < -60ms { sockets.push((1, tcp_to("bus"))) }
    if -800ms <= at < -400ms { sockets.push((100 + at / 200ms, tcp_to("bus"))) }
    helm_with(sockets)
  })

  expect reactions.judge(baseline, watch_of(_ => helm_with([]))) == []
}

// Returns the sockets of listeners at these ports, as the kernel's table would show them.
fn listening(ports: [Int]) -> List<(Inode, Link)> {
  rows = ports.map(port => "0: 0100007F:{port.hex(4)} 00000000:0000 0A 0:0 0:0 0 0 0 {port}\n")
  picked = socket_text.PickedPorts { low: 32768, high: 60999 }
  socket_text.parse_internet_table(rows.join(""), :tcp, picked).map((inode, link) => (inode, link))
}

// The job and the steady listener each have another port of their kind each time.
table PortKind | first: Int {
  low          | 8000
  picked       | 32768
  high         | 61000
}

test "a passing listener is routine on any picked port, and a steady one is still missed" (
  job: PortKind,
  in_trial: PortKind,
  steady: PortKind,
  outlasts_quiet_time: Bool,
  loses_steady: Bool,
) {
  first = baseline_of(at => {
    helm_with(listening(if at < -500ms { [steady.first, job.first + 1] } else { [steady.first] }))
  })

  // In the second launch, a job on a picked port may look steady.
  var ports: List<Int> = [steady.first + 2]
  if outlasts_quiet_time and job is :picked { ports.push(job.first + 3) }
  baseline = baseline_of(_ => helm_with(listening(ports))).with_routine_of(first)

  var held: List<Int> = [in_trial.first + 4], expected = List<Sighting>()
  is_routine = job is :picked and in_trial is :picked
  if not loses_steady { held.push(steady.first + 2) }
  match (loses_steady, is_routine) {
    (false, false) => {
      // As for any socket, a new one that isn't routine may be in the place of one that closed.
      if ports.size > 1 { expected.push(passing("helm", :reopens)) }
      expected.push(lasting("helm", :keeps_extra))
    }
    (false, true) => {}
    (true, false) => expected.push(passing("helm", :reopens))
    (true, true) => expected.push(lasting("helm", :drops))
  }

  expect reactions.judge(baseline, watch_of(_ => helm_with(listening(held)))) == expected
}
