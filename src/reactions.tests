import ./process { Inode, Link, Process }
import ./scenes { baseline_of, helm_with, lasting, passing, running, seen_in, tcp_to, watch_of }

test "an exit is lasting, whenever it comes" {
  end = each(0s, 500ms, 2s)
  expect seen_in(at => if at < end { [running(10, "helm")] } else { [] })
    == [lasting("helm", :exits)]
}

test "so is a restart, unless a quiet time of any launch has shown one" {
  expect seen_in(at => restarting(at, 300ms)) == [lasting("helm", :restarts("helm"))]

  routine = baseline_of(at => restarting(at, -300ms))
  baseline = baseline_of(at => restarting(at, 300ms)).with_routine_of(routine)
  expect judge(baseline, watch_of(at => restarting(at, 300ms))) == []
}

// A process has no stack for a moment as it restarts.
fn restarting(at: Duration, time: Duration) -> List<Process> {
  [Process { ..running(10, "helm"), stack: if at < time { 1 } else if at == time { 0 } else { 2 } }]
}

test "a stack that's hidden for a while isn't a restart" {
  expect seen_in(at => [Process { ..running(10, "helm"), stack: if at < 300ms { 0 } else { 1 } }])
    == []
  expect seen_in(at => [Process { ..running(10, "helm"), stack: if at < 300ms { 1 } else { 0 } }])
    == []
}

test "a stop is lasting only if the tail shows it" {
  end = each(600ms, 1s, 1020ms, 1h)
  expect seen_in(at => [Process { ..running(10, "helm"), is_stopped: 300ms <= at < end }])
    == [Sighting { ..passing("helm", :is_stopped), is_lasting: end > 1s }]
}

fn busy(at: Duration, from: Duration, to: Duration) -> List<Process> {
  [Process { ..running(10, "helm"), cpu: at.clamp(from, to) - from }]
}

test "a spin is lasting only if it goes on into the tail" {
  expect seen_in(at => busy(at, 100ms, 600ms)) == [passing("helm", :spins)]
  expect seen_in(at => busy(at, 100ms, 1500ms)) == [lasting("helm", :spins)]
}

test "a short burst isn't a spin, and nor is being as busy as ever" {
  expect seen_in(at => busy(at, 100ms, 150ms)).is_empty()
  expect seen_in(at => busy(at, 100ms, 160ms)) == [passing("helm", :spins)]
  expect seen_in(at => busy(at, -1s, 2s)).is_empty()
}

test "the last moments of a member that exits aren't averaged as if they were the whole recovery" {
  expect seen_in(at => if at <= 20ms { busy(at, 0s, 20ms) } else { [] })
    == [lasting("helm", :exits)]
}

test "a routine job that's caught as it begins is known by what it turns into" {
  job = helm_with([(2, tcp_to("log"))]) + [running(20, "df", 10)]
  baseline = baseline_of(at => if -800ms <= at < -500ms { job } else { helm_with([]) })
  beginning =
    helm_with([(2, Link { protocol: :other, side: :outgoing })]) + [running(20, "helm", 10)]
  var watch = watch_of(at => if at == 2s { beginning } else { helm_with([]) })
  expect is_in_doubt(baseline, watch, 2200ms, beginning)

  watch.follow_up(2020ms, job)
  expect not is_in_doubt(baseline, watch, 2200ms, job) and judge(baseline, watch) == []
}

// Each of these is something that a member may do in a cycle of 100 ms.
data Habit { cpu_percent: u8, has_socket: Bool, cycles_socket: Bool, cycles_helper: Bool }

test "a system that goes on as it was shows no reaction" (habits: [Habit; 3]) {
  expect seen_in(at => {
    var all = List<Process>()
    cycle = (at + 1s) / 100ms
    for index, habit in habits {
      var member = running(10 + index, "node{index % 2}")
      member.cpu = (at + 1s) * Int(habit.cpu_percent) / 100
      var sockets = Map<Inode, Link>()
      if habit.has_socket { sockets[1] = tcp_to("bus") }
      if habit.cycles_socket { sockets[2 + cycle] = tcp_to("bus") }
      member.sockets = sockets
      all.push(member)
      if habit.cycles_helper {
        all.push(running(100 * (index + 1) + cycle, "node1", 10 + index))
      }
    }

    all
  }).is_empty()
}
