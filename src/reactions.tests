import ./process { Process }
import ./scenes { record, running }

// A scene is quiet before time 0. The trial ends at 2 s, and its tail begins at 1 s.
fn baseline_of(scene: fn(Duration) -> List<Process>) -> Baseline {
  quiet.learn(record(-1s, -20ms, scene), [])
}

fn watch_of(scene: fn(Duration) -> List<Process>) -> Watch {
  Watch { whole: record(0s, 2s, scene), tail: record(1s, 2s, scene) }
}

fn seen_in(scene: fn(Duration) -> List<Process>) -> List<Sighting> {
  judge(baseline_of(scene), watch_of(scene))
}

fn passing(who: Str, kind: Kind) -> Sighting { sighting(who, kind, false) }
fn lasting(who: Str, kind: Kind) -> Sighting { sighting(who, kind, true) }

test "an exit is lasting, whenever it comes" {
  end = each(0s, 500ms, 2s)
  expect seen_in(at => if at < end { [running(10, "helm")] } else { [] })
    == [lasting("helm", :exits)]
}

fn busy(at: Duration, from: Duration, to: Duration) -> List<Process> {
  [Process { ..running(10, "helm"), cpu: at.clamp(from, to) - from }]
}

test "a spin is lasting only if it goes on into the tail" {
  expect seen_in(at => busy(at, 100ms, 600ms)) == [passing("helm", :spins)]
  expect seen_in(at => busy(at, 100ms, 1500ms)) == [lasting("helm", :spins)]
}

test "a short burst isn't a spin, and nor is being as busy as ever" {
  expect seen_in(at => busy(at, 100ms, 150ms)).is_empty()
  expect seen_in(at => busy(at, 100ms, 160ms)) == [passing("helm", :spins)]
  expect seen_in(at => busy(at, -1s, 2s)).is_empty()
}
