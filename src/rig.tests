import sim
import ./fake_bench { FakeBench, Habits }
import ./scenes { lasting, passing }

fn started() -> Rig {
  var shown: Baseline? = none
  Rig.start(Setup { settle: 1s, learn: 1s, recovery: 1s, ignored: [] }, edit shown)
}

const touchy = Habits { reconnects_after: 100ms, exits_after: 300ms }

table Pause | length: Length {
  harmless  | 50
  passing   | 200
  lasting   | 400
}

type Pauses = List<Pause> where it.size <= 6

test "the system is relaunched after lasting harm, and only then" (pauses: Pauses)
    with Bench = FakeBench(touchy) {
  var rig = started(), launch = 1
  for each in pauses {
    done = rig.try_pause("sonar", each.length)
    expect done.launch == launch and Bench.launches == launch
    expected: List<Sighting> = match each {
      :harmless => []
      :passing => [passing("helm", :reopens)]
      :lasting => [lasting("helm", :exits)]
    }

    expect done.sightings == expected
    if each is :lasting { launch += 1 }
  }

  expect Bench.misuses.is_empty()
}

test "a relaunch that lacks a member isn't used"
    with Bench = FakeBench(Habits { ..touchy, good_launches: 1 }) {
  var rig = started()
  _ = rig.try_pause("sonar", 400)
  expect rig.try_pause("sonar", 10) fails Halt.trouble(
    "the system didn't come back the same when it was relaunched: it has sonar in place of sonar, helm"
  )
  expect Bench.stopped_for.size == 1
}

test "nor is one that lacks a connection"
    with Bench = FakeBench(Habits { ..touchy, connected_launches: 1 }) {
  var rig = started()
  _ = rig.try_pause("sonar", 400)
  expect rig.try_pause("sonar", 10) fails Halt.trouble(
    "the system didn't come back the same when it was relaunched: helm has fewer sockets than it had"
  )
}

test "the rehearsal catches what happens by itself"
    with Bench = FakeBench(Habits { lifetime: 4s }) {
  var rig = started()
  expect rig.rehearse(2000).sightings == [lasting("helm", :exits)]
  expect Bench.stopped_for.is_empty()
  expect rig.try_pause("sonar", 10).launch == 2
}

test "a pause that someone else ends is a reaction"
    with Bench = FakeBench(Habits { resumed_after: 50ms }) {
  var rig = started()
  expect rig.try_pause("sonar", 100).sightings == [passing("sonar", :is_resumed)]
}

test "a trial has the length that was measured, from a slow stop to a late end"
    with Bench = FakeBench(Habits { stop_delay: 700ms, check_time: 40ms }) {
  sim.set_max_delay(0ms)
  var rig = started()
  done = rig.try_pause("sonar", 100)
  expect (done.planned, done.length) == (100, 140)

  // The stop may come just after one check has looked, and so be confirmed two checks later.
  expect 140ms <= Bench.stopped_for[0] <= 221ms
}

test "a member that's killed in its pause has exited, and wasn't resumed"
    with Bench = FakeBench(Habits { lifetime: 2300ms }) {
  sim.set_max_delay(0ms)
  var rig = started()
  expect rig.try_pause("helm", 500).sightings == [lasting("helm", :exits)]
}

type Time = Int where 1 <= it <= 600

// The helm's pause begins at 2 s. If it exits, that's at least two samples after it's resumed.
test "a member that ran at all in its pause was resumed, whatever became of it then" (
  length: Time,
  resumed_after: Time,
  resumed_for: Time?,
  lives_on_for: Time?,
) {
  sim.set_max_delay(0ms)
  habits = Habits {
    resumed_after: 1ms * resumed_after,
    resumed_for: resumed_for.map(time => 1ms * time) else forever,
    lifetime: lives_on_for.map(time => 2040ms + 1ms * (resumed_after + time)) else forever,
  }

  with Bench = FakeBench(habits) {
    var rig = started()
    done = rig.try_pause("helm", length)
    expect done.sightings.has(passing("helm", :is_resumed)) == (resumed_after <= length)
  }
}
