// Draws a connection or a program that comes at any time in a recovery, and stays for any time.
import sim
import ./bench { Bench }
import ./fake_vehicle { Deed, FakeVehicle, Job }
import ./quiet { Baseline }
import ./rig { Rig, Setup }
import ./round { Check }
import ./scenes { lasting }
import ./trial { Kind }

// The last is a second imu, whose program nav routinely runs with other arguments.
table Arrival | deed: Deed          | kind: Kind {
  connection  | :connects("backup") | :keeps_extra
  program     | :runs("ballast")    | :starts("ballast")
  replacement | :runs("imu")        | :replaces("imu")
}

// Samples are 20 ms apart, and a recovery has 30 after its first.
type Lead = Int where 0 <= it <= 30
type Stay = Int where 0 <= it <= 20

data Scene {
  arrival: Arrival,
  lead: Lead,   // It comes this many samples before the recovery's last.
  stay: Stay?,  // It's there for this many samples after that one, or else for good.
  is_routine: Bool,
  has_check: Bool,
}

fn Scene.jobs(self) -> List<Job> {
  usual = Job { who: :nav, deed: :runs("imu --check"), cue: :launch(1), after: 600ms, length: 60ms }
  length = @stay.map(stay => 20ms * (@lead + stay) + 1ms) else 1h
  var jobs: List<Job> = [
    usual,
    Job { who: :nav, deed: @arrival.deed, cue: :trial(1), after: 640ms - 20ms * @lead, length },
  ]

  if @is_routine { jobs.push(Job { ..usual, deed: @arrival.deed }) }

  jobs
}

fn Scene.started(self) -> Rig {
  sim.set_max_delay(0ms)
  var shown: Baseline? = none, checks = List<Check>()
  if @has_check { checks.push(Check { name: "fine", command: "true" }) }
  Rig.start(Setup { settle: 400ms, learn: 1s, recovery: 600ms, ignored: [], checks }, edit shown)
}

test "what's there when a recovery ends, and lives 200 ms, is lasting in that trial and no other" (
  scene: Scene,
) with Bench = FakeVehicle(scene.jobs()) {
  var system = scene.started()
  first = system.try_pause("imu", 40)
  second = system.try_pause("logger", 40)

  is_damage = not scene.is_routine and (scene.stay is not some(stay) or scene.lead + stay >= 10)
  expect first.sightings == if is_damage { [lasting("nav", scene.arrival.kind)] } else { [] }
  expect second.sightings == [] and second.launch == if is_damage { 2 } else { 1 }
}

test "a trial only goes on past its recovery while that's in doubt" (scene: Scene)
    with Bench = FakeVehicle(scene.jobs()) {
  var system = scene.started()
  started = Clock.monotonic()
  _ = system.try_pause("imu", 40)

  // It's watched until a sample finds it old enough, or gone.
  samples = if scene.is_routine {
    0
  } else {
    min(max(10 - scene.lead, 0), (scene.stay else 10) + 1)
  }

  rest = if scene.has_check { 200ms } else { 0s }
  expect Clock.monotonic() - started == 640ms + 20ms * samples + rest
}
