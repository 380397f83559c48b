// Keeps an undamaged copy of the system ready for each trial.
import ./bench { Bench, Halt }
import ./pause
import ./process { ProcessId }
import ./quiet { Baseline }
import ./reactions
import ./round { Check, Round }
import ./search { Length }
import ./trial { Reaction, Sighting, Trial }

// A relaunch that's slower than the first is given this many quiet times to come up in.
const learning_attempts = 3

pub data Setup {
  settle: Duration,
  learn: Duration,
  recovery: Duration,
  ignored: List<Text>,
  checks: List<Check> = [],
  check_timeout: Duration = forever,
}

pub type Rig {
  pub readonly setup: Setup,

  // A relaunch is checked against the first launch alone. The routine of others would let off
  // members that lack a connection.
  first: Baseline,

  pub readonly learned: Baseline,  // This is the first launch, with the routine of every launch.
  live: Baseline?,  // This is none once the running system can't be used for another trial.
  launches: Size = 1,
  trials: Size = 0,
}
  // The launch that's running knows all that has been learned, and none of that is ever forgotten.
  claim if @live is some(running) { running.knows(@learned) }
  claim every method { @learned.follows(old @learned) }
  claim every method { identical(@first, old @first) and @setup == old @setup }

pub spec fn Rig.is_given_up(self) -> Bool { @live is none }

fn launch_and_settle(setup: Setup) {
  bench.launch()
  pause.sleep(setup.settle)
}

fn learn(setup: Setup, bystanders: [ProcessId] = []) -> Baseline {
  // These came during a shutdown, a launch or a quiet time that was thrown away.
  _ = Bench.take_alarms()
  quiet.learn(pause.observe(setup.learn, stretch: setup.recovery / 2), setup.ignored, bystanders)
}

fn run_round(setup: Setup) -> Round {
  claim if succeeds and result.failures.is_empty() { round.have_passed(setup.checks) }

  round.run(setup.checks, setup.check_timeout)
}

fn sounded(alarms: [Text]) -> List<Text> { alarms.map(text => "alarm \"{text}\" sounded") }

// `shown` gets the quiet behavior as soon as it's known, even if the system is then refused.
pub fn Rig.start(setup: Setup, edit shown: Baseline?) -> Rig {
  claim if succeeds {
    last learn returned found
      and identical(result.first, found)
      and identical(result.learned, found)
      and result.live is some(running)
      and last run_round returned checked
      and identical(running, checked.carry_over(found))
  }

  // It's only used if every check has passed, and no alarm has sounded.
  claim if succeeds {
    result.setup == setup and round.is_launch_checked(setup.checks)
  }

  claim if succeeds {
    last run_round returned checked and checked.alarms.is_empty()
  }

  launch_and_settle(setup)
  first = learn(setup)
  if first.members.is_empty() {
    reasons = sounded(Bench.take_alarms()) + ["no process of the system stayed running"]
    fail Halt.trouble("{reasons.join(", ")}. --log keeps what it prints")
  }

  shown = first
  checked = run_round(setup)
  complaints = checked.complaints(first) + sounded(checked.alarms)
  if not complaints.is_empty() {
    fail Halt.trouble("before any pause, {complaints.join(", ")}")
  }

  Rig { setup, first, learned: first, live: checked.carry_over(first) }
}

// Runs the trial with no pause, which is as long as the longest one with a pause.
pub fn Rig.rehearse(edit self, longest: Length) -> Trial {
  claim if @live is not none { round.is_launch_checked(@setup.checks) }
  claim if succeeds {
    last run_round returned checked
      and every each in checked.sightings() { result.sightings.has(each) }
  }

  baseline = @take_live()
  watch = pause.rehearse(Duration.from_ms(longest), @setup.recovery, baseline)
  checked = run_round(@setup)
  sightings = reactions.judge(baseline, watch) + checked.sightings()
  unblamed = checked.damage(baseline)
  if sightings.is_empty() and unblamed.is_empty() { @live = checked.carry_over(baseline) }
  Trial { number: 0, launch: @launches, planned: 0, length: 0, sightings, unblamed }
}

pub fn Rig.try_pause(edit self, name: Str, planned: Length) -> Trial {
  // The process that's paused is the member of that name in the launch that's running.
  claim before Bench.freeze(id) {
    last Rig.take_live returned running
      and running.members.any(member => member.name == name and member.id == id)
  }

  // The trial is judged by all that has been learned.
  claim if succeeds {
    last reactions.judge(baseline, _) returned found
      and baseline.knows(@learned)
      and last run_round returned checked
      and (every each in found + checked.sightings() { result.sightings.has(each) })
      and every each in result.sightings {
        found.has(each) or checked.sightings().has(each) or each.reaction.kind is :is_resumed
      }
  }

  // Nothing is added to that, for this trial or the next. Only a relaunch teaches anything.
  claim before reactions.judge(baseline, _) {
    last Rig.take_live returned running and identical(baseline, running)
  }

  claim if @live is some(next) {
    last Rig.take_live returned running and running.follows(next)
  }

  claim Rig.relaunch called or identical(@learned, old @learned)

  // The trial has the length that was measured, whatever was planned.
  claim if succeeds {
    last pause.run returned paused and result.length == paused.length.ms()
  }

  // And it says so if the member didn't stay still for that long.
  claim if succeeds {
    last pause.run returned paused and (not paused.was_resumed or result.was_cut_short())
  }

  claim if succeeds { result.planned == planned }
  claim before pause.run(_, length, _, _) { length == Duration.from_ms(planned) }

  // A system that shows lasting harm, or is damaged in a round, or whose trial broke off, is given
  // up.
  claim if fails { @live is none }
  claim if succeeds {
    (@live is none)
      == (result.sightings.any(sighting => sighting.is_lasting) or not result.unblamed.is_empty())
  }

  // Nobody is paused in a system that was given up, until it has been launched again.
  claim before Bench.freeze(_) { old @live is not none or Bench.launch returned :done }
  claim if succeeds { old @live is not none or Bench.launch returned :done }
  claim before Bench.launch() { Bench.shut_down returned :done }

  // Nor until every check has passed in that launch, since the last pause.
  claim before Bench.freeze(_) {
    round.is_checked(old @setup.checks)
      and (old @live is not none or round.have_passed(old @setup.checks))
  }

  claim if @live is not none {
    round.is_checked(@setup.checks) and round.have_passed(@setup.checks)
  }

  // No check runs while the member is frozen.
  claim before Bench.run_check(_, _) { pause.are_all_thawed() }

  baseline = @take_live()
  member = baseline.member(name) else panic("every launch has the same names")
  paused = pause.run(member.id, Duration.from_ms(planned), @setup.recovery, baseline)
  checked = run_round(@setup)

  var sightings = reactions.judge(baseline, paused.watch)
  if paused.was_resumed {
    sightings.push(Sighting {
      reaction: Reaction { who: name, kind: :is_resumed },
      is_lasting: false,
    })
  }

  sightings += checked.sightings()
  @trials += 1
  var done = Trial {
    number: @trials,
    launch: @launches,
    planned,
    length: paused.length.ms(),
    sightings,
  }

  if done.did_lasting_harm() { return done }
  prove checked.failures.is_empty()
  spec judged_by = baseline
  recovered = reactions.carry_over(baseline, paused.watch)
  done.unblamed = checked.damage(recovered)
  if done.unblamed.is_empty() {
    next = checked.carry_over(recovered)
    proof quiet.still_knows(next, judged_by, @learned)
    @live = next
  }

  done
}

fn Rig.take_live(edit self) -> Baseline {
  claim @live is none
  claim if succeeds { result.knows(@learned) }
  claim if succeeds {
    (old @live is some(running) and identical(result, running))
      or (last Rig.relaunch returned relaunched and identical(result, relaunched))
  }

  claim if succeeds {
    round.is_launch_checked(@setup.checks)
      and (old @live is not none or round.have_passed(@setup.checks))
  }

  @live.take() else @relaunch()
}

fn Rig.relaunch(edit self) -> Baseline {
  proved require @live is none
  claim @live is none
  claim if succeeds { result.knows(@learned) }

  // The last quiet time passed the check, with no help from any launch but the first. It's what the
  // trials will run on, and it's all that's learned.
  claim if succeeds {
    last learn returned found
      and found.renamed_like(@first) is some(named)
      and named.less_connected_than(@first) is none
      and last run_round returned checked
      and identical(result, checked.carry_over(named.with_routine_of(@learned)))
      and @learned.knows(named)
      and identical(@learned, (old @learned).with_routine_of(named))
  }

  // Every check has passed after it, and no alarm has sounded.
  claim if succeeds {
    round.is_launch_checked(@setup.checks) and round.have_passed(@setup.checks)
  }

  claim if succeeds {
    last run_round returned checked and checked.alarms.is_empty()
  }

  // A quiet time that's thrown away teaches nothing, and one that passes isn't thrown away.
  claim if fails { identical(@learned, old @learned) }
  claim after learn(_) returned found {
    succeeds
      or found.renamed_like(@first) is not some(named)
      or named.less_connected_than(@first) is not none
      or run_round failed _
      or (any run_round(_) returned checked { not checked.alarms.is_empty() })
      or any Round.complaints(_, _) returned complaints { not complaints.is_empty() }
  }

  bench.shut_down()
  @launches += 1
  launch_and_settle(@setup)

  var complaint = "", bystanders = List<ProcessId>()
  for _ in 0..learning_attempts {
    found = learn(@setup, bystanders)
    baseline = found.renamed_like(@first) else {
      complaint = "it has {roll_call(found)} in place of {roll_call(@first)}"
      continue
    }

    if baseline.less_connected_than(@first) is some(name) {
      complaint = "{name} has fewer sockets than it had"
      continue
    }

    checked = run_round(@setup)
    complaints = checked.complaints(baseline)
    if not complaints.is_empty() {
      complaint = complaints.join(", ")
      bystanders += checked.bystanders(baseline)
      continue
    }

    if not checked.alarms.is_empty() {
      fail Halt.trouble("in a relaunch's quiet time, {sounded(checked.alarms).join(", ")}")
    }

    @learned = @learned.with_routine_of(baseline)
    spec taught = baseline.with_routine_of(@learned)
    running = checked.carry_over(baseline.with_routine_of(@learned))
    proof quiet.still_knows(running, taught, @learned)
    return running
  }

  fail Halt.trouble("the system didn't come back the same when it was relaunched: {complaint}")
}

pub fn roll_call(baseline: Baseline) -> Text {
  if baseline.members.is_empty() { return "no members" }
  baseline.members.map(member => member.name).join(", ")
}
