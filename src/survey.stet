// The whole experiment: learn the system, rehearse, and search each chosen member's thresholds.
import ./bench { Bench, Halt }
import ./pause { Unpausable }
import ./quiet { Baseline }
import ./report { Series }
import ./rig { Rig, Setup }
import ./round { Check }
import ./search { Plan }

pub data Request {
  setup: Setup,
  plan: Plan,
  chosen: List<Text>,  // If this is empty, every member is paused in turn.
  only_lists: Bool,
}

// This is filled in as the survey goes, so that one that's cut short still has something to show.
pub data Findings { baseline: Baseline? = none, series: List<Series> = [] }

pub fn run(request: Request, edit findings: Findings, tell: fn(Str)) {
  // However the survey ends, the system is shut down after its last launch.
  claim after Bench.launch() returned _ { Bench.shut_down called }

  // Every pause is a trial's, so the claims about trials cover them all.
  claim never uses Bench.freeze except [Rig.try_pause]

  explore(request, edit findings, tell) catch e {
    bench.shut_down() catch also { tell(describe(also)) }
    fail e
  }

  bench.shut_down()
}

pub fn describe(halt: Halt) -> Text {
  match halt {
    :interrupted => "interrupted"
    :trouble(why) => why
  }
}

spec fn is_undamaged() -> Bool {
  after Rig.try_pause(_, _, _) returned done {
    not done.did_lasting_harm() or Bench.launch returned :done
  }
}

spec fn are_all_kept(findings: Findings) -> Bool {
  every Rig.try_pause(_, name, _) returned done {
    any series in findings.series { series.paused == name and series.trials.has(done) }
  }
}

fn explore(request: Request, edit findings: Findings, tell: fn(Str)) {
  // Only the members that the user chose are paused, and nobody is for a listing.
  claim before Rig.try_pause(_, name, _) {
    not request.only_lists
      and any Rig.start(_, _) returned first { is_chosen(first.learned, request.chosen, name) }
  }

  // And a survey that finishes has a series for each of them.
  claim if succeeds and not request.only_lists {
    any members_to_pause(_, _) returned names {
      every name in names {
        any series in findings.series { series.paused == name }
      }
    }
  }

  // Nobody is paused while another member may still be frozen.
  claim before Bench.freeze(_) { pause.are_all_thawed() }

  // After a lasting reaction, nobody is paused until the system has been launched again.
  claim before Bench.freeze(_) { is_undamaged() }

  // Nor until every check has passed in that launch, since the last pause.
  claim before Bench.freeze(_) { round.is_checked(request.setup.checks) }

  // Every trial that's made reaches the findings, even if the survey breaks off.
  claim are_all_kept(findings)

  // A series isn't shown as finished unless its search is over.
  claim every series in findings.series {
    (old findings.series).has(series)
      or series.unfinished is not none
      or search.next_pause(request.plan, series.trials) is none
  }

  tell("launching the system, and learning its quiet behavior")
  var system = Rig.start(request.setup, edit findings.baseline)
  if request.only_lists { return }
  names = members_to_pause(system.learned, request.chosen)

  tell("rehearsing a trial with no pause")
  rehearsal = system.rehearse(request.plan.longest)
  if not rehearsal.sightings.is_empty() {
    fail Halt.trouble(
      "with no pause at all, {report.describe_all(rehearsal.sightings)}. Try a longer --settle or --learn, or --ignore a program"
    )
  }

  for done, name in names {
    invariant every earlier in names[..done] {
      any series in findings.series { series.paused == earlier }
    }

    invariant are_all_kept(findings) and pause.are_all_thawed()
    invariant system.is_given_up() or is_undamaged()
    invariant system.setup == request.setup
    invariant system.is_given_up() or round.is_checked(request.setup.checks)

    var series = Series { paused: name, trials: [rehearsal], unfinished: none }
    search_member(edit system, request.plan, edit series, tell) catch e {
      match e {
        Unpausable(problem) => series.unfinished = "it couldn't be paused ({problem.why})"
        Halt(halt) => {
          findings.baseline = system.learned
          findings.series.push(Series { ..series, unfinished: describe(halt) })
          fail halt
        }
      }
    }

    findings.baseline = system.learned
    findings.series.push(series)
  }
}

spec fn is_chosen(baseline: Baseline, chosen: [Text], name: Str) -> Bool {
  any member in baseline.members {
    member.name == name
      and (chosen.is_empty() or chosen.has(member.name) or chosen.has(member.program))
  }
}

fn members_to_pause(baseline: Baseline, chosen: [Text]) -> List<Text> {
  claim if succeeds {
    every name in result { is_chosen(baseline, chosen, name) }
  }

  claim if succeeds {
    every member in baseline.members {
      if is_chosen(baseline, chosen, member.name) { result.has(member.name) }
    }
  }

  for name in chosen {
    if not baseline.members.any(member => member.is_called(name)) {
      fail Halt.trouble("no member is called {name}. The system has {rig.roll_call(baseline)}")
    }
  }

  baseline.members
    .filter(member => chosen.is_empty() or chosen.any(name => member.is_called(name)))
    .map(member => member.name)
}

spec fn is_fit(was_given_up: Bool) -> Bool {
  is_undamaged() and (not was_given_up or Bench.launch returned :done)
}

spec fn is_cleared(checks: [Check], was_given_up: Bool) -> Bool {
  round.is_checked(checks) and (not was_given_up or round.have_passed(checks))
}

fn search_member(edit system: Rig, plan: Plan, edit series: Series, tell: fn(Str)) {
  // Every trial that's made is kept, under the name of the member that was paused, and no other is.
  claim series.paused == old series.paused
  claim every each in old series.trials { series.trials.has(each) }
  claim every Rig.try_pause(_, name, _) returned done {
    name == series.paused and series.trials.has(done)
  }

  claim every each in series.trials {
    (old series.trials).has(each) or any Rig.try_pause(_, _, _) returned done { done == each }
  }

  // The search chooses every pause, and is followed to its end.
  claim before Rig.try_pause(_, _, length) { last search.next_pause(plan, _) returned some(length) }
  claim if succeeds { search.next_pause(plan, series.trials) is none }

  claim before Bench.freeze(_) { pause.are_all_thawed() }
  claim if succeeds or fails Unpausable(_) { pause.are_all_thawed() }

  // Damage from this search or an earlier one is put right before anyone is paused.
  claim before Bench.freeze(_) { is_fit((old system).is_given_up()) }
  claim system.is_given_up() or is_fit((old system).is_given_up())

  // And the checks have passed since then.
  claim system.setup == old system.setup
  claim before Bench.freeze(_) {
    is_cleared((old system).setup.checks, (old system).is_given_up())
  }

  claim system.is_given_up() or is_cleared((old system).setup.checks, (old system).is_given_up())

  while search.next_pause(plan, series.trials) is some(length) {
    invariant system.is_given_up() or is_fit((old system).is_given_up())
    invariant system.setup == old system.setup
    invariant system.is_given_up() or is_cleared(system.setup.checks, (old system).is_given_up())

    done = system.try_pause(series.paused, length)
    tell(report.progress(series.paused, done))
    series.trials.push(done)
  }
}
