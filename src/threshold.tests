import ./scenes { lasting, passing, series }
import ./trial { Kind, Reaction }

const spin = Harm { reaction: Reaction { who: "helm", kind: :spins }, must_last: false }
const lasting_spin = Harm { ..spin, must_last: true }

// Returns the lengths of the two ends and of the contradictions.
fn range(trials: [Trial], harm: Harm) -> (Int, Int, List<Int>)? {
  found = try find(trials, harm)
  (found.tolerated.length, found.harmful.length, found.contradictions.map(each => Int(each.length)))
}

test "trials may come in any order" {
  spins = passing("helm", :spins)
  expect range(series([(80, [spins]), (20, []), (60, [spins]), (40, [])]), spin) == (40, 60, [])
}

test "if every pause does harm, the range starts at no pause" {
  expect range(series([(10, [passing("helm", :spins)])]), spin) == (0, 10, [])
}

test "there's no threshold without harm" {
  expect range(series([(10, []), (20, [passing("sonar", :spins)])]), spin) is none
}

test "a tie and a longer tolerated pause are both contradictions" {
  trials = series([(20, []), (40, []), (40, [passing("helm", :spins)]), (80, [])])
  expect range(trials, spin) == (20, 40, [40, 80])
}

test "a trial in which the member died, or the pause was cut short, shows nothing else" {
  hiding =
    each(lasting("helm", :exits), lasting("helm", :restarts("helm")), passing("sonar", :is_resumed))
  trials = series([(20, []), (30, [hiding]), (40, [passing("helm", :spins)]), (80, [hiding])])
  expect range(trials, spin) == (20, 40, [])
}

test "a reaction that took another's place counts neither for nor against it" {
  (seen, unseen) = each(
    (Kind.drops, Kind.reopens),
    (Kind.drops, Kind.accepts),
    (Kind.replaces("sonar"), Kind.runs_briefly),
    (Kind.starts("alarm"), Kind.runs_briefly),
  )
  hiding = lasting("helm", seen)
  trials = series([(20, []), (30, [hiding]), (40, [passing("helm", unseen)]), (80, [hiding])])
  harm = Harm { reaction: Reaction { who: "helm", kind: unseen }, must_last: false }
  expect range(trials, harm) == (20, 40, [])
}

test "a reaction that only lasts after longer pauses has two thresholds" {
  trials = series([(80, [lasting("helm", :spins)]), (20, []), (40, [passing("helm", :spins)])])
  expect harms(trials) == [spin, lasting_spin]
  expect range(trials, spin) == (20, 40, [])
  expect range(trials, lasting_spin) == (40, 80, [])
}

test "a reaction that lasts from the start has one" {
  trials = series([(40, [lasting("helm", :spins)]), (80, [passing("helm", :spins)])])
  expect harms(trials) == [lasting_spin]
  expect range(trials, lasting_spin) == (0, 40, [80])
}

test "a member's exit hides no check or alarm, even if the member has its name" {
  harm = each(lasting("check depth", :check_fails), lasting("output", :says("FAILSAFE")))
  trials = series([(100, [lasting(harm.reaction.who, :exits)]), (200, [harm])])
  expect find(trials, Harm { reaction: harm.reaction, must_last: true })?.tolerated.length == 100
}
