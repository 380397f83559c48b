// Turns the trials of one member into the range in which a harm begins.
import ./trial { Harm, Sighting, Trial }

pub data Threshold {
  tolerated: Trial,
  harmful: Trial,
  contradictions: List<Trial>,  // These were at least as long as the harmful one, and did no harm.
}

// `trials` includes the one with no pause, so there's a range even if every pause did harm.
pub fn find(trials: [Trial], harm: Harm) -> Threshold? {
  // Both ends were really tried, and the tolerated one is the shorter.
  claim if result is some(found) {
    trials.has(found.tolerated)
      and found.tolerated.verdict(harm) is :tolerated
      and trials.has(found.harmful)
      and found.harmful.verdict(harm) is :harmful
      and found.tolerated.length < found.harmful.length
  }

  // Nobody is told that a pause is safe if it, or a shorter one, was seen to do this harm.
  claim if result is some(found) {
    every each in trials {
      if each.verdict(harm) is :harmful { each.length >= found.harmful.length }
    }
  }

  // A tolerated pause is either at or below the range, or is shown as a contradiction.
  claim if result is some(found) {
    every each in trials {
      if each.verdict(harm) is :tolerated {
        each.length <= found.tolerated.length or found.contradictions.has(each)
      }
    }
  }

  claim if result is some(found) {
    every each in found.contradictions {
      trials.has(each) and each.verdict(harm) is :tolerated and each.length >= found.harmful.length
    }
  }

  // No harm goes unreported, if it didn't also happen with no pause.
  claim if trials.any(each => each.verdict(harm) is :harmful)
      and trials.any(each => each.length == 0 and each.verdict(harm) is :tolerated)
      and trials.all(each => each.length > 0 or each.verdict(harm) is not :harmful) {
    result is not none
  }

  harmed = trials.filter(each => each.verdict(harm) is :harmful)
  unharmed = trials.filter(each => each.verdict(harm) is :tolerated)
  harmful = try harmed.min_by(each => each.length)
  shorter = unharmed.filter(each => each.length < harmful.length)
  Threshold {
    tolerated: try shorter.max_by(each => each.length),
    harmful,
    contradictions: unharmed.filter(each => each.length >= harmful.length),
  }
}

// No pause up to this length was cut short, or had a lasting reaction.
pub spec fn is_safe(trials: [Trial], length: Int) -> Bool {
  every each in trials {
    each.length > length or every seen in each.sightings {
      not seen.is_lasting and seen.reaction.kind is not :is_resumed
    }
  }
}

// Returns what a member with no range is said to have tolerated.
pub fn longest_safe(trials: [Trial]) -> Trial? {
  claim if result is some(found) { trials.has(found) and is_safe(trials, found.length) }
  claim every each in trials {
    if is_safe(trials, each.length) { result is some(found) and each.length <= found.length }
  }

  spoiled = trials.filter(each => each.was_cut_short() or each.did_lasting_harm())
  safe = trials.filter(each => spoiled.all(other => each.length < other.length))
  copy safe.max_by(each => each.length)
}

// The harms cover a sighting if they have its reaction, as lasting if it lasted, and one of them
// was done by a pause that was no longer.
spec fn covers(found: [Harm], trials: [Trial], length: Int, sighting: Sighting) -> Bool {
  (not sighting.is_lasting or found.has(Harm { reaction: sighting.reaction, must_last: true }))
    and any harm in found {
      harm.reaction == sighting.reaction and is_done_by(trials, harm, length)
    }
}

spec fn is_done_by(trials: [Trial], harm: Harm, length: Int) -> Bool {
  any each in trials {
    each.length <= length
      and each.sightings.has(Sighting { reaction: harm.reaction, is_lasting: harm.must_last })
  }
}

// Returns each harm that was seen. A reaction that was lasting from its very threshold is listed
// only as lasting, since the other range would be the same.
pub fn harms(trials: [Trial]) -> List<Harm> {
  // No reaction is left out, or made to look as if it began later than it did.
  claim every each in trials {
    every sighting in each.sightings { covers(result, trials, each.length, sighting) }
  }

  // Nothing is made up.
  claim every harm in result {
    any each in trials { each.verdict(harm) is :harmful }
  }

  var found = List<Harm>()
  by_length = trials.sorted_by(each => each.length)
  for done, each in by_length {
    invariant every harm in found {
      done > 0 and is_done_by(trials, harm, by_length[done - 1].length)
    }

    invariant every earlier in by_length[..done] {
      every sighting in earlier.sightings { covers(found, trials, earlier.length, sighting) }
    }

    add_harms(edit found, each)
  }

  found
}

// Returns the harms that need a range, which are those that the user didn't expect.
pub fn surprises(trials: [Trial], expected: [Text]) -> List<Harm> {
  // Only what's expected is left out, so with nothing expected, these are all the harms.
  claim if expected.is_empty() { result == harms(trials) }
  claim every each in trials {
    every sighting in each.sightings {
      expected.has(sighting.reaction.label()) or covers(result, trials, each.length, sighting)
    }
  }

  claim every harm in result {
    harms(trials).has(harm) and not expected.has(harm.reaction.label())
  }

  harms(trials).filter(harm => not expected.has(harm.reaction.label()))
}

fn add_harms(edit found: List<Harm>, latest: Trial) {
  claim every harm in old found { found.has(harm) }
  claim every harm in found {
    (old found).has(harm)
      or latest.sightings.has(Sighting { reaction: harm.reaction, is_lasting: harm.must_last })
  }

  claim every sighting in latest.sightings {
    found.has(Harm { reaction: sighting.reaction, must_last: true })
      or found.has(Harm { reaction: sighting.reaction, must_last: sighting.is_lasting })
  }

  for sighting in latest.sightings {
    lasting = Harm { reaction: sighting.reaction, must_last: true }
    if not found.has(lasting) {
      found.push_unique(Harm { ..lasting, must_last: sighting.is_lasting })
    }
  }
}
