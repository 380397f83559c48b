// Turns the trials of one member into the range in which a harm begins.
import ./trial { Harm, Trial }

pub data Threshold {
  tolerated: Trial,
  harmful: Trial,
  contradictions: List<Trial>,  // These were at least as long as the harmful one, and did no harm.
}

// `trials` includes the one with no pause, so there's a range even if every pause did harm.
pub fn find(trials: [Trial], harm: Harm) -> Threshold? {
  // Both ends were really tried, and the tolerated one is the shorter.
  claim if result is some(found) {
    trials.has(found.tolerated)
      and found.tolerated.verdict(harm) is :tolerated
      and trials.has(found.harmful)
      and found.harmful.verdict(harm) is :harmful
      and found.tolerated.length < found.harmful.length
  }

  // Nobody is told that a pause is safe if it, or a shorter one, was seen to do this harm.
  claim if result is some(found) {
    every each in trials {
      if each.verdict(harm) is :harmful { each.length >= found.harmful.length }
    }
  }

  // A tolerated pause is either at or below the range, or is shown as a contradiction.
  claim if result is some(found) {
    every each in trials {
      if each.verdict(harm) is :tolerated {
        each.length <= found.tolerated.length or found.contradictions.has(each)
      }
    }
  }

  claim if result is some(found) {
    every each in found.contradictions {
      trials.has(each) and each.verdict(harm) is :tolerated and each.length >= found.harmful.length
    }
  }

  // No harm goes unreported, if it didn't also happen with no pause.
  claim if trials.any(each => each.verdict(harm) is :harmful)
      and trials.any(each => each.length == 0 and each.verdict(harm) is :tolerated)
      and trials.all(each => each.length > 0 or each.verdict(harm) is not :harmful) {
    result is not none
  }

  harmed = trials.filter(each => each.verdict(harm) is :harmful)
  unharmed = trials.filter(each => each.verdict(harm) is :tolerated)
  harmful = try harmed.min_by(each => each.length)
  shorter = unharmed.filter(each => each.length < harmful.length)
  Threshold {
    tolerated: try shorter.max_by(each => each.length),
    harmful,
    contradictions: unharmed.filter(each => each.length >= harmful.length),
  }
}

// Returns each harm that was seen. A reaction that was lasting from its very threshold is listed
// only as lasting, since the other range would be the same.
pub fn harms(trials: [Trial]) -> List<Harm> {
  var found = List<Harm>()
  for each in trials.sorted_by(each => each.length) {
    for sighting in each.sightings {
      lasting = Harm { reaction: sighting.reaction, must_last: true }
      if not found.has(lasting) {
        found.push_unique(Harm { ..lasting, must_last: sighting.is_lasting })
      }
    }
  }

  found
}
