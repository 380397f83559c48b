// Chooses the length of each pause from the trials so far.
import ./threshold { Threshold }
import ./trial { Millis, Trial }

pub type Length = Millis where it >= 1
pub type Repeats = Int where it >= 1

pub data Plan {
  shortest: Length,
  longest: Length,
  precision: Length,
  repeats: Repeats,
  expected: List<Text> = [],  // The reactions with these labels get no range.
} where shortest <= longest

fn times_tried(trials: [Trial], length: Int) -> Int { trials.count(each => each.planned == length) }

spec fn is_used_up(plan: Plan, trials: [Trial], length: Int) -> Bool {
  not (plan.shortest <= length <= plan.longest)
    or trials.count(each => each.planned == length) >= plan.repeats
}

// Both ends of a range have been repeated. It's narrow enough, or else its middle is out of bounds
// or has been tried in vain, as when pauses run late or another reaction hides this one.
spec fn is_settled(plan: Plan, trials: [Trial], range: Threshold) -> Bool {
  (low, high) = (range.tolerated, range.harmful)
  is_used_up(plan, trials, low.planned)
    and is_used_up(plan, trials, high.planned)
    and (high.length - low.length <= plan.precision
      or is_used_up(plan, trials, (low.length + high.length) / 2))
}

// The first try of one of the pauses that double.
spec fn is_new_rung(plan: Plan, trials: [Trial], length: Int) -> Bool {
  trials.all(each => each.planned != length)
    and (length == plan.shortest
      or length == plan.longest
      or trials.any(each => length == 2 * each.planned))
}

// The length is an end or the middle of the range of a reaction that isn't expected. If there's no
// such range, it's the longest pause.
spec fn looks_for_surprise(plan: Plan, trials: [Trial], length: Int) -> Bool {
  surprises = threshold.surprises(trials, plan.expected)
  (length == plan.longest and every harm in surprises { threshold.find(trials, harm) is none })
    or any harm in surprises {
      threshold.find(trials, harm) is some(range) and is_end_or_middle(range, length)
    }
}

spec fn is_end_or_middle(range: Threshold, length: Int) -> Bool {
  (low, high) = (range.tolerated, range.harmful)
  length == low.planned or length == high.planned or length == (low.length + high.length) / 2
}

// Returns none when the search is over. Pauses first double all the way up to the longest, since
// one reaction doesn't rule out another further on. Then each range is narrowed.
pub fn next_pause(plan: Plan, trials: [Trial]) -> Length? {
  // No pause is longer or shorter than the user allowed.
  claim if result is some(length) { plan.shortest <= length <= plan.longest }

  // There are only so many lengths, so this ends the search however much the trials disagree.
  claim if result is some(length) { trials.count(each => each.planned == length) < plan.repeats }
  claim if result is none { trials.any(each => each.planned == plan.longest) }

  // Pauses grow: they start at the shortest, and none is more than twice one that's been tried.
  claim if result is some(length) {
    length == plan.shortest or trials.any(each => length <= 2 * each.planned)
  }

  // The search isn't over until the doubling has left no gap.
  claim if result is none {
    every length in plan.shortest..=plan.longest {
      any each in trials { length <= each.planned < 2 * length }
    }
  }

  // Nor is it over until every range has been narrowed.
  claim if result is none {
    every harm in threshold.surprises(trials, plan.expected) {
      if threshold.find(trials, harm) is some(range) { is_settled(plan, trials, range) }
    }
  }

  // A member is only said to bring no surprise once its longest pause has been repeated.
  claim if result is none and threshold.surprises(trials, plan.expected).is_empty() {
    is_used_up(plan, trials, plan.longest)
  }

  // No pause is spent on the range of an expected reaction.
  claim if result is some(length) {
    is_new_rung(plan, trials, length) or looks_for_surprise(plan, trials, length)
  }

  var rung = plan.shortest
  while rung < plan.longest {
    // The rungs stay in bounds, and every length up to this one has a pause within twice it.
    invariant plan.shortest <= rung <= plan.longest
    invariant every length in plan.shortest..=rung {
      rung < 2 * length or any each in trials { length <= each.planned < 2 * length }
    }

    if times_tried(trials, rung) == 0 { return rung }
    rung = min(rung * 2, plan.longest)
  }

  if times_tried(trials, plan.longest) == 0 { return plan.longest }
  for length in doubts(plan, trials) {
    if plan.shortest <= length <= plan.longest and times_tried(trials, length) < plan.repeats {
      return length
    }
  }

  none
}

spec fn has_doubts(plan: Plan, lengths: [Int], range: Threshold) -> Bool {
  (low, high) = (range.tolerated, range.harmful)
  lengths.has(low.planned)
    and lengths.has(high.planned)
    and (high.length - low.length <= plan.precision or lengths.has((low.length + high.length) / 2))
}

// Returns the lengths that are worth trying: the middle of each wide range, and then its ends.
fn doubts(plan: Plan, trials: [Trial]) -> List<Int> {
  claim if threshold.surprises(trials, plan.expected).is_empty() { result.has(plan.longest) }
  claim every harm in threshold.surprises(trials, plan.expected) {
    if threshold.find(trials, harm) is some(range) { has_doubts(plan, result, range) }
  }

  claim every length in result { looks_for_surprise(plan, trials, length) }

  ranges =
    threshold.surprises(trials, plan.expected).filter_map(harm => threshold.find(trials, harm))
  if ranges.is_empty() { return [plan.longest] }

  var lengths = List<Int>()
  for done, range in ranges {
    invariant every earlier in ranges[..done] { has_doubts(plan, lengths, earlier) }

    (low, high) = (range.tolerated, range.harmful)
    if high.length - low.length > plan.precision { lengths.push((low.length + high.length) / 2) }
    lengths.push(high.planned)
    lengths.push(low.planned)
  }

  lengths
}
