// Chooses the length of each pause from the trials so far.
import ./threshold
import ./trial { Millis, Trial }

pub type Length = Millis where it >= 1
pub type Repeats = Int where it >= 1

pub data Plan { shortest: Length, longest: Length, precision: Length, repeats: Repeats }
  where shortest <= longest

fn times_tried(trials: [Trial], length: Int) -> Int { trials.count(each => each.planned == length) }

// Returns none when the search is over. Pauses first double all the way up to the longest, since
// one reaction doesn't rule out another further on. Then each range is narrowed.
pub fn next_pause(plan: Plan, trials: [Trial]) -> Length? {
  // No pause is longer or shorter than the user allowed.
  claim if result is some(length) { plan.shortest <= length <= plan.longest }

  // There are only so many lengths, so this ends the search however much the trials disagree.
  claim if result is some(length) { trials.count(each => each.planned == length) < plan.repeats }
  claim if result is none { trials.any(each => each.planned == plan.longest) }

  var rung = plan.shortest
  while rung < plan.longest {
    if times_tried(trials, rung) == 0 { return rung }
    rung = min(rung * 2, plan.longest)
  }

  if times_tried(trials, plan.longest) == 0 { return plan.longest }
  for length in doubts(plan, trials) {
    if plan.shortest <= length <= plan.longest and times_tried(trials, length) < plan.repeats {
      return length
    }
  }

  none
}

// Returns the lengths that are worth trying: the middle of each wide range, and then its ends.
fn doubts(plan: Plan, trials: [Trial]) -> List<Int> {
  ranges = threshold.harms(trials).filter_map(harm => threshold.find(trials, harm))
  if ranges.is_empty() { return [plan.longest] }

  var lengths = List<Int>()
  for range in ranges {
    (low, high) = (range.tolerated, range.harmful)
    if high.length - low.length > plan.precision { lengths.push((low.length + high.length) / 2) }
    lengths.push(high.planned)
    lengths.push(low.planned)
  }

  lengths
}
