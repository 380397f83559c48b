// Learns how many connections a member keeps up when it's quiet, even if it swaps one socket for
// another to do so.
import ./process { Link }
import ./recording { Life, Recording, Span }

// A member that does without a connection for this long isn't just swapping it.
const longest_swap = 100ms

// This is about a member's sockets of one pattern, in its quiet times.
pub data Upkeep {
  count: Size,       // It never had fewer than this many for as long as `longest_swap`.
  is_swapped: Bool,  // It kept that up by replacing one.
}

pub fn learn(quiet: Recording, life: Life) -> Map<Link, Upkeep> {
  Map.of_pairs(spans_by_pattern(life)
    .filter_map((pattern, spans) => { (pattern, try upkeep_of(spans, quiet.times)) }))
}

fn spans_by_pattern(life: Life) -> Map<Link, List<Span>> {
  var found = Map<Link, List<Span>>()
  for _, socket in life.sockets {
    found.get_or_insert(socket.link.pattern(), []).push(socket.seen)
  }

  found
}

// This is none if the member can do without these sockets.
fn upkeep_of(spans: [Span], times: [Duration]) -> Upkeep? {
  counts = times.map(at => spans.count(span => span.has(at)))
  var count = try counts.max()
  for first, at in times {
    end = times[first..].find_where(later => later - at >= longest_swap) else break
    count = min(count, try counts[first..first + end].max())
  }

  if count == 0 { return none }

  // A job that a quiet time's start or end cuts into has opened or closed a socket, but not both.
  from = times[try counts.find_where(each => each >= count)]
  to = times[try counts.find_last_where(each => each >= count)]
  Upkeep { count, is_swapped: spans.count(span => span.has(from) and span.has(to)) < count }
}

// Returns what two launches show together. Each has to have the same addresses as the other.
pub fn common(one: Map<Link, Upkeep>, other: Map<Link, Upkeep>) -> Map<Link, Upkeep> {
  // No more is asked of a member than either launch showed.
  claim every pattern, upkeep in result {
    one.get(pattern) is some(own)
      and other.get(pattern) is some(theirs)
      and upkeep.count <= min(own.count, theirs.count)
  }

  var found = Map<Link, Upkeep>()
  for pattern, own in one {
    theirs = other.get(pattern) else continue
    found[pattern] = Upkeep {
      count: min(own.count, theirs.count),
      is_swapped: own.is_swapped or theirs.is_swapped,
    }
  }

  found
}
