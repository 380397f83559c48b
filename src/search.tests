import ./scenes { lasting, passing, series }
import ./trial { Harm, Reaction, Sighting }

const plan = Plan { shortest: 10, longest: 1000, precision: 5, repeats: 2 }

// Runs a whole search. `react` is given the trial's number and its length.
fn search(
  react: fn(Int, Int) -> List<Sighting>,
  overshoot: u8 = 0,
  expected: [Text] = [],
) -> List<Trial> {
  var trials = series([])
  while next_pause(Plan { ..plan, expected: copy expected }, trials) is some(planned) {
    length = planned + overshoot
    sightings = react(trials.size, length)
    trials.push(Trial { number: trials.size, launch: 1, planned, length, sightings })
  }

  trials
}

fn range_of(trials: [Trial], sighting: Sighting) -> threshold.Threshold {
  harm = Harm { reaction: sighting.reaction, must_last: sighting.is_lasting }
  threshold.find(trials, harm) else panic("the harm was seen")
}

test "pauses double, and the longest is repeated if nothing reacts" {
  expect search((_, _) => []).map(each => Int(each.planned))
    == [0, 10, 20, 40, 80, 160, 320, 640, 1000, 1000]
}

type Timeout = Int where 11 <= it <= 1000

test "two hidden timeouts are each bracketed, and both ends repeated" (
  one: Timeout,
  other: Timeout,
) {
  (spin, exit) = (passing("helm", :spins), lasting("sonar", :exits))
  trials = search((_, length) => {
    var seen = List<Sighting>()
    if length >= one { seen.push(spin) }
    if length >= other { seen.push(exit) }
    seen
  })

  for (timeout, sighting) in [(one, spin), (other, exit)] {
    range = range_of(trials, sighting)
    expect range.tolerated.length < timeout <= range.harmful.length
    expect range.harmful.length - range.tolerated.length <= 5
    expect times_tried(trials, range.tolerated.planned) == 2
    expect times_tried(trials, range.harmful.planned) == 2
  }

  expect trials.size <= 30
}

test "the search doesn't go below the shortest pause" {
  spin = passing("helm", :spins)
  range = range_of(search((_, _) => [spin]), spin)
  expect (range.tolerated.length, range.harmful.length) == (0, 10)
}

test "the search ends when reactions are random and pauses run late" (coins: u64, overshoot: u8) {
  trials = search((number, _) => {
    if ((coins >> (number % 64)) & 1) == 1 { [passing("helm", :spins)] } else { [] }
  }, overshoot)

  expect trials.size <= 100
}

fn exit_from(timeout: Timeout?, length: Int) -> List<Sighting> {
  if timeout is some(least) and length >= least { [lasting("sonar", :exits)] } else { [] }
}

test "the pauses are those of a system without the expected reaction" (
  begins: Timeout,
  lasts: Timeout,
  exits: Timeout?,
) {
  trials = search(
    (_, length) => {
      var seen = exit_from(exits, length)
      if length >= begins {
        seen.push(Sighting { ..passing("helm", :spins), is_lasting: length >= lasts })
      }

      seen
    },
    expected: ["helm spins"],
  )

  without = search((_, length) => exit_from(exits, length))
  expect trials.map(each => each.planned) == without.map(each => each.planned)
}

test "a surprise in a repeat of the longest pause is still narrowed" {
  exit = lasting("sonar", :exits)
  trials = search(
    (number, length) => if number > 8 and length > 900 {
      [exit]
    } else {
      [passing("helm", :spins)]
    },
    expected: ["helm spins"],
  )

  range = range_of(trials, exit)
  expect range.tolerated.length <= 900 < range.harmful.length <= 905
}
