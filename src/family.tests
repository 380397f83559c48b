fn stat(pid: Pid, parent: Int, start_time: Int = 0) -> Stat {
  Stat {
    id: ProcessId { pid, start_time },
    state: 'S',
    parent,
    faults: 0,
    child_faults: 0,
    cpu: 0s,
    threads: 1,
    stack: 0,
    exit_status: 0,
  }
}

fn pids(family: [Stat]) -> List<Int> { family.map(each => Int(each.id.pid)) }

test "parents come first, and then the order of starting, even if pids have wrapped" {
  everyone = [stat(3, 90, 7), stat(4, 1), stat(80, 1), stat(90, 80, 5), stat(91, 90, 6)]
  expect pids(descendants(80, Set(), everyone)) == [90, 91, 3]
}

test "a member stays in the family when its parent vanishes, but a stranger with its pid doesn't" {
  known = Set.of([ProcessId { pid: 91, start_time: 6 }])
  expect pids(descendants(80, known, [stat(91, 90, 6), stat(92, 91, 6)])) == [91, 92]
  expect descendants(80, known, [stat(91, 90, 7)]).is_empty()
}

type Parent = Int where 0 <= it <= 9

test "the family is exactly the processes whose ancestors include the root" (parents: [Parent; 8]) {
  root = 9
  everyone = List.filled_by(8, index => stat(index + 1, parents[index]))
  var expected = List<Int>()
  for pid in 1..=8 {
    var ancestor = pid
    for _ in 0..8 {
      if 1 <= ancestor <= 8 { ancestor = parents[ancestor - 1] }
    }

    if ancestor == root { expected.push(pid) }
  }

  expect pids(descendants(root, Set(), everyone)).sorted() == expected
}
