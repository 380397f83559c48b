fn stat_line(name: [u8], state: Str = "S", threads: Int = 1) -> List<u8> {
  concat([
    "2217 (",
    name,
    ") {state} 2214 2214 1419 0 -1 4194304 2927 6637 2 0 5 1 3 0 20 0 {threads} 0 10280 171 34",
    " 18446744073709551615 94371840 94392320 140725123456768 0 0",
    " 0 0 0 0 0 0 0 17 1 0 0 0 0 0 0 0 0 0 0 0 0 9\n",
  ])
}

fn thread(state: Str, threads: Int = 1) -> Stat {
  parse_stat(stat_line("helm", state, threads)) else panic("the line is valid")
}

test "a stat line is read the same whatever the program calls itself" (name: List<u8>) {
  expected = Stat {
    id: ProcessId { pid: 2217, start_time: 10280 },
    state: 'S',
    parent: 2214,
    faults: 2927,
    child_faults: 6637,
    cpu: 60ms,
    threads: 1,
    stack: 140725123456768,
    exit_status: 9,
  }

  expect parse_stat(stat_line(name)) == expected
  expect parse_stat(stat_line(") T 1 (")) == expected
}

expect parse_stat("") is none
expect parse_stat("12 (helm) S 1 12") is none

test "a process is alive while any of its threads is" {
  expect thread("Z").has_exited()
  expect not thread("Z", threads: 3).has_exited()
  expect not thread("T").has_exited()
}

test "a thread is dying from the moment that it's killed" {
  (usual, killed) =
    each((" 4194304 ", " 4194308 "), (" 4194304 ", " 4195328 "), ("768 0 0 0 ", "768 0 0 256 "))
  expect parse_stat(stat_line("helm", "R").replace(usual, killed))?.is_dying == true
}

test "a stop needs every living thread" {
  expect are_all_stopped([thread("T"), thread("t")])
  expect are_all_stopped([thread("Z"), thread("T")])
  expect not are_all_stopped([thread("T"), thread("D")])
  expect not are_all_stopped([thread("Z")])
  expect not are_all_stopped([])
}

expect parse_command("helm\0--depth\0ten m\0\0\0") == ["helm", "--depth", "ten m"]
expect parse_command("").is_empty()

expect parse_switches("Name:\ta\nvoluntary_ctxt_switches:\t15\nnonvoluntary_ctxt_switches:\t4\n")
  == 15

expect parse_switches("Name:\ta\nnonvoluntary_ctxt_switches:\t4\n") is none
