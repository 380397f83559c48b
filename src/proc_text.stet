// Parsers for the text of files in /proc, as proc(5) describes them.
import ./process { Pid, ProcessId }

// Linux reports CPU time in hundredths of a second, whatever the kernel's own tick is.
const tick = 10ms

// These are the kernel's PF_EXITING and PF_SIGNALED, and SIGKILL's place in a set of signals.
const dying_flags = 0x404
const kill_bit = 0x100

// The useful fields of /proc/PID/stat, or of a thread's own stat file.
pub data Stat {
  id: ProcessId,
  state: u8,
  parent: Int,
  faults: Int,
  child_faults: Int,
  cpu: Duration,
  threads: Int,
  stack: Int,
  exit_status: Int,        // This is as wait(2) would give it, or 0 while it runs.
  is_dying: Bool = false,  // It has been killed or is exiting, so none of its own code will run.
}

pub fn Stat.is_dead(self) -> Bool { @state is 'Z' | 'X' }

// A process whose main thread has ended looks like a zombie, though its other threads run on.
pub fn Stat.has_exited(self) -> Bool { @is_dead() and @threads <= 1 }

// A traced process stops in the state 't'.
pub fn Stat.is_stopped(self) -> Bool { @state is 'T' | 't' }

// A stop is confirmed only when no thread can still run. A signal reaches them one by one.
pub fn are_all_stopped(threads: [Stat]) -> Bool {
  claim if result {
    every thread in threads { thread.state is 'T' | 't' | 'Z' | 'X' }
  }

  claim if threads.all(thread => thread.state is 'Z' | 'X') { not result }

  threads.any(thread => thread.is_stopped())
    and threads.all(thread => thread.is_stopped() or thread.is_dead())
}

pub fn parse_stat(text: [u8]) -> Stat? {
  // The second field is the program's name in parentheses, and may hold any bytes, even those.
  (head, tail) = text.cut_last(')')
  fields = (try tail).words().list()
  Stat {
    id: ProcessId {
      pid: try Pid.of(try head.cut(' ').0.to_int()),
      start_time: try stat_number(fields, 22),
    },
    state: try (try fields.first()).first(),
    parent: try stat_number(fields, 4),
    faults: try stat_number(fields, 10),
    child_faults: try stat_number(fields, 11),
    cpu: tick * (try stat_number(fields, 14)) + tick * (try stat_number(fields, 15)),
    threads: try stat_number(fields, 20),
    stack: try stat_number(fields, 28),
    exit_status: try stat_number(fields, 52),
    is_dying: ((try stat_number(fields, 9)) & dying_flags) != 0
      or ((try stat_number(fields, 31)) & kill_bit) != 0,
  }
}

// `position` is the field's number in proc(5), where the first one after the name is 3.
fn stat_number(fields: [[u8]], position: u8) -> Int? {
  (try fields.get(Int(position) - 3)).to_int()
}

// Finds how often a thread has given up the CPU, in its status file.
pub fn parse_switches(status: [u8]) -> Int? {
  (_, some(rest)) = status.cut_bytes("\nvoluntary_ctxt_switches:") else return none
  (try rest.words().first()).to_int()
}

// Parses /proc/PID/cmdline. A program that rewrites its title pads it with empty words.
pub fn parse_command(text: [u8]) -> List<Text> {
  text.split(0).filter(word => not word.is_empty()).map(word => word.utf8_lossy())
}
