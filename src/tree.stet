// A command and all of its descendants, which are either the system or one check.
import exec
import io
import tasks
import unix
import ./bench { Halt }
import ./family
import ./output
import ./proc_text { Stat }
import ./process { Pid, ProcessId }
import ./procfs
import ./signals

pub type Tree {
  pub readonly child: exec.Child,

  // The runtime's helper. It adopts the command's orphans, so that none can get away, and kills
  // them all if this program dies.
  pub readonly keeper: Pid,

  outsiders: Set<Pid>,  // These were there before the command started, so they needn't be read.
  pub readonly family: Set<ProcessId> = Set(),
}

pub fn plant(command: Command, options: exec.Start) -> Tree {
  // The tree's root is a child of this program, and nobody is known to be in it yet.
  claim if succeeds {
    result.family.is_empty()
      and last unix.Process.pid returned own
      and last stats_of returned stats
      and stats.any(stat => stat.id.pid == result.keeper and stat.parent == own)
  }

  outsiders = Set.of(procfs.pids())
  child = match exec.start(command, options) {
    :started(started) => started
    :not_runnable => fail Halt.trouble("the command isn't a program that can be run")
    :failed(:canceled) => fail Halt.interrupted
    :failed(cause) => fail Halt.trouble("can't start the command: {cause}")
  }

  own_pid = unix.Process.pid()
  keeper = stats_of(procfs.pids(), outsiders).first_where(stat => stat.parent == own_pid)?.id.pid
    else fail Halt.trouble("the command exited at once")
  Tree { child, keeper, outsiders }
}

fn stats_of(pids: [Pid], outsiders: Set<Pid>) -> List<Stat> {
  pids.filter(pid => not outsiders.has(pid)).filter_map(pid => {
    output.let_be_read()

    // Where /proc is mounted with hidepid, other users' processes are listed but closed.
    procfs.stat(pid) catch io.Error { reason: :denied, .. } { none }
  })
}

// Returns the keeper's descendants, and remembers them as its family.
pub fn Tree.follow(edit self) -> List<Stat> {
  // Once the keeper has ended, its pid may be anyone's.
  if Exec.has_ended(@child) { return [] }
  listed = Set.of(procfs.pids())
  @outsiders = @outsiders.intersection(listed)

  // Children are read before their parents, or one that's waited for meanwhile would be missed.
  known = @family.keys().reversed().map(id => id.pid).filter(pid => listed.has(pid))
  pids = Set.of(known + listed.keys()).keys()
  stats = family.descendants(@keeper, @family, stats_of(pids, @outsiders))
  @family = Set.of(stats.map(stat => stat.id))
  stats
}

// Returns how the command ended, or none if part of the tree is still running.
pub fn Tree.stop(self, signal: unix.SignalKind, patience: Duration) -> exec.StopResult? {
  outcome = exec.stop(@child, signal, patience)

  // These are all gone by now, unless the keeper was killed.
  sent = @family.map(id => signals.send(id, :kill))
  if outcome is :timed_out or sent.any(each => each is :failed(_)) { none } else { outcome }
}

// A check's leftovers are meant to be killed. The runtime warns of that, unless it's asked about
// them after the check has ended.
pub fn Tree.kill(self) -> exec.StopResult? {
  _ = Exec.signal(@child, :kill, group: true)
  _ = tasks.limit_waits(1s, () => Exec.wait_without_reaping(@child))
  _ = Exec.killed_leftovers(@child)
  @stop(:kill, 0s)
}

// The command dies with the keeper, and the runtime reports that as if the command was killed. But
// a keeper that ends by itself exits with 0, and stays in /proc until the shutdown waits for it.
pub fn Tree.has_lost_keeper(self) -> Bool {
  if not Exec.has_ended(@child) { return false }
  keeper = procfs.stat(@keeper) else return true
  keeper.parent != unix.Process.pid() or keeper.exit_status != 0
}
