// The real bench, which runs the system as a tree of child processes and watches it through /proc.
import exec
import io
import net
import sockets
import tasks
import unix
import ./bench { Bench, Ending, Halt, State, StopMark }
import ./family
import ./output { Output }
import ./proc_text { Stat }
import ./process { Inode, Link, Pid, Process, ProcessId }
import ./procfs { Network }
import ./socket_text { PickedPorts }
import ./terminals { Terminals }

// How long the system gets to exit after SIGTERM, before it's killed.
const grace = 3s

const follow_interval = 20ms

pub type Linux {
  command: Command,
  log: net.ConnId?,  // This is a pipe that leads to the log.
  socket_mount: Int,
  tree: Tree? = none,
}

type Tree {
  child: exec.Child,

  // The runtime's helper. It adopts the system's orphans, so that none can get away, and kills them
  // all if this program dies.
  keeper: Pid,

  outsiders: Set<Pid>,  // These were there before the launch, so they needn't be read.
  picked_ports: PickedPorts,
  family: Set<ProcessId> = Set(),
  links: Map<Inode, Link> = Map(),  // The kernel's socket tables are slow to read.
  terminals: Terminals = Terminals(),
}

pub fn Linux.new(take command: Command, log: net.ConnId?) -> Linux {
  socket_mount = find_socket_mount() catch e { fail Halt.trouble("can't read {e}") }
  Linux {
    command,
    log,
    socket_mount: socket_mount
      else fail Halt.trouble("can't see sockets in /proc, which needs Linux 5.14 or later"),
  }
}

// /proc doesn't name the mount that sockets are on, so this opens a pair and looks.
fn find_socket_mount() -> Int? {
  before = procfs.descriptors(unix.Process.pid())
  :ok(_one, _other) = Sockets.pair() else return none
  procfs.descriptors(unix.Process.pid()).first_where(each => not before.has(each))?.mount
}

fn Linux.logged(self, group: exec.ProcessGroup) -> exec.Start {
  options = exec.Start { output: :discard, error: :same_as_output, group }
  pipe = @log else return options
  exec.Start { ..options, output: :conn(pipe), input_permit: exec.any_input() }
}

fn Linux.start(self) -> Tree {
  // A launcher may exit and leave the members running.
  options = @logged(:tree(forever))
  if not Output.is_wanted() { return plant(@command, options) }

  // With a pipe each, what's written to one stream can't come between the pieces on the other.
  tree = plant(@command, exec.Start { ..options, output: :pipe, error: :pipe })
  streams: List<exec.Stream> = [:output, :error]
  Output.attach(streams.map(each => Exec.stream(tree.child, each) else panic("it's a pipe")))
  tree
}

fn Linux.check(edit self, command: Str, timeout: Duration) -> Ending {
  options = @logged(:tree(0s))
  var tree = plant(exec.any_program("sh", ["-c", "--", command]), options)
  has_ended = @wait_for(edit tree, timeout) catch e {
    _ = tree.kill()
    fail e
  }

  outcome = tree.kill() else fail Halt.trouble("part of it can't be killed")
  match outcome {
    :exited(code) if has_ended => :exited(code)
    :killed(signal) if has_ended => :killed(signal)
    else => :ran_out
  }
}

// Returns whether a check has ended in time. Its processes and the system's are followed meanwhile,
// so that they can be killed even if their keepers are.
fn Linux.wait_for(edit self, edit check: Tree, timeout: Duration) -> Bool {
  deadline = Clock.monotonic() + timeout
  loop {
    wait = min(deadline - Clock.monotonic(), follow_interval)
    _ = tasks.limit_waits(wait, () => Exec.wait_without_reaping(check.child))
    if tasks.is_canceled() { fail Halt.interrupted }
    has_ended = Exec.has_ended(check.child)
    if check.has_lost_keeper() { fail Halt.trouble("its helper process stet-exec was killed") }
    if has_ended or Clock.monotonic() >= deadline { return has_ended }
    _ = check.follow()
    if edit @tree is some(system) { _ = system.follow() }
  }
}

fn plant(command: Command, options: exec.Start) -> Tree {
  // The tree's root is a child of this program, and nobody is known to be in it yet.
  claim if succeeds {
    result.family.is_empty()
      and last unix.Process.pid returned own
      and last newcomers returned stats
      and stats.any(stat => stat.id.pid == result.keeper and stat.parent == own)
  }

  picked_ports = procfs.picked_ports()
  outsiders = Set.of(procfs.pids())
  child = match exec.start(command, options) {
    :started(started) => started
    :not_runnable => fail Halt.trouble("the command isn't a program that can be run")
    :failed(:canceled) => fail Halt.interrupted
    :failed(cause) => fail Halt.trouble("can't start the command: {cause}")
  }

  own_pid = unix.Process.pid()
  keeper = newcomers(outsiders).first_where(stat => stat.parent == own_pid)?.id.pid
    else fail Halt.trouble("the command exited at once")
  Tree { child, keeper, outsiders, picked_ports }
}

// Reading a file blocks every task, and a large system's sample takes longer than a pipe to fill.
fn let_output_be_read() { _ = tasks.yield_now() }

fn newcomers(outsiders: Set<Pid>) -> List<Stat> { stats_of(procfs.pids(), outsiders) }

fn stats_of(pids: [Pid], outsiders: Set<Pid>) -> List<Stat> {
  pids.filter(pid => not outsiders.has(pid)).filter_map(pid => {
    let_output_be_read()

    // Where /proc is mounted with hidepid, other users' processes are listed but closed.
    procfs.stat(pid) catch io.Error { reason: :denied, .. } { none }
  })
}

spec fn was_found(id: ProcessId) -> Bool {
  last family.descendants returned stats and stats.any(stat => stat.id == id)
}

// Returns the keeper's descendants, and remembers them as its family.
fn Tree.follow(edit self) -> List<Stat> {
  // Once the keeper has ended, its pid may be anyone's.
  if Exec.has_ended(@child) { return [] }
  listed = Set.of(procfs.pids())
  @outsiders = @outsiders.intersection(listed)

  // Children are read before their parents, or one that's waited for meanwhile would be missed.
  known = @family.keys().reversed().map(id => id.pid).filter(pid => listed.has(pid))
  pids = Set.of(known + listed.keys()).keys()
  stats = family.descendants(@keeper, @family, stats_of(pids, @outsiders))
  @family = Set.of(stats.map(stat => stat.id))
  stats
}

// Returns how the command ended, or none if part of the tree is still running.
fn Tree.stop(self, signal: unix.SignalKind, patience: Duration) -> exec.StopResult? {
  outcome = exec.stop(@child, signal, patience)

  // These are all gone by now, unless the keeper was killed.
  sent = @family.map(id => send(id, :kill))
  if outcome is :timed_out or sent.any(each => each is :failed(_)) { none } else { outcome }
}

// A check's leftovers are meant to be killed. The runtime warns of that, unless it's asked about
// them after the check has ended.
fn Tree.kill(self) -> exec.StopResult? {
  _ = Exec.signal(@child, :kill, group: true)
  _ = tasks.limit_waits(1s, () => Exec.wait_without_reaping(@child))
  _ = Exec.killed_leftovers(@child)
  @stop(:kill, 0s)
}

fn Tree.sample(edit self, socket_mount: Int) -> List<Process> {
  // Only the keeper's descendants are listed, or remembered as its family.
  claim @keeper == old @keeper
  claim before family.descendants(root, known, _) { root == old @keeper and known == old @family }
  claim every id in @family { (old @family).has(id) or was_found(id) }
  claim if succeeds {
    every process in result { was_found(process.id) }
  }

  stats = @follow()
  unwaited = unwaited_faults(stats)
  var processes = List<Process>(), open = Set<Inode>(), tables: Tables = Map()
  for stat in stats {
    if stat.has_exited() { continue }
    let_output_be_read()
    thread = procfs.living_thread(stat)
    held = @sockets_of(stat.id, thread.id.pid, socket_mount, edit tables)
    if held is some(links) { open.extend(links.keys()) }
    processes.push(Process {
      id: stat.id,
      parent: stat.parent,
      command: procfs.command(thread.id.pid),
      cpu: stat.cpu,
      is_stopped: thread.state == 'T',
      child_faults: stat.child_faults,
      unwaited_faults: unwaited.get(stat.id.pid) else 0,
      stack: stat.stack,
      sockets: held,
    })
  }

  @links.retain((inode, _) => open.has(inode))
  @terminals.forget_all_but(@family)
  processes
}

// Returns what each parent's `child_faults` will gain, once it has waited for its ended children.
fn unwaited_faults(stats: [Stat]) -> Map<Int, Int> {
  var by_parent = Map<Int, Int>()
  for stat in stats {
    if stat.has_exited() {
      by_parent.get_or_insert(stat.parent, 0) += stat.faults + stat.child_faults
    }
  }

  by_parent
}

// The socket tables that one sample has read. Members share them, since a read takes milliseconds.
type Tables = Map<Network, Map<Inode, Link>>

fn Tree.sockets_of(
  edit self,
  id: ProcessId,
  pid: Pid,
  socket_mount: Int,
  edit tables: Tables,
) -> Map<Inode, Link>? {
  descriptors = procfs.descriptors(pid) catch io.Error { reason: :denied, .. } { return none }
  inodes = descriptors.filter(each => each.mount == socket_mount).map(each => each.inode)
  if inodes.any(inode => not @links.has(inode)) and procfs.network(pid) is some(network) {
    links = tables.get_or_insert_by(network, () => procfs.links(pid, @picked_ports))
    for inode in inodes {
      if not @links.has(inode) and links.get(inode) is some(link) { @links[inode] = link }
    }
  }

  // A socket that isn't listed is looked up again next time, since it may yet be connected.
  unlisted = Link { protocol: :other, side: :outgoing }
  var held = Map.of(inodes, inode => (inode, @links.get(inode) else unlisted))
  ports = descriptors.filter_map(each => @terminals.link_of(pid, each))
  for inode, link in @terminals.follow(id, ports) { held[inode] = link }
  held
}

// The command dies with the keeper, and the runtime reports that as if the command was killed. But
// a keeper that ends by itself exits with 0, and stays in /proc until the shutdown waits for it.
fn Tree.has_lost_keeper(self) -> Bool {
  if not Exec.has_ended(@child) { return false }
  keeper = procfs.stat(@keeper) else return true
  keeper.parent != unix.Process.pid() or keeper.exit_status != 0
}

fn read_state(id: ProcessId) -> State {
  threads = procfs.threads(id.pid)
  if not threads.any(thread => thread.id == id) { return :gone }
  if proc_text.are_all_stopped(threads) { return :stopped(mark_of(id.pid, threads)) }
  if threads.all(thread => thread.is_dead() or thread.is_dying) { return :gone }
  if threads.any(thread => thread.state == 'T') { :partly_stopped } else { :running }
}

fn mark_of(pid: Pid, threads: [Stat]) -> StopMark? {
  thread = try threads.first_where(each => each.state == 'T')?.id.pid
  StopMark { thread, switches: try procfs.switches(pid, thread) }
}

type Sent = done | gone | failed(Text)

// The start time makes sure that the signal can't reach a stranger that was given the same pid.
fn send(id: ProcessId, signal: unix.SignalKind) -> Sent {
  match ProcessControl.signal_exact(id.pid, id.start_time, signal) {
    :done => :done
    :failed(:missing) => :gone
    :failed(cause) => :failed("can't signal process {id.pid}: {cause}")
  }
}

pub Linux is Bench {
  fn launch(edit self) -> Bench.launch {
    @tree = @start() catch e {
      return match e {
        Halt(:interrupted) | io.Error(io.Error { reason: :canceled, .. }) => :canceled
        Halt(:trouble(why)) => :failed(why)
        io.Error(error) => :failed("can't read {error}")
      }
    }

    :done
  }

  fn shut_down(edit self) -> Bench.shut_down {
    tree = @tree.take() else return :done
    has_ended = tree.stop(:term, grace) is not none
    Output.detach()
    if has_ended { return :done }
    :failed("part of the system is still running, and can't be killed")
  }

  fn sample(edit self) -> Bench.sample {
    claim if result is :ok(processes) {
      processes.is_empty() or (last Tree.sample returned listed and identical(listed, processes))
    }

    edit tree = @tree else return :ok([])
    {
      processes = tree.sample(@socket_mount)
      if tree.has_lost_keeper() {
        return :failed("the helper process stet-exec was killed, so the system can't be watched")
      }

      :ok(processes)
    } catch e {
      if e.reason is :canceled { :canceled } else { :failed("can't read {e}") }
    }
  }

  fn run_check(edit self, command: Str, timeout: Duration) -> Bench.run_check {
    :ended(@check(command, timeout)) catch e {
      match e {
        Halt(:interrupted) | io.Error(io.Error { reason: :canceled, .. }) => :canceled
        Halt(:trouble(why)) => :failed("a check couldn't be run: {why}")
        io.Error(error) => :failed("can't read {error}")
      }
    }
  }

  fn take_alarms(self) -> List<Text> { Output.take_sounded() }

  fn freeze(self, id: ProcessId) -> Bench.freeze {
    claim before ProcessControl.signal_exact(pid, start_time, signal) {
      pid == id.pid and start_time == id.start_time and signal is :stop
    }

    claim if result is :done { ProcessControl.signal_exact returned :done }

    match send(id, :stop) {
      :done => :done
      :gone => :gone
      :failed(why) => :failed(why)
    }
  }

  fn thaw(self, id: ProcessId) -> Bench.thaw {
    claim before ProcessControl.signal_exact(pid, start_time, signal) {
      pid == id.pid and start_time == id.start_time and signal is :cont
    }

    claim if result is :done { ProcessControl.signal_exact returned :done }

    match send(id, :cont) {
      :done => :done
      :gone => :gone
      :failed(why) => :failed(why)
    }
  }

  fn state_of(self, id: ProcessId) -> Bench.state_of {
    // A stop is confirmed only if none of the threads that were just read can still run.
    claim if result is :ok(:stopped(_)) {
      last procfs.threads(id.pid) returned threads
        and threads.any(thread => thread.id == id)
        and every thread in threads { thread.state is 'T' | 't' | 'Z' | 'X' }
    }

    // And it's confirmed as soon as they're all stopped.
    claim after procfs.threads(_) returned threads {
      if threads.any(thread => thread.id == id) and threads.all(thread => thread.state == 'T') {
        result is :ok(:stopped(_)) or procfs.switches failed _
      }
    }

    // A member only counts as running if a stop has reached none of its threads.
    claim if result is :ok(:running) {
      last procfs.threads(id.pid) returned threads and threads.all(thread => thread.state != 'T')
    }

    :ok(read_state(id)) catch e {
      if e.reason is :canceled { :canceled } else { :failed("can't read {e}") }
    }
  }
}
