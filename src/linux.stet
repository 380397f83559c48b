// The real bench, which runs the system as a tree of child processes and watches it through /proc.
// It holds the launch that's running, and passes most of the work on to the modules that it
// imports.
import exec
import io
import net
import ./bench { Bench, Ending, Halt, State, StopMark }
import ./check_runner
import ./output { Output }
import ./proc_text { Stat }
import ./process { Pid, ProcessId }
import ./procfs
import ./sampling
import ./signals { send }
import ./socket_lookup { SocketLookup, find_socket_mount }
import ./tree { Tree, plant }

// How long the system gets to exit after SIGTERM, before it's killed.
const grace = 3s

pub type Linux {
  command: Command,
  log: net.ConnId?,  // This is a pipe that leads to the log.
  socket_mount: Int,
  running: Launch? = none,
}

data Launch { tree: Tree, lookup: SocketLookup }

pub fn Linux.new(take command: Command, log: net.ConnId?) -> Linux {
  socket_mount = find_socket_mount() catch e { fail Halt.trouble("can't read {e}") }
  Linux {
    command,
    log,
    socket_mount: socket_mount
      else fail Halt.trouble("can't see sockets in /proc, which needs Linux 5.14 or later"),
  }
}

fn Linux.logged(self, group: exec.ProcessGroup) -> exec.Start {
  options = exec.Start { output: :discard, error: :same_as_output, group }
  pipe = @log else return options
  exec.Start { ..options, output: :conn(pipe), input_permit: exec.any_input() }
}

fn Linux.start(self) -> Tree {
  // A launcher may exit and leave the members running.
  options = @logged(:tree(forever))
  if not Output.has_alarms() { return plant(@command, options) }

  // With a pipe each, what's written to one stream can't come between the pieces on the other.
  tree = plant(@command, exec.Start { ..options, output: :pipe, error: :pipe })
  streams: List<exec.Stream> = [:output, :error]
  Output.attach(streams.map(each => Exec.stream(tree.child, each) else panic("it's a pipe")))
  tree
}

fn Linux.check(edit self, command: Str, timeout: Duration) -> Ending {
  check_runner.run(command, @logged(:tree(0s)), timeout, () => {
    if edit @running is some(system) { _ = system.tree.follow() }
  })
}

fn read_state(id: ProcessId) -> State {
  threads = procfs.threads(id.pid)
  if not threads.any(thread => thread.id == id) { return :gone }
  if proc_text.are_all_stopped(threads) { return :stopped(mark_of(id.pid, threads)) }
  if threads.all(thread => thread.is_dead() or thread.is_dying) { return :gone }
  if threads.any(thread => thread.state == 'T') { :partly_stopped } else { :running }
}

fn mark_of(pid: Pid, threads: [Stat]) -> StopMark? {
  thread = try threads.first_where(each => each.state == 'T')?.id.pid
  StopMark { thread, switches: try procfs.switches(pid, thread) }
}

pub Linux is Bench {
  fn launch(edit self) -> Bench.launch {
    @running = Launch { lookup: SocketLookup(@socket_mount), tree: @start() } catch e {
      return match e {
        Halt(:interrupted) | io.Error(io.Error { reason: :canceled, .. }) => :canceled
        Halt(:trouble(why)) => :failed(why)
        io.Error(error) => :failed("can't read {error}")
      }
    }

    :done
  }

  fn shut_down(edit self) -> Bench.shut_down {
    system = @running.take() else return :done
    has_ended = system.tree.stop(:term, grace) is not none
    Output.detach()
    if has_ended { return :done }
    :failed("part of the system is still running, and can't be killed")
  }

  fn sample(edit self) -> Bench.sample {
    claim if result is :ok(processes) {
      processes.is_empty()
        or (last sampling.sample returned listed and identical(listed, processes))
    }

    edit system = @running else return :ok([])
    {
      processes = sampling.sample(edit system.tree, edit system.lookup)
      if system.tree.has_lost_keeper() {
        return :failed("the helper process stet-exec was killed, so the system can't be watched")
      }

      :ok(processes)
    } catch e {
      if e.reason is :canceled { :canceled } else { :failed("can't read {e}") }
    }
  }

  fn run_check(edit self, command: Str, timeout: Duration) -> Bench.run_check {
    :ended(@check(command, timeout)) catch e {
      match e {
        Halt(:interrupted) | io.Error(io.Error { reason: :canceled, .. }) => :canceled
        Halt(:trouble(why)) => :failed("a check couldn't be run: {why}")
        io.Error(error) => :failed("can't read {error}")
      }
    }
  }

  fn take_alarms(self) -> List<Text> { Output.take_sounded() }

  fn freeze(self, id: ProcessId) -> Bench.freeze {
    claim before ProcessControl.signal_exact(pid, start_time, signal) {
      pid == id.pid and start_time == id.start_time and signal is :stop
    }

    claim if result is :done { ProcessControl.signal_exact returned :done }

    match send(id, :stop) {
      :done => :done
      :gone => :gone
      :failed(why) => :failed(why)
    }
  }

  fn thaw(self, id: ProcessId) -> Bench.thaw {
    claim before ProcessControl.signal_exact(pid, start_time, signal) {
      pid == id.pid and start_time == id.start_time and signal is :cont
    }

    claim if result is :done { ProcessControl.signal_exact returned :done }

    match send(id, :cont) {
      :done => :done
      :gone => :gone
      :failed(why) => :failed(why)
    }
  }

  fn state_of(self, id: ProcessId) -> Bench.state_of {
    // A stop is confirmed only if none of the threads that were just read can still run.
    claim if result is :ok(:stopped(_)) {
      last procfs.threads(id.pid) returned threads
        and threads.any(thread => thread.id == id)
        and every thread in threads { thread.state is 'T' | 't' | 'Z' | 'X' }
    }

    // And it's confirmed as soon as they're all stopped.
    claim after procfs.threads(_) returned threads {
      if threads.any(thread => thread.id == id) and threads.all(thread => thread.state == 'T') {
        result is :ok(:stopped(_)) or procfs.switches failed _
      }
    }

    // A member only counts as running if a stop has reached none of its threads.
    claim if result is :ok(:running) {
      last procfs.threads(id.pid) returned threads and threads.all(thread => thread.state != 'T')
    }

    :ok(read_state(id)) catch e {
      if e.reason is :canceled { :canceled } else { :failed("can't read {e}") }
    }
  }
}
