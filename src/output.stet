// Reads the system's output as it's written, listens for alarms in it, and passes it on to the log.
import exec
import net
import system
import tasks
import ./bench { Halt }
import ./matcher { Matcher }

// A pipe holds this much, unless its writer has enlarged it.
const usual_pipe = 64 << 10
const largest_pipe = 1 << 20

// This is woken when there are other pipes to read, more to log, or nothing more to come.
const news = tasks.Notify.new()

pub shared port Output = Listener {
  has_alarms,
  attach,
  detach,
  take_sounded,
  pipes,
  read,
  take_unlogged,
  close,
  is_closed,
}

// It has a matcher for each alarm, or none if it's only for the log.
type Pipe { id: net.ConnId, matchers: List<Matcher> }

pub type Listener {
  alarms: List<Text>,
  log_pipes: List<Pipe>,  // There's one or none, and it's read whichever launch is running.
  pipes: List<Pipe>,
  sounded: Set<Text> = Set(),
  unlogged: List<u8> = [],
  is_closed: Bool = false,
}

// What comes from `log_pipe` is logged, and sounds no alarm.
pub fn Listener.new(alarms: [Text], log_pipe: net.ConnId? = none) -> Listener {
  var log_pipes = List<Pipe>()
  if log_pipe is some(id) { log_pipes.push(Pipe { id, matchers: [] }) }
  Listener { alarms: Set.of(alarms).keys(), log_pipes: copy log_pipes, pipes: log_pipes }
}

fn Listener.has_alarms(self) -> Bool { not @alarms.is_empty() }

// These are a new launch's streams.
fn Listener.attach(edit self, ids: [net.ConnId]) {
  matchers = @alarms.map(alarm => Matcher(system.raw_name_bytes(alarm)))
  @pipes = ids.map(id => Pipe { id, matchers }) + @log_pipes
  news.wake_all()
}

fn Listener.detach(edit self) {
  @read(largest_pipe)
  @attach([])
}

// Returns the alarms that have been written since the last call, even if they weren't read yet.
fn Listener.take_sounded(edit self) -> List<Text> {
  @read(largest_pipe)
  news.wake_all()
  sounded = replace(edit @sounded, Set())
  @alarms.filter(alarm => sounded.has(alarm))
}

fn Listener.pipes(self) -> List<net.ConnId> { @pipes.map(pipe => pipe.id) }

// Reads what's waiting in each pipe. The limit keeps an endless writer from holding this up.
fn Listener.read(edit self, limit: Size) {
  var open = List<Pipe>()
  for each in replace(edit @pipes, []) {
    var pipe = each, piece = List<u8>()
    is_open = read_waiting(pipe.id, edit piece, limit)
    for at, edit matcher in pipe.matchers {
      if matcher.add(piece) { @sounded.add(@alarms[at]) }
    }

    @unlogged.append(piece)
    if is_open { open.push(pipe) }
  }

  @pipes = open
}

// Returns false once the pipe has no more writers.
fn read_waiting(id: net.ConnId, edit piece: List<u8>, limit: Size) -> Bool {
  while piece.size < limit {
    :ok(count) = Net.read_some(id, edit piece, limit - piece.size) else return false
    if count == 0 { break }
  }

  true
}

fn Listener.take_unlogged(edit self) -> List<u8> { replace(edit @unlogged, []) }

fn Listener.close(edit self) {
  @detach()
  @is_closed = true
}

fn Listener.is_closed(self) -> Bool { @is_closed }

// The checks write to `inlet`, and so does the system if there's no alarm. One pipe keeps the order
// of writing. If they had the file itself, `> /dev/stderr` would open that again, and empty it.
pub data Logbook { inlet: net.Conn, outlet: net.Conn, scribe: exec.Child }

pub fn open_log(path: Path) -> Logbook {
  match Exec.pipe() {
    :ok(outlet, inlet) => Logbook { inlet, outlet, scribe: start_scribe(path) }
    :failed(cause) => fail Halt.trouble("can't open a pipe for the log: {cause}")
  }
}

// A child writes the log, since a write to a slow file would block this program, and stretch a
// pause.
fn start_scribe(log: Path) -> exec.Child {
  options = exec.Start {
    input: :pipe,
    output: :file(log, :append),
    group: :new_group,  // It has to outlast Ctrl-C.
    input_permit: exec.any_input(),
  }

  match exec.start("cat", options) {
    :started(child) => child
    :not_runnable => fail Halt.trouble("can't start cat to write the log")
    :failed(:canceled) => fail Halt.interrupted
    :failed(cause) => fail Halt.trouble("can't start cat or open the log: {cause}")
  }
}

// Keeps the pipes empty until the Output is closed, and returns false if the log is incomplete. It
// goes on after Ctrl-C, since the system may print as it's shut down.
pub fn relay(log: Logbook?) -> Bool {
  tasks.uncanceled(forever, () => {
    child = log?.scribe else {
      pass_on(_ => {})
      return true
    }

    input = Exec.stream(child, :input) else panic("the input is a pipe")
    var is_whole = true
    pass_on(bytes => { is_whole = is_whole and Net.write(input, bytes) is :sent })
    Net.close(input)
    exec.wait_for_end(child) is :exited(0) and is_whole
  })
}

// Reading a file blocks every task, and a large system's sample takes longer than a pipe to fill.
pub fn let_be_read() { _ = tasks.yield_now() }

// Nothing more is read while `write` waits, so a slow log can't make the output pile up here.
fn pass_on(write: fn([u8])) {
  loop {
    bytes = Output.take_unlogged()
    if not bytes.is_empty() {
      write(bytes)
    } else if Output.is_closed() {
      return
    } else {
      _ = tasks.cancel_on_wake(news, () => Net.wait_for_any(Output.pipes(), []))
      Output.read(usual_pipe)
      _ = tasks.sleep(0s)  // A pipe that's never empty mustn't keep the survey from running.
    }
  }
}
