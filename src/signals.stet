// Sends a signal to one process. No other module can.
import unix
import ./process { ProcessId }

pub type Sent = done | gone | failed(Text)

// The start time makes sure that the signal can't reach a stranger that was given the same pid.
pub fn send(id: ProcessId, signal: unix.SignalKind) -> Sent {
  match ProcessControl.signal_exact(id.pid, id.start_time, signal) {
    :done => :done
    :failed(:missing) => :gone
    :failed(cause) => :failed("can't signal process {id.pid}: {cause}")
  }
}
