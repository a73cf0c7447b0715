// What a request that fails is told, and whether its connection then ends.
import server/listener
import ./rejection { Rejection }
import ./sheet { BadLine }

pub type Failure =
  | rejected(Rejection)
  | bad_sheet(BadLine)
  | stale_sheet
  | too_long  // A line or a sheet is over its limit.
  | down      // The store failed, so the change may or may not have been saved.

pub fn Failure.reply(self) -> Text {
  match self {
    :rejected(reason) => "ERR {reason.name}"
    :bad_sheet(bad) => "ERR {bad.reason.name} line={bad.number}"
    :stale_sheet => "ERR stale"
    :too_long => "ERR too_long"
    :down => "ERR down"
  }
}

pub fn Failure.ends_connection(self) -> Bool {
  match self {
    // What's been sent behind a sheet was meant for its league, and not for the one in place.
    :bad_sheet(_) | :stale_sheet => true
    // The client may be speaking another protocol, or guessing tokens.
    :rejected(:unknown_command | :denied | :try_later) => true
    // It's using room that's kept for officials.
    :rejected(:full) => true
    // There's no telling where its next request begins, or what standings that would change.
    :too_long | :down => true
    :rejected(_) => false
  }
}

// The listener ends a connection for reasons of its own. Returns none if the client is told
// nothing.
pub fn Failure.of_end(reason: listener.EndReason) -> Failure? {
  match reason {
    :full => :rejected(:full)
    :too_long => :too_long
    :draining | :idle | :stopped(_) | :closed | :aborted => none
  }
}
