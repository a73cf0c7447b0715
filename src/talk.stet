// Handles one connection: it reads each request, carries it out, and sends the reply.
import error
import net
import server/listener
import server/rules
import ./rejection { Rejection }
import ./sheet { BadLine }
import ./state { database }

const max_line_size = 256

pub const options: listener.Options = listener.Options {
  request_read_timeout: 30s,
  shutdown_timeout: 4s,
  files_per_connection: 0,
}

pub fn handle_connection(edit connection: listener.Connection) {
  loop {
    connection.mark_idle()  // A shutdown doesn't wait for a connection that is between requests.
    line = connection.read_line(max_line_size).utf8_lossy()
    reply = respond(edit connection, line) catch e {
      match e {
        // The client may be speaking another protocol, so its later lines mustn't run as commands.
        Rejection(:unknown_command) => return connection.send("ERR unknown_command\n")
        Rejection(reason) => "ERR {reason.name}"
        BadLine(bad) => "ERR {bad.reason.name} line={bad.number}"
        listener.EndReason(reason) => fail reason
        error.Error(failure) => {
          Log.line("can't save a change: {failure}")
          return connection.send("ERR down\n")
        }
      }
    }

    connection.send("{reply}\n")
  }
}

fn respond(edit connection: listener.Connection, line: Str) -> Text {
  match line.words().list() {
    ["LEAGUE", ..] => {
      league = sheet.parse(line, read_until_end(edit connection))
      database.change(rules.no_caller(), (state, _) => state.set_league(league))
      "OK"
    }
    else => fail Rejection.unknown_command
  }
}

// Reads the rest of a sheet.
fn read_until_end(edit connection: listener.Connection) -> List<Text> {
  var lines = List<Text>()
  loop {
    line = connection.read_line(max_line_size).utf8_lossy()
    if line.trim() == "END" { return lines }
    if lines.size == sheet.max_lines { fail listener.EndReason.too_long }
    lines.push(line)
  }
}

pub fn send_goodbye(socket: net.Conn, reason: listener.EndReason) {
  match reason {
    :full => _ = Net.write(socket, "ERR full\n")
    :too_long => _ = Net.write(socket, "ERR too_long\n")
    :draining | :idle | :stopped(_) | :closed | :aborted => {}
  }
}
