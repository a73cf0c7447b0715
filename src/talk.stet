// Handles one connection: it reads each request, carries it out, and sends the reply.
import error
import net
import server/auth_throttle
import server/config
import server/listener
import server/rules
import ./calls { Calls }
import ./points { Outcome }
import ./rejection { Rejection }
import ./sheet { BadLine }
import ./state { database }

const max_line_size = 256
const idle_timeout = 5m  // for a connection with no open calls

pub const options: listener.Options = listener.Options {
  idle_timeout,
  read_timeout: 30s,
  request_read_timeout: 30s,
  shutdown_timeout: 4s,
  files_per_connection: 0,
  memory_per_connection: 2 << 20,  // for the examples of every team in the largest league
}

type Session { is_official: Bool = false, calls: Calls = Calls() }

pub fn handle_connection(edit connection: listener.Connection, tokens: config.Tokens) {
  var session = Session {}
  loop {
    line = session.next_request(edit connection)
    reply = session.respond(edit connection, line, tokens) catch e {
      match e {
        Rejection(reason) if reason.ends_connection() =>
          return connection.send("ERR {reason.name}\n")
        Rejection(reason) => "ERR {reason.name}"
        BadLine(bad) => "ERR {bad.reason.name} line={bad.number}"
        listener.EndReason(reason) => fail reason
        error.Error(failure) => {
          Log.line("can't save a change: {failure}")
          return connection.send("ERR down\n")
        }
      }
    }

    connection.send("{reply}\n")
  }
}

// Waits for a line, and meanwhile sends the open calls their news. A client that reads slowly skips
// ahead to the latest verdicts.
fn Session.next_request(edit self, edit connection: listener.Connection) -> Text {
  if @calls.is_empty() {
    connection.idle_timeout = idle_timeout
    connection.mark_idle()  // A shutdown doesn't wait for a connection that is between requests.
    return connection.read_line(max_line_size).utf8_lossy()
  }

  connection.idle_timeout = forever  // A scoreboard may only listen.
  loop {
    snapshot = database.state().latest() else panic("a call is only opened once there's a league")
    for team in @calls.teams() {
      if @calls.news(snapshot, team) is some(news) { connection.send("{news}\n") }
    }

    change = state.watch_after(snapshot.revision)
    connection.mark_idle()
    line = connection.read_line_or(max_line_size, change.key, () => change.is_due()) else continue
    return line.utf8_lossy()
  }
}

fn Session.respond(
  edit self,
  edit connection: listener.Connection,
  line: Str,
  tokens: config.Tokens,
) -> Text {
  words = line.words().list()
  match words {
    ["AUTH", token] => {
      match auth_throttle.verify_token_text(connection.socket, token, tokens) {
        :valid(_) => @is_official = true
        :invalid => fail Rejection.denied
        :try_later => fail Rejection.try_later
      }

      "OK"
    }
    ["LEAGUE", ..] => {
      @check_official()
      league = sheet.parse(line, read_until_end(edit connection))
      database.change(rules.no_caller(), (draft, _) => draft.set_league(league))
      "OK"
    }
    ["FINAL", game, ..] => {
      @check_official()
      outcome = parse_score(words[2..])
      database.change(rules.no_caller(), (draft, _) => draft.record_final(game, outcome))
      "OK"
    }
    ["SHOW"] => sheet.write(database.state().snapshot().board.season)
    ["ASK", team] => @calls.open(database.state().snapshot(), team)
    ["DROP", team] => {
      @calls.close(team)
      "OK"
    }
    ["AUTH" | "FINAL" | "SHOW" | "ASK" | "DROP", ..] => fail Rejection.bad_request
    else => fail Rejection.unknown_command
  }
}

fn Session.check_official(self) {
  if not @is_official { fail Rejection.denied }
}

fn parse_score(words: [Str]) -> Outcome {
  match words {
    [home, away] => points.outcome_of(parse_goals(home), parse_goals(away), false)
    [home, away, "OT"] => points.outcome_of(parse_goals(home), parse_goals(away), true)
    else => fail Rejection.bad_request
  }
}

fn parse_goals(word: Str) -> Int { word.parse_digits(10) else fail Rejection.bad_request }

// Reads the rest of a sheet.
fn read_until_end(edit connection: listener.Connection) -> List<Text> {
  var lines = List<Text>()
  loop {
    line = connection.read_line(max_line_size).utf8_lossy()
    if line.trim() == "END" { return lines }
    if lines.size == sheet.max_lines { fail listener.EndReason.too_long }
    lines.push(line)
  }
}

pub fn send_goodbye(socket: net.Conn, reason: listener.EndReason) {
  match reason {
    :full => _ = Net.write(socket, "ERR full\n")
    :too_long => _ = Net.write(socket, "ERR too_long\n")
    :draining | :idle | :stopped(_) | :closed | :aborted => {}
  }
}
