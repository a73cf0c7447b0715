// Handles one connection: it reads each request, carries it out, and sends the reply.
import error
import net
import server/config
import server/listener
import server/saved_state
import ./calls { Calls }
import ./failure { Failure }
import ./official { Official }
import ./points { Outcome }
import ./rejection { Rejection }
import ./sheet { BadLine, Stale }
import ./state { Snapshot, State, database }
import ./table_rows

const max_line_size = 256
const idle_timeout = 5m  // for a connection with no open calls

pub const options: listener.Options = listener.Options {
  idle_timeout,
  read_timeout: 30s,
  request_read_timeout: 30s,
  shutdown_timeout: 4s,
  files_per_connection: 0,
  memory_per_connection: 2 << 20,  // for the examples of every team in the largest league
}

type Session { official: Official? = none, calls: Calls = Calls() }

pub fn handle_connection(edit connection: listener.Connection, tokens: config.Tokens) {
  claim after Session.respond returned reply { listener.Connection.send(bytes: "{reply}\n") called }

  // A request that failed is never told OK.
  claim before listener.Connection.send(_, bytes) {
    bytes != "OK\n" or last Session.respond returned _
  }

  // **Refused sheets.** Once a sheet has failed, for whatever reason, no request is carried out.
  claim before Session.respond {
    every Session.respond(_, _, earlier) failed _ { earlier.word_list().first() != "LEAGUE" }
  }

  var session = Session {}
  loop {
    line = session.next_request(edit connection)
    if sheet.is_blank(line) { continue }
    reply = session.respond(edit connection, line, tokens) catch e {
      failure: Failure = match e {
        Rejection(reason) => :rejected(reason)
        BadLine(bad) => :bad_sheet(bad)
        Stale(_) => :stale_sheet
        error.Error(cause) => {
          Log.line("can't save a change: {cause}")
          :down
        }
        listener.EndReason(reason) => fail reason  // The listener calls `send_goodbye`.
      }

      connection.send("{failure.reply()}\n")
      if failure.ends_connection() { return }
      continue
    }

    connection.send("{reply}\n")
  }
}

// Waits for a line, and meanwhile sends the open calls their news. A client that reads slowly skips
// ahead to the latest verdicts.
fn Session.next_request(edit self, edit connection: listener.Connection) -> Text {
  // It only waits for a change to the board that the calls have just been brought up to date with.
  claim before state.watch_after(revision) {
    last send_news(_, _, snapshot) returned _ and revision == snapshot.revision
  }

  while not @calls.is_empty() {
    snapshot = database.state().latest() else panic("a call is only opened once there's a league")
    send_news(edit @calls, edit connection, snapshot)
    if @calls.is_empty() { break }  // The last of its teams has gone.

    change = state.watch_after(snapshot.revision)
    arrived = read_unless_changed(edit connection, change) catch :closed {
      wait_while_half_closed(edit connection, @calls, change)
      continue
    }

    if arrived is some(line) { return line }
  }

  read_unless_idle(edit connection)
}

// Reads a request on a connection that has no open calls.
fn read_unless_idle(edit connection: listener.Connection) -> Text {
  connection.idle_timeout = idle_timeout
  connection.mark_idle()  // A shutdown doesn't wait for a connection that is between requests.
  connection.read_line(max_line_size).utf8_lossy()
}

// Reads a request on a connection that has open calls. Returns none if the board changes first.
fn read_unless_changed(edit connection: listener.Connection, change: saved_state.Watch) -> Text? {
  connection.idle_timeout = forever  // A scoreboard may only listen.
  connection.mark_idle()
  line = try connection.read_line_or(max_line_size, change.key, () => change.is_due())
  line.utf8_lossy()
}

// A client that has closed its sending side between requests may still be listening for a search's
// answer. This waits for the board to change if so, and otherwise ends the connection.
fn wait_while_half_closed(
  edit connection: listener.Connection,
  calls: Calls,
  change: saved_state.Watch,
) {
  if has_cut_off_request(connection) or not calls.is_any_searching() {
    fail listener.EndReason.closed
  }

  // A shutdown only interrupts a wait for input, so this one has to look out for it.
  connection.flush()
  while not listener.is_draining() {
    if connection.wait_for(change.key, 100ms, () => change.is_due()) is :condition_met { return }
  }

  fail listener.EndReason.draining
}

// A last line that never got its line feed stays in the buffer. If it's blank, it wasn't a request.
fn has_cut_off_request(connection: listener.Connection) -> Bool {
  not sheet.is_blank(connection.buffered())
}

fn send_news(edit calls: Calls, edit connection: listener.Connection, snapshot: Snapshot) {
  // **Pushes.** Every call whose team is in the league stays open and is brought up to date, and
  // each line of news is sent.
  spec league = snapshot.board.season.league
  claim if succeeds {
    every name: Text {
      if (old calls).by_team.has(name) and league.find_team(name) is not none {
        calls.is_up_to_date(snapshot, name)
      } else {
        not calls.by_team.has(name)
      }
    }
  }

  claim after Calls.news returned some(news) { listener.Connection.send(bytes: "{news}\n") called }

  names = calls.teams()
  for at, team in names {
    invariant every name: Text {
      if names[at..].has(name) {
        calls.by_team.has(name)
      } else if names.has(name) and league.find_team(name) is not none {
        calls.is_up_to_date(snapshot, name)
      } else {
        not calls.by_team.has(name)
      }
    }

    if calls.news(snapshot, team) is some(news) { connection.send("{news}\n") }
  }
}

fn Session.respond(
  edit self,
  edit connection: listener.Connection,
  line: Str,
  tokens: config.Tokens,
) -> Text {
  spec request = line.word_list()

  // **Confirming.** A league, a score or an undo only gets its reply once it has been saved, and a
  // request that's rejected has saved nothing.
  claim if succeeds and request.first() == "LEAGUE" {
    any sheet.parse(heading, _) returned parsed {
      heading == line and Official.set_league(sheet: parsed) returned _
    }
  }

  claim if succeeds and request.first() == "FINAL" {
    any Official.record_final(_, game, outcome) returned _ {
      request.size >= 2 and game == request[1] and is_score(request[2..], outcome)
    }
  }

  claim if succeeds and request.first() == "UNDO" {
    any Official.undo_final(_, game, outcome) returned _ {
      request.size >= 2 and game == request[1] and is_score(request[2..], outcome)
    }
  }

  // No other request takes a score back.
  claim before Official.undo_final(_, _, _) { request.first() == "UNDO" }

  claim if fails Rejection(_) or fails BadLine(_) or fails Stale(_) {
    not Official.set_league returned _
      and not Official.record_final returned _
      and not Official.undo_final returned _
  }

  claim if succeeds and request.first() == "ASK" {
    any Calls.open(_, _, team) returned told { request.get(1) == team and result == told }
  }

  // SHOW's season and its version come from one reading of the state.
  claim if succeeds and request.first() == "SHOW" {
    any saved_state.Database<State>.state(_) returned standings {
      standings.latest() is some(snapshot)
        and result == sheet.write(snapshot.board.season, standings.version)
    }
  }

  words = line.words().list()
  command = words.first() else fail Rejection.unknown_command
  arguments = words[1..]
  match command {
    "AUTH" => {
      @official = Official.sign_in(connection.socket, only_argument(arguments), tokens)
      "OK"
    }
    "LEAGUE" => {
      official = @signed_in()
      official.set_league(sheet.parse(line, read_until_end(edit connection, sheet.max_lines(line))))
      "OK"
    }
    "FINAL" => {
      game = arguments.first() else fail Rejection.bad_request
      official = @signed_in()
      official.record_final(game, parse_score(arguments[1..]))
      "OK"
    }
    "UNDO" => {
      game = arguments.first() else fail Rejection.bad_request
      official = @signed_in()
      official.undo_final(game, parse_score(arguments[1..]))
      "OK"
    }
    "SHOW" => {
      check_no_arguments(arguments)
      standings = database.state()
      sheet.write(standings.snapshot().board.season, standings.version)
    }
    "TABLE" => {
      check_no_arguments(arguments)
      table_rows.write(database.state().snapshot().board.season)
    }
    "ASK" => {
      team = only_argument(arguments)
      @calls.open(database.state().snapshot(), team)
    }
    "DROP" => {
      @calls.close(only_argument(arguments))
      "OK"
    }
    else => fail Rejection.unknown_command
  }
}

fn only_argument(arguments: [Str]) -> Str {
  [argument] = arguments else fail Rejection.bad_request
  argument
}

fn check_no_arguments(arguments: [Str]) {
  if not arguments.is_empty() { fail Rejection.bad_request }
}

fn Session.signed_in(self) -> Official { @official else fail Rejection.denied }

// Whether the words give the home team's goals, the away team's and perhaps "OT", for this outcome.
spec fn is_score(words: [[u8]], outcome: Outcome) -> Bool {
  (words.size == 2 or (words.size == 3 and words[2] == "OT"))
    and words[0].parse_digits(10) is some(home)
    and words[1].parse_digits(10) is some(away)
    and outcome == points.outcome_of(home, away, words.size == 3)
}

fn parse_score(words: [Str]) -> Outcome {
  spec written = words.map(word => word.bytes)
  claim if succeeds {
    is_score(written, result)
  } else {
    every outcome: Outcome { not is_score(written, outcome) }
  }

  match words {
    [home, away] => points.outcome_of(parse_goals(home), parse_goals(away), false)
    [home, away, "OT"] => points.outcome_of(parse_goals(home), parse_goals(away), true)
    else => fail Rejection.bad_request
  }
}

fn parse_goals(word: Str) -> Int { word.parse_digits(10) else fail Rejection.bad_request }

// Reads the rest of a sheet.
fn read_until_end(edit connection: listener.Connection, max_lines: Int) -> List<Text> {
  var lines = List<Text>()
  loop {
    line = connection.read_line(max_line_size).utf8_lossy()
    if line.trim() == "END" { return lines }
    if lines.size == max_lines { fail listener.EndReason.too_long }
    lines.push(line)
  }
}

pub fn send_goodbye(socket: net.Conn, reason: listener.EndReason) {
  if Failure.of_end(reason) is some(failure) { _ = Net.write(socket, "{failure.reply()}\n") }
}
