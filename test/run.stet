// Tries the built server on what a simulation can't show: the largest league with many scoreboards
// and scores that are taken back, searches that really use up their time, easy questions that come
// behind hard tiebreaks, scores that come in while a search is running, and a crowd of scoreboards
// that could use up its file descriptors.
import exec
import net
import settings
import tasks
import server/listener
import ./leagues { crowded_figures, crowded_pairs, hard_race, round_robins, town }

const token: Literal = "a-token-for-this-script"
const teams = 64
const games = 4_000
const spots = 16

fn check(holds: Bool, what: Str) {
  if not holds { panic("expected that {what}") }
}

fn next_line(edit client: listener.Connection) -> Text { client.read_line(1 << 20).utf8_lossy() }

fn request(edit client: listener.Connection, text: Str) -> Text {
  client.send("{text}\n")
  next_line(edit client)
}

// Opens a call, and returns its first verdict that isn't "searching".
fn settled_verdict(edit client: listener.Connection, team: Str) -> Text {
  var line = request(edit client, "ASK {team}")
  while line.starts_with("CALL {team} searching") { line = next_line(edit client) }

  line
}

fn with_client<E>(port: net.Port, work: fn(edit listener.Connection) fails E) {
  socket = net.connect("127.0.0.1", port)
  var client = listener.wrap_outgoing(socket.id(), 60s)
  work(edit client)
}

fn publish(port: net.Port, sheet: Str) {
  with_client(port, official => {
    check(request(edit official, "AUTH {token}") == "OK", "the token is accepted")
    (heading, some(rest)) = sheet.cut('\n') else panic("the sheet has no END")
    versioned = "{heading} version={current_version(edit official) else "0"}\n{rest}"
    check(request(edit official, versioned) == "OK", "the league is accepted")
  })
}

// Returns none if there's no league yet.
fn current_version(edit client: listener.Connection) -> Text? {
  heading = request(edit client, "SHOW")
  if heading == "ERR no_league" { return none }
  while next_line(edit client) != "END" {}

  heading.cut_text(" version=").1
}

// ## The largest league

fn starting_points(team: Int) -> Int { 8 * team }

fn teams_in(game: Int) -> (Int, Int) { (game % teams, (game + 1 + game / teams) % teams) }

// With tiebreaks, it has a line for every pair, and each team has more wins than any before it can
// reach. That leaves a fan only the points to add up.
fn largest_league(has_tiebreaks: Bool) -> Text {
  var sheet = "LEAGUE spots={spots} win=2 ot_loss=1"
  sheet.add(if has_tiebreaks { " tiebreak=wins,head_to_head,regulation_wins\n" } else { "\n" })
  for team in 0..teams {
    sheet.add("TEAM t{team} {starting_points(team)}")
    sheet.add(if has_tiebreaks { " {1_000 * team} 0\n" } else { "\n" })
  }

  for team in 0..if has_tiebreaks { teams } else { 0 } {
    for other in team + 1..teams { sheet.add("MET t{team} t{other} 2 1\n") }
  }

  for game in 0..games {
    (home, away) = teams_in(game)
    sheet.add("GAME g{game} t{home} t{away}\n")
  }

  sheet + "END"
}

// Adds up the results as a fan would, with none of the server's code.
fn puts_through(team: Int, results: Str, has_tiebreaks: Bool) -> Bool {
  var totals = List.filled_by(teams, starting_points)
  items = results.split(',').list()
  for game, item in items {
    (home, away) = teams_in(game)
    (for_home, for_away) = match item.strip_prefix("g{game}:") {
      some("home") => (2, 0)
      some("away") => (0, 2)
      some("home_ot") => (2, 1)
      some("away_ot") => (1, 2)
      else => return false
    }

    totals[home] += for_home
    totals[away] += for_away
  }

  beaten_on_wins = if has_tiebreaks {
    totals[..team].count(total => total == totals[team])
  } else {
    0
  }

  items.size == games and totals.count(total => total >= totals[team]) - beaten_on_wins <= spots
}

fn check_verdict(team: Int, line: Str, has_tiebreaks: Bool) {
  match line.words().list()[2..] {
    ["alive", through, _] | ["clinched", _, through] => {
      results = through.trim_prefix("through=")
      check(puts_through(team, results, has_tiebreaks), "t{team}'s results put it through")
    }
    ["eliminated" | "tiebreak", ..] => check(team < teams - spots, "t{team} still has a chance")
    else => panic("t{team} has no verdict")
  }
}

// Sends a request whose reply ends with END, and returns the lines before that.
fn request_lines(edit client: listener.Connection, text: Str) -> List<Text> {
  var lines = List<Text>(), line = request(edit client, text)
  while line != "END" {
    lines.push(line)
    line = next_line(edit client)
  }

  lines
}

fn try_largest_league(port: net.Port, has_tiebreaks: Bool) {
  sheet = largest_league(has_tiebreaks)
  publish(port, sheet)
  with_client(port, fan => {
    shown = request_lines(edit fan, "SHOW")
    check("{shown[1..].join("\n")}\nEND" == sheet.cut('\n').1, "the sheet is shown as it was sent")
    rows = request_lines(edit fan, "TABLE")
    check(rows.size == teams and rows[0] == "ROW 1 t63 504", "every team is ranked")
  })

  _ = tasks.map_index(teams, team => {
    with_client(
      port,
      fan => check_verdict(team, settled_verdict(edit fan, "t{team}"), has_tiebreaks),
    )
  })

  try_slips(port, sheet, has_tiebreaks)
}

// One scoreboard opens every call while some wrong scores are in, so its results lack those games.
fn try_slips(port: net.Port, sheet: Str, has_tiebreaks: Bool) {
  slips = [0, games / 2, games - 1]
  with_client(port, official => {
    check(request(edit official, "AUTH {token}") == "OK", "the token is accepted")
    for game in slips {
      check(request(edit official, "FINAL g{game} 1 0") == "OK", "the score is accepted")
    }

    with_client(port, fan => {
      var waiting = Set<Int>()
      for team in 0..teams {
        if settled_verdict(edit fan, "t{team}").contains(" through=") { waiting.add(team) }
      }

      check(waiting.size >= spots, "some teams have results")
      for game in slips {
        check(request(edit official, "UNDO g{game} 1 0") == "OK", "the score is taken back")
      }

      while not waiting.is_empty() {
        line = next_line(edit fan)
        ["CALL", name, word, ..] = line.words().list() else panic("a call has ended")
        if word == "searching" or not slips.all(game => line.contains("g{game}:")) { continue }
        team = name.trim_prefix("t").to_int() else panic("no such team")
        check_verdict(team, line, has_tiebreaks)
        waiting.swap_remove(team)
      }
    })

    shown = request_lines(edit official, "SHOW")
    check("{shown[1..].join("\n")}\nEND" == sheet.cut('\n').1, "the slips have left no trace")
  })
}

// ## Running out of time

fn try_hard_race(port: net.Port) {
  publish(port, hard_race())
  with_client(port, fan => {
    check(request(edit fan, "ASK hawks") == "CALL hawks searching", "the hawks need a search")
    check(request(edit fan, "ASK t0").starts_with("CALL t0 alive"), "others don't wait for it")
    check(next_line(edit fan) == "CALL hawks undecided", "it runs out of time")
  })

  // The server is then stopped with this search under way.
  publish(port, hard_race())
}

// ## Scores during a search

const idle_games = 2_000

// The hawks' search takes much longer than a score does, and no game between x and y can affect it.
fn busy_league() -> Text {
  var sheet = round_robins(6) + "TEAM x -5000\nTEAM y -5000\n"
  for game in 0..idle_games { sheet.add("GAME idle{game} x y\n") }

  sheet + "END"
}

// If each score restarted the search, it couldn't end until they had nearly run out.
fn try_busy_league(port: net.Port) {
  publish(port, busy_league())
  with_client(port, official => {
    check(request(edit official, "AUTH {token}") == "OK", "the token is accepted")
    with_client(port, fan => {
      var game = 0, told: Text = "CALL hawks searching"
      while told == "CALL hawks searching" {
        check(game < idle_games / 2, "a search ends while scores keep coming")
        check(request(edit official, "FINAL idle{game} 1 0") == "OK", "the score is accepted")
        told = request(edit fan, "ASK hawks")
        game += 1
      }

      check(told == "CALL hawks eliminated by=search", "its answer stands after those scores")
    })
  })
}

// ## Points before tiebreaks

// The leaders have clinched on points, as only one of a and b can pass them. The last spot is for
// the holders, or else for c if it wins. Each t may draw level with the holders, and would lose on
// head to head, but its search has to try every set of the others that might be level too.
fn tangled_league() -> Text {
  var sheet = "LEAGUE spots=3 win=2 tiebreak=head_to_head\nTEAM holders 12\nTEAM doormats -100\n"
  for i in 0..40 {
    sheet.add("TEAM t{i} 10\nMET holders t{i} 4 0\nGAME g{i} t{i} doormats\n")
  }

  sheet.add("TEAM a 12\nTEAM b 12\nTEAM c 12\nTEAM leaders 13\n")
  sheet + "GAME ab a b\nGAME last c doormats\nEND"
}

// Each search has longer than a client will wait, so none of these answers can have been behind
// one.
fn try_tangled_league(port: net.Port) {
  publish(port, tangled_league())
  with_client(port, fan => {
    told = settled_verdict(edit fan, "leaders")
    check(told.starts_with("CALL leaders clinched by=search"), "points don't wait for tiebreaks")
  })

  with_client(port, official => {
    check(request(edit official, "AUTH {token}") == "OK", "the token is accepted")
    check(request(edit official, "ASK t0") == "CALL t0 searching", "t0's search is a long one")
    check(request(edit official, "FINAL last 1 0") == "OK", "the score is accepted")
    check(next_line(edit official) == "CALL t0 eliminated by=search", "points then settle it")
  })
}

// ## Plenty of ways in

// In the crowded table, t0 and t1 get in with one ending in 16, though their searches get lost.
// The other teams and games only make it as large as a league can be.
fn crowded_league() -> Text {
  var sheet = "LEAGUE spots=6 win=2 ot_loss=1 tiebreak=wins,head_to_head\n"
  for team in 0..teams {
    sheet.add("TEAM t{team} {crowded_figures.get(team) else "-9000"}\n")
  }

  for game in 0..games {
    (home, away) = crowded_pairs.get(game) else (teams - 2, teams - 1)
    sheet.add("GAME g{game} t{home} t{away}\n")
  }

  sheet + "END"
}

// Here too, each search has longer than a client will wait.
fn try_crowded_league(port: net.Port) {
  publish(port, crowded_league())
  for team in ["t0", "t1"] {
    with_client(port, fan => {
      told = settled_verdict(edit fan, team)
      check(told.starts_with("CALL {team} alive "), "a sample doesn't wait for the searches")
    })
  }
}

// ## A script that's waiting

// Returns a client that has closed its sending side, and is waiting for a long search.
fn waiting_script(port: net.Port) -> Fan {
  publish(port, hard_race())
  socket = net.connect("127.0.0.1", port)
  var client = listener.wrap_outgoing(socket.id(), 60s)
  check(request(edit client, "ASK hawks") == "CALL hawks searching", "the hawks need a search")
  Net.shutdown(socket)
  client.idle_timeout = 500ms
  check(not is_hung_up(edit client), "the server waits for the answer")
  Fan { socket, client }
}

// ## A crowd of scoreboards

const descriptors = 1_024
const capacity = 704  // the connections that the server can hold with those
const places = 528    // the connections that may have open calls

// A connection that stays open until it's dropped.
type Fan { socket: net.Conn, client: listener.Connection }

// Adds a fan who asks about the hawks. Returns whether the call was opened.
fn join(edit fans: List<Fan>, port: net.Port) -> Bool {
  socket = net.connect("127.0.0.1", port)
  var client = listener.wrap_outgoing(socket.id(), 60s)
  reply = request(edit client, "ASK hawks")
  is_open = reply.starts_with("CALL hawks ")
  check(is_open or (reply == "ERR full" and is_hung_up(edit client)), "it's a call or a goodbye")
  fans.push(Fan { socket, client })
  is_open
}

fn is_hung_up(edit client: listener.Connection) -> Bool {
  _ = next_line(edit client) catch reason { return reason is :closed }
  false
}

fn try_crowd(port: net.Port) {
  publish(port, town)
  var fans = List<Fan>()
  opened = List.filled_by(capacity, _ => join(edit fans, port))
  with_client(port, official => {
    check(request(edit official, "AUTH {token}") == "OK", "an official gets in")
    check(request(edit official, "FINAL g2 3 2 OT") == "OK", "the score is accepted")
  })

  check(opened == List.filled_by(capacity, at => at < places), "the first {places} get calls")
  check(request(edit fans[0].client, "ASK bears").starts_with("CALL bears "), "they can open more")

  // One closes its connection, which the server needs a moment to notice, and one drops its call.
  _ = fans.remove(2)
  var tries = 0
  while not join(edit fans, port) {
    tries += 1
    check(tries < 100, "a closed connection frees its place")
    _ = tasks.sleep(100ms)
  }

  check(request(edit fans[1].client, "DROP hawks") == "OK", "the call is dropped")
  check(join(edit fans, port), "a dropped call frees its place")
  check(not join(edit fans, port), "no other place is free")

  with_client(port, official => {
    check(request(edit official, "AUTH {token}") == "OK", "an official still gets in")
    check(request(edit official, "FINAL g3 1 4") == "OK", "the next score is accepted")
  })

  check(next_line(edit fans[0].client).starts_with("CALL hawks tiebreak "), "calls stay open")
}

fn with_server<E>(search_time: Literal, work: fn(net.Port) fails E) {
  program = Env.get("PROGRAM") else panic("PROGRAM isn't set")
  port = settings.port("PORT") else panic("PORT isn't set")
  command =
    exec.any_program(program, ["--listen", "127.0.0.1:{port}", "--search-time", search_time])
  start = exec.Start {
    output: :pipe,
    error: :inherit,
    limits: [exec.ResourceLimit { resource: :files, soft: descriptors, hard: descriptors }],
    settings: [exec.EnvVar { name: "TOKENS", value: "ann:{token}" }],
  }

  :started(server) = exec.start(command, start) else panic("the server didn't start")
  if Exec.stream(server, :output)?.next() is none { panic("the server didn't start") }

  work(port)

  // A client that held it up would do so for over 3 s.
  check(exec.stop(server, :term, 2s) is :exited(0), "the server stops cleanly, and at once")
}

fn main() {
  with_server("2s", port => try_crowd(port))
  with_server("2s", port => {
    try_largest_league(port, has_tiebreaks: false)
    try_largest_league(port, has_tiebreaks: true)
    try_busy_league(port)
    try_hard_race(port)
  })

  var scripts = List<Fan>()  // These are still connected when the server is stopped.
  with_server("10m", port => {
    try_tangled_league(port)
    try_crowded_league(port)
    scripts.push(waiting_script(port))
  })
}
