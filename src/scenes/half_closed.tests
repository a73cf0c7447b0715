// Clients that close their sending side, as a script does.
import net
import random
import sim
import server/listener
import server/scenarios { close, wait }
import /src/board { Board }
import /src/fixtures
import /src/main { with_server, with_small_server }
import /src/scoreboard { Scoreboard }
import /src/season { Season }
import /src/sheet
import /src/verdict
import /test/leagues { crowded_figures, crowded_table, hard_race, town }
import ./client { goals, replace_league, send, sign_in, standings, token, version_of, with_version }

with scenarios

// Connects, sends the text and closes the sending side, as a pipe does.
fn pipe(text: Str) -> net.Conn {
  socket = net.connect("127.0.0.1", scenarios.port)
  expect Net.write(socket, text) is :sent
  Net.shutdown(socket)
  socket
}

// Returns all that the server sends. It has to hang up within the time.
fn lines_until_hang_up(socket: net.Conn, time: Duration) -> List<Text> {
  var client = listener.wrap_outgoing(socket.id(), time), lines = List<Text>()
  began = Clock.monotonic()
  loop {
    line = client.read_line(1 << 20) catch :closed { break }
    lines.push(line.utf8_lossy())
  }

  expect Clock.monotonic() - began < time
  lines
}

const level_race = """
  LEAGUE spots=1 win=2
  TEAM a 10
  TEAM b 10
  TEAM c 10
  TEAM x 0
  TEAM y 0
  GAME g1 b c
  GAME g2 x y
  END
  """

test "a one-line script hears its search's answer, and is hung up on at once if it needs none" {
  with_server(() => {
    told = lines_until_hang_up(pipe("AUTH {token}\n{level_race}\nASK a\n"), 1s)
    expect told.filter(line => line != "CALL a searching")
      == ["OK", "OK", "CALL a eliminated by=search"]
    expect lines_until_hang_up(pipe("ASK x\n"), 50ms) == ["CALL x eliminated by=bounds"]
  })
}

// Draws a close race in which some team has to wait for a search.
fn race_to_search(has_tiebreaks: Bool, edit rng: random.Rng) -> Season {
  loop {
    season = fixtures.close_race(rng.below(1 << 40), has_tiebreaks)
    board = Board(season)
    for team in 0..season.league.teams.size {
      if verdict.of(board, team) is :searching(_) { return season }
    }
  }
}

test "whatever league and scores a script sends, its last line for each team is the right verdict" (
  seed: Int,
  has_tiebreaks: Bool,
) {
  set_time_limit(120s)
  with_server(() => {
    var rng = random.new(seed)
    var season = race_to_search(has_tiebreaks, edit rng)
    var script = "AUTH {token}\n{sheet.write(season, 0)}\n"
    for team in season.league.teams { script.add("ASK {team.name}\n") }
    while season.finals.has(none) and rng.chance(0.4) {
      (game, outcome) = fixtures.next_score(season, edit rng)
      script.add("FINAL g{game} {goals(outcome)}\n")
      _ = season.record(game, outcome)
    }

    var board = Scoreboard()
    board.hear_all(season, lines_until_hang_up(pipe(script), 1s).filter(line => line != "OK"))
  })
}

// In a simulation, each of the hawks' two questions stays open until its sample has been taken.
fn with_hard_race(scenario: fn()) {
  sim.allow_panics(4)
  with_small_server(4, () => {
    sign_in("official")
    replace_league("official", hard_race())
    close("official")
    scenario()
  })
}

test "scripts that are waiting hold their places, until undecided ends the wait" {
  with_hard_race(() => {
    scripts = ["", "\n", " "].map(blank => pipe("ASK t0\nASK hawks\n{blank}"))
    wait(20ms)
    expect send("late", "ASK t0") == "ERR full"
    for script in scripts {
      expect lines_until_hang_up(script, 1s)[1..]
        == ["CALL hawks searching", "CALL hawks undecided"]
    }

    expect send("later", "ASK t0").starts_with("CALL t0 alive ")
  })
}

test "a script that's waiting is told when its team has gone, and is then hung up on" {
  // Any team may have two searches that run out of time.
  sim.allow_panics(4 * crowded_figures.size)
  with_server(() => {
    shown = send("official", "{crowded_table(crowded_figures)}\nSHOW").trim_prefix("OK\n")
    script = pipe("ASK t10\n")
    wait(20ms)
    expect send("official", with_version(town, version_of(shown))) == "OK"
    expect lines_until_hang_up(script, 50ms) == ["CALL t10 searching", "GONE t10"]
  })
}

test "a script that has dropped its call, or is cut off in a request, is hung up on at once" {
  with_hard_race(() => {
    ending = each("DROP hawks\n", "FINAL g1 3 2", "LEAGUE spots=1 win=2\nTEAM a 0\n")
    told = lines_until_hang_up(pipe("AUTH {token}\nASK hawks\n{ending}"), 50ms)
    expect told[..2] == ["OK", "CALL hawks searching"]
    expect told[2..].join("") == if ending.starts_with("DROP") { "OK" } else { "" }
    expect standings("fan") == hard_race().cut('\n').1
  })
}
