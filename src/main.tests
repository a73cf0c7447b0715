// These tests run the real main on a simulated network, disk and clock.
import net
import random
import sim
import tasks
import server/scenarios { close, power_loss, start, wait, write_bytes }
import /test/leagues { hard_race, town }
import ./board { Board }
import ./fixtures
import ./scenes/client {
  goals, is_closed, replace_league, send, send_as_new_official, sign_in, standings, token,
}
import ./scoreboard { Scoreboard }
import ./season { Season }
import ./sheet
import ./verdict

with scenarios

const usual_search_time = "500ms"

fn settings_with(search_time: Str) -> List<Text> {
  ["--listen", "127.0.0.1:8090", "--search-time", search_time, "TOKENS=ann:{token}"]
}

// Starts the server, and signs in the connection named "official".
pub fn with_server(search_time: Str = usual_search_time, scenario: fn()) {
  scenarios.run(main, settings: settings_with(search_time), () => {
    sign_in("official")
    scenario()
  })
}

pub fn with_town(scenario: fn()) {
  with_server(() => {
    expect send("official", town) == "OK"
    scenario()
  })
}

// Starts a server that can hold only this many connections, and gives it the town's league.
pub fn with_small_server(capacity: Int, scenario: fn()) {
  scenarios.run(
    () => {
      run(listener.Options { ..talk.options, max_connections: capacity })
      0
    },
    settings: settings_with(usual_search_time),
    () => {
      send_as_new_official(town)
      scenario()
    },
  )
}

// Starts the server again, on this folder's data.
pub fn restart_on(folder: Str) {
  power_loss()
  start(["--listen", "127.0.0.1:8090", "--data", folder])
  close("official")
  sign_in("official")
}

// ## Room for officials

test "when several scoreboards ask for the last place at once, only one gets it" {
  with_small_server(8, () => {
    for at in 0..5 {
      expect send("early{at}", "ASK hawks").starts_with("CALL hawks ")
    }

    replies = simulate(only: [], () => tasks.map_index(2, at => send("late{at}", "ASK wolves")))
    expect replies.sorted() == ["CALL wolves eliminated by=bounds", "ERR full"]
    send_as_new_official("FINAL g3 1 4")
  })
}

test "with no place free, a wrong ASK still gets its own error, and SHOW still works" {
  with_small_server(4, () => {
    for at in 0..3 {
      expect send("early{at}", "ASK hawks").starts_with("CALL hawks ")
    }

    expect send("late", "ASK lions\nASK\nASK hawks bears")
      == "ERR unknown_team\nERR bad_request\nERR bad_request"
    expect send("late", "SHOW").ends_with("END")
    expect send("late", "ASK hawks\nSHOW") == "ERR full"
  })
}

test "a scoreboard that's cut off partway through a request gives up its place" {
  with_small_server(2, () => {
    expect send("first", "ASK hawks").starts_with("CALL hawks ")
    _ = write_bytes("first", "ASK be", 1s)
    expect send("second", "ASK hawks") == "ERR full"
    wait(31s)
    expect send("third", "ASK hawks").starts_with("CALL hawks ")
  })
}

type Club = hawks | wolves
type Move = ask(Club) | drop(Club) | leave | be_hung_up_on | overrun | remove_wolves
type Moves = List<(u8, Move)> where it.size <= 12

test "whatever scoreboards do, an ASK is refused just if no place is free, and an official gets in" (
  moves: Moves,
) {
  set_time_limit(120s)
  with_small_server(9, () => {
    // What each of eight scoreboards has asked about. They begin by taking all six places.
    var calls = List.filled(8, Set<Club>()), has_wolves = true
    rush: List<(u8, Move)> = List.filled_by(8, at => (u8(at), :ask(Club.all[at % 2])))
    for (number, move) in rush + moves {
      who = Int(number) % 8
      name = "scoreboard{who}"
      expect not is_closed(name)  // This also reads its news.
      match move {
        :ask(club) => {
          reply = write_bytes(name, "ASK {club.name}\n", 1s)
          if club is :wolves and not has_wolves {
            expect reply.bytes() == "ERR unknown_team\n" and not reply.is_closed()
          } else if calls[who].is_empty() and calls.count(open => not open.is_empty()) == 6 {
            expect reply.bytes() == "ERR full\n" and reply.is_closed()
          } else {
            expect reply.bytes().starts_with("CALL {club.name} ") and not reply.is_closed()
            calls[who].add(club)
          }
        }
        :drop(club) => {
          expect send(name, "DROP {club.name}") == "OK"
          calls[who].swap_remove(club)
        }
        :leave | :be_hung_up_on | :overrun => {
          if move is :be_hung_up_on { expect send(name, "HELLO") == "ERR unknown_command" }
          if move is :overrun { expect send(name, "A".repeat(300)) == "ERR too_long" }
          close(name)
          calls[who] = Set()
        }
        :remove_wolves => {
          sign_in("official")
          replace_league("official", town.replace("wolves", "foxes"))
          close("official")
          has_wolves = false
          for edit open in calls { open.swap_remove(:wolves) }
        }
      }

      send_as_new_official("FINAL g2 3 2 OT")
    }

    for who, open in calls {
      if not open.is_empty() { expect not is_closed("scoreboard{who}") }
    }
  })
}

// ## Clients that close their sending side

// Connects, sends the text and closes the sending side, as a pipe does.
fn pipe(text: Str) -> net.Conn {
  socket = net.connect("127.0.0.1", scenarios.port)
  expect Net.write(socket, text) is :sent
  Net.shutdown(socket)
  socket
}

// Returns all that the server sends. It has to hang up within the time.
fn lines_until_hang_up(socket: net.Conn, time: Duration) -> List<Text> {
  var client = listener.wrap_outgoing(socket.id(), time), lines = List<Text>()
  began = Clock.monotonic()
  loop {
    line = client.read_line(1 << 20) catch :closed { break }
    lines.push(line.utf8_lossy())
  }

  expect Clock.monotonic() - began < time
  lines
}

const level_race = """
  LEAGUE spots=1 win=2
  TEAM a 10
  TEAM b 10
  TEAM c 10
  TEAM x 0
  TEAM y 0
  GAME g1 b c
  GAME g2 x y
  END
  """

test "a one-line script hears its search's answer, and is hung up on at once if it needs none" {
  with_server(() => {
    told = lines_until_hang_up(pipe("AUTH {token}\n{level_race}\nASK a\n"), 1s)
    expect told.filter(line => line != "CALL a searching")
      == ["OK", "OK", "CALL a eliminated by=search"]
    expect lines_until_hang_up(pipe("ASK x\n"), 50ms) == ["CALL x eliminated by=bounds"]
  })
}

// Draws a close race in which some team has to wait for a search.
fn race_to_search(has_tiebreaks: Bool, edit rng: random.Rng) -> Season {
  loop {
    season = fixtures.close_race(rng.below(1 << 40), has_tiebreaks)
    board = Board(season)
    for team in 0..season.league.teams.size {
      if verdict.of(board, team) is :searching(_) { return season }
    }
  }
}

test "whatever league and scores a script sends, its last line for each team is the right verdict" (
  seed: Int,
  has_tiebreaks: Bool,
) {
  set_time_limit(120s)
  with_server(() => {
    var rng = random.new(seed)
    var season = race_to_search(has_tiebreaks, edit rng)
    var script = "AUTH {token}\n{sheet.write(season, 0)}\n"
    for team in season.league.teams { script.add("ASK {team.name}\n") }
    while season.finals.has(none) and rng.chance(0.4) {
      (game, outcome) = fixtures.next_score(season, edit rng)
      script.add("FINAL g{game} {goals(outcome)}\n")
      _ = season.record(game, outcome)
    }

    var board = Scoreboard()
    board.hear_all(season, lines_until_hang_up(pipe(script), 1s).filter(line => line != "OK"))
  })
}

// In a simulation, each of the hawks' two questions stays open until its sample has been taken.
fn with_hard_race(scenario: fn()) {
  sim.allow_panics(4)
  with_small_server(4, () => {
    sign_in("official")
    replace_league("official", hard_race())
    close("official")
    scenario()
  })
}

test "scripts that are waiting hold their places, until undecided ends the wait" {
  with_hard_race(() => {
    scripts = ["", "\n", " "].map(blank => pipe("ASK t0\nASK hawks\n{blank}"))
    wait(20ms)
    expect send("late", "ASK t0") == "ERR full"
    for script in scripts {
      expect lines_until_hang_up(script, 1s)[1..]
        == ["CALL hawks searching", "CALL hawks undecided"]
    }

    expect send("later", "ASK t0").starts_with("CALL t0 alive ")
  })
}

test "a script that has dropped its call, or is cut off in a request, is hung up on at once" {
  with_hard_race(() => {
    ending = each("DROP hawks\n", "FINAL g1 3 2", "LEAGUE spots=1 win=2\nTEAM a 0\n")
    told = lines_until_hang_up(pipe("AUTH {token}\nASK hawks\n{ending}"), 50ms)
    expect told[..2] == ["OK", "CALL hawks searching"]
    expect told[2..].join("") == if ending.starts_with("DROP") { "OK" } else { "" }
    expect standings("fan") == hard_race().cut('\n').1
  })
}
