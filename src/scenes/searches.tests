// The questions that the bounds leave to a search.
import random
import sim
import tasks
import server/scenarios { move_clock, power_loss, send_sigterm, set_disk_fault, start, wait }
import /src/fixtures
import /src/main { restart_on, with_server }
import /src/model
import /src/questions { Question }
import /src/scoreboard
import /src/season { Season }
import /src/sheet
import /test/leagues { all_level, crowded_figures, crowded_table, hard_race, hidden_elimination }
import ./client { final_word, receive, replace_league, send, sign_in, version_of, with_version }

with scenarios

test "a search settles what the bounds can't, and its answer outlasts a score and a restart" {
  with_server(() => {
    expect send("official", hidden_elimination) == "OK"
    expect final_word("scoreboard", "hawks") == "CALL hawks eliminated by=search"
    expect send("official", "FINAL g2 1 0") == "OK"
    expect receive("scoreboard") == ""

    power_loss()
    start([])
    expect final_word("another", "hawks") == "CALL hawks eliminated by=search"
  })
}

test "a search's answer outlasts a later slip, and is searched for again if it rested on the score" {
  with_server(() => {
    expect send("official", hidden_elimination) == "OK"
    expect final_word("scoreboard", "hawks") == "CALL hawks eliminated by=search"
    expect send("official", "FINAL g2 1 0\nUNDO g2 1 0") == "OK\nOK"
    expect receive("scoreboard") == ""

    // After a restart, the search begins with the score in.
    expect send("official", "FINAL g2 1 0") == "OK"
    restart_on("data")
    expect final_word("another", "hawks") == "CALL hawks eliminated by=search"
    expect send("official", "UNDO g2 1 0") == "OK"
    expect receive("another") == "CALL hawks searching\nCALL hawks eliminated by=search"
  })
}

test "even the 64th team's question is searched, before anyone asks" {
  with_server(() => {
    others = List.filled_by(61, i => "TEAM t{i} 0").join("\n")
    race = "TEAM bears 10\nTEAM otters 10\nTEAM hawks 11\nGAME g1 bears otters"
    expect send("official", "LEAGUE spots=1 win=2\n{others}\n{race}\nEND") == "OK"
    wait(1s)
    expect send("fan", "ASK hawks") == "CALL hawks eliminated by=search"
  })
}

test "a search never answers for a league that has replaced its own" {
  with_server(() => {
    sign_in("other")
    easier = hidden_elimination.replace("hawks 11", "hawks 12")

    // With the clock set back, versions go up by one, so two sheets can be sent in one write.
    expect send("official", all_level) == "OK"
    version = version_of(send("official", "SHOW"))
    move_clock(-1h)
    sheets = "{with_version(hidden_elimination, version)}\n{with_version(easier, version + 1)}"
    (reply, _) = simulate(only: [], () => {
      tasks.all(() => send("official", sheets), () => send("other", "FINAL g2 1 0"))
    })

    // The score may have come between them.
    if reply == "OK\nERR stale" {
      replace_league("other", easier)
    } else {
      expect reply == "OK\nOK"
    }

    expect final_word("scoreboard", "hawks").starts_with("CALL hawks tiebreak by=search level=g1:")
  })
}

test "questions are still settled when the disk is full, though no score can be saved" {
  with_server(() => {
    expect send("official", hidden_elimination) == "OK"
    send_sigterm()
    set_disk_fault(:full)
    start([])

    sign_in("later")
    expect send("later", "FINAL g1 1 0") == "ERR down"
    expect final_word("scoreboard", "hawks") == "CALL hawks eliminated by=search"
  })
}

// ## Running out of time

test "a search that runs out of time answers undecided" {
  // The hawks have two questions, and each stop counts twice: in the search and in its helper.
  sim.allow_panics(4)
  with_server(() => {
    expect send("official", hard_race()) == "OK"
    expect final_word("scoreboard", "hawks") == "CALL hawks undecided"
  })
}

test "a search on tiebreaks that runs out of time answers undecided" {
  sim.allow_panics(4)
  with_server(() => {
    // The hawks would lose on head to head, whichever of the 40 others draw level with them too.
    others = List.filled_by(40, i => "TEAM t{i} 10\nMET t{i} bears 9 0\nGAME g{i} t{i} last")
    teams = "TEAM hawks 12\nTEAM bears 12\nTEAM last -100\nMET bears hawks 4 0\n{others.join("\n")}"
    expect send("official", "LEAGUE spots=1 win=2 tiebreak=head_to_head\n{teams}\nEND") == "OK"
    expect final_word("scoreboard", "hawks") == "CALL hawks undecided"
  })
}

// ## Teams with plenty of ways in

// Supplies the league, and returns the word for each team's verdict, whose examples have to work.
fn verdicts_in(season: Season) -> List<Text> {
  teams = season.league.teams.size
  sim.allow_panics(4 * teams)  // Any of them may have two searches that run out of time.
  expect send("official", sheet.write(season, 0)) == "OK"
  wait(1m)
  List.filled_by(teams, team => {
    line = send("fan", "ASK t{team}")
    expect scoreboard.still_works(season, team, line)
    line.words().get(2) else panic("there's no verdict")
  })
}

test "in a crowded table, a team that one ending in 16 puts through is alive" {
  set_time_limit(120s)
  with_server(() => {
    for team, word in verdicts_in(fixtures.season_from(crowded_table(crowded_figures))) {
      match team {
        5 | 7 => expect word == "eliminated"
        10 | 14 => expect word is "alive" | "undecided"
        else => expect word == "alive"
      }
    }
  })
}

test "however a crowded table is shuffled, only a call closer than one in 100 is undecided" {
  set_time_limit(120s)
  var rng = random.new(each(0..20)), figures = copy crowded_figures
  rng.shuffle(edit figures[2..])
  season = fixtures.season_from(crowded_table(figures, spots: rng.between(5, 7)))
  with_server("50ms", () => {
    for team, word in verdicts_in(season) {
      expect word != "searching"
      if word != "undecided" { continue }
      through = model.count_in_sample(season, Question { team, goal: :through }, 1_000, edit rng)
      expect through < 10 or through > 990
    }
  })
}
