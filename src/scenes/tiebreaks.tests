// Records, verdicts and the table in leagues that have tiebreaks.
import tasks
import server/scenarios { kill, start }
import /src/main { with_server }
import /test/leagues { all_level, three_way, town, town_with_records }
import ./client {
  final_word, receive, replace_league, send, sign_in, standings, version_of, with_version,
}

with scenarios

// Supplies the town with tiebreaks and records, and plays all of its games but g1.
fn play_town_until_g1(tiebreaks: Str, meeting: Str = "", version: Int = 0) {
  text = with_version(town_with_records(tiebreaks, meeting), version)
  expect send("official", "{text}\nFINAL g2 3 2 OT\nFINAL g3 1 4") == "OK\nOK\nOK"
}

// ## Records

test "each game counts once in every record, through a resend, a crash and a sheet sent back" {
  with_server(() => {
    play_town_until_g1("head_to_head", "MET hawks otters 2 3")
    expect send("official", "FINAL g3 1 4") == "OK"
    kill()
    start([])
    sign_in("later")
    shown = send("later", "SHOW")
    expect shown == """
      LEAGUE spots=2 win=2 loss=0 ot_win=2 ot_loss=1 tiebreak=head_to_head version={version_of(shown)}
      TEAM bears 32 16 12
      TEAM otters 21 9 6
      TEAM hawks 19 8 6
      TEAM wolves 12 5 4
      MET bears otters 2 1
      MET otters hawks 3 2
      MET hawks wolves 0 2
      GAME g1 otters hawks
      END
      """

    expect send("later", shown) == "OK"
    again = send("later", "SHOW")
    expect again == shown.replace("={version_of(shown)}", "={version_of(again)}")
    expect send("later", "FINAL g1 1 2") == "OK"
    expect send("fan", "TABLE").lines()[2] == "ROW 3 otters 21 by=head_to_head"
  })
}

test "a tiebreak that's added in mid-season has only the records that its sheet gives" {
  with_server(() => {
    league = "LEAGUE spots=1 win=2\nTEAM a 0\nTEAM b 2\nGAME g1 a b\nEND"
    expect send("official", "{league}\nFINAL g1 3 2") == "OK\nOK"
    with_tiebreak = send("official", "SHOW").replace(" version=", " tiebreak=head_to_head version=")
    expect send("official", with_tiebreak) == "OK"
    expect standings("official") == "TEAM a 2 0 0\nTEAM b 2 0 0\nEND"
    expect send("scoreboard", "ASK a") == "CALL a tiebreak by=bounds level="

    expect send("official", send("official", "SHOW").replace("END", "MET a b 2 0\nEND")) == "OK"
    expect receive("scoreboard") == "CALL a clinched by=bounds through="
  })
}

test "when officials send the same scores at once, each counts once in every record" {
  with_server(() => {
    expect send("official", three_way.replace("END", "GAME g2 a c\nEND")) == "OK"
    scores = [("one", "g1 3 1"), ("two", "g1 3 1"), ("three", "g2 1 2 OT"), ("four", "g2 1 2 OT")]
    for (name, _) in scores { sign_in(name) }

    replies = simulate(only: [], () => {
      tasks.map(scores, ((name, score)) => send(name, "FINAL {score}"))
    })

    expect replies == ["OK", "OK", "OK", "OK"]
    expect send("fan", "SHOW").cut('\n').1
      == "TEAM a 20 0 0\nTEAM b 20 0 0\nTEAM c 22 2 1\nTEAM d 0 0 0\n"
        + "MET a b 4 2\nMET a c 0 6\nMET b c 4 0\nMET c d 2 0\nEND"
    expect send("fan", "TABLE")
      == "ROW 1 c 22\nROW 2 a 20\nROW 3 b 20 by=head_to_head\nROW 4 d 0\nEND"
  })
}

// ## Verdicts

test "a team that can only draw level on points is alive if it would win the tiebreak" {
  with_server(() => {
    play_town_until_g1("regulation_wins,wins")
    expect send("scoreboard", "ASK hawks\nASK otters") == """
      CALL hawks alive through=g1:away miss=g1:home
      CALL otters alive through=g1:home miss=g1:away
      """

    expect send("official", "FINAL g1 1 2") == "OK"
    expect receive("scoreboard")
      == "CALL hawks clinched by=bounds through=\nCALL otters eliminated by=bounds"
    expect send("fan", "TABLE")
      == "ROW 1 bears 32\nROW 2 hawks 21\nROW 3 otters 21 by=regulation_wins\nROW 4 wolves 12\nEND"
  })
}

test "a team that would still be level after the league's tiebreaks is told tiebreak" {
  with_server(() => {
    play_town_until_g1("wins")
    expect send("fan", "ASK hawks") == "CALL hawks tiebreak by=bounds level=g1:away"
  })
}

test "head to head counts the game that's still to play" {
  with_server(() => {
    play_town_until_g1("head_to_head", "MET otters hawks 4 1")
    expect final_word("first", "hawks") == "CALL hawks eliminated by=search"
    expect final_word("second", "otters") == "CALL otters clinched by=search through=g1:home"

    play_town_until_g1("head_to_head", "MET hawks otters 2 3", version_of(send("official", "SHOW")))
    expect final_word("third", "hawks") == "CALL hawks alive through=g1:away miss=g1:home"
  })
}

test "a win in overtime doesn't bring the regulation win that a team needed" {
  with_server(() => {
    teams = "TEAM a 10 5 4\nTEAM b 8 4 4\nTEAM c 0"
    expect send(
      "official",
      "LEAGUE spots=1 win=2 tiebreak=regulation_wins\n{teams}\nGAME g1 b c\nEND",
    ) == "OK"
    expect final_word("for-b", "b") == "CALL b alive through=g1:home miss=g1:away"
    _ = final_word("for-a", "a")

    expect send("official", "FINAL g1 3 2 OT") == "OK"
    expect receive("for-a") == "CALL a tiebreak by=bounds level="
    expect receive("for-b") == "CALL b tiebreak by=bounds level="
  })
}

test "a game between two other teams can decide which teams head to head is among" {
  with_server(() => {
    expect send("official", three_way) == "OK"
    expect final_word("for-a", "a") == "CALL a alive through=g1:away miss=g1:home"
    expect final_word("for-b", "b") == "CALL b alive through=g1:home miss=g1:away"
    expect final_word("for-c", "c") == "CALL c eliminated by=search"

    expect send("official", "FINAL g1 3 1") == "OK"
    expect receive("for-a") == "CALL a eliminated by=bounds"
    expect receive("for-b") == "CALL b clinched by=bounds through="
    expect receive("for-c") == ""
  })
}

// ## The table

test "anyone may ask for the table, where teams that are still level share a rank" {
  with_server(() => {
    expect send("fan", "TABLE\nTABLE now") == "ERR no_league\nERR bad_request"
    if each(true, false) {
      play_town_until_g1("wins")
    } else {
      expect send("official", "{town}\nFINAL g2 3 2 OT\nFINAL g3 1 4") == "OK\nOK\nOK"
    }

    expect send("official", "FINAL g1 1 2") == "OK"
    expect send("fan", "TABLE")
      == "ROW 1 bears 32\nROW 2 otters 21\nROW 2 hawks 21\nROW 4 wolves 12\nEND"
  })
}

test "head to head isn't applied again to the teams that it leaves level" {
  with_server(() => {
    expect send("official", all_level) == "OK"
    expect send("fan", "TABLE") == "ROW 1 a 20\nROW 2 b 20 by=head_to_head\nROW 3 c 20 by=wins\nEND"
    expect send("fan", "ASK a\nASK b\nASK c") == """
      CALL a clinched by=bounds through=
      CALL b clinched by=bounds through=
      CALL c eliminated by=bounds
      """

    replace_league("official", all_level.replace("head_to_head,wins", "wins,head_to_head"))
    expect send("official", "ASK a") == "CALL a eliminated by=bounds"
  })
}
