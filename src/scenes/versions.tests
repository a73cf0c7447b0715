// Which sheets may replace the league: only those with the current version.
import tasks
import server/scenarios { kill, start }
import /src/main { restart_on, with_server, with_town }
import /src/points { Outcome }
import /test/leagues { hidden_elimination, town }
import ./client {
  final_word, goals, receive, refusal_of, replace_league, send, sign_in, standings, version_of,
  with_version,
}

with scenarios

test "reloading the season's file is refused, and wipes no score" {
  with_town(() => {
    expect send("official", "FINAL g2 3 2") == "OK"
    shown = send("official", "SHOW")
    expect shown.contains("TEAM bears 32\n") and not shown.contains("g2")
    expect send("scoreboard", "ASK hawks").starts_with("CALL hawks alive ")

    expect refusal_of(town) == "ERR stale"
    expect send("fan", "SHOW") == shown
    expect receive("scoreboard") == ""
  })
}

test "a new season needs SHOW's version, even with no scores in and after a restart" {
  with_town(() => {
    expect send("official", "FINAL g2 3 2") == "OK"
    expect send("official", send("official", "SHOW")) == "OK"
    expect refusal_of(town) == "ERR stale"
    restart_on("data")
    expect refusal_of(town) == "ERR stale"

    new_season = with_version(town, version_of(send("official", "SHOW")))
    expect send("official", new_season) == "OK"
    expect standings("fan") == town.cut('\n').1
    expect refusal_of(new_season) == "ERR stale"
  })
}

test "a sheet from before another official's score is refused, and the newer one is accepted once" {
  with_town(() => {
    expect send("official", "FINAL g2 3 2 OT") == "OK"
    older = send("official", "SHOW")
    sign_in("other")
    expect send("other", "FINAL g3 1 4") == "OK"
    expect send("scoreboard", "ASK hawks").starts_with("CALL hawks tiebreak ")

    expect refusal_of(older.replace("otters 21", "otters 20")) == "ERR stale"
    expect receive("scoreboard") == ""
    newer = send("official", "SHOW")
    expect version_of(newer) != version_of(older)
    expect newer.cut('\n').1
      == "TEAM bears 32\nTEAM otters 21\nTEAM hawks 19\nTEAM wolves 12\nGAME g1 otters hawks\nEND"

    corrected = newer.replace("otters 21", "otters 20")
    expect send("official", corrected) == "OK"
    expect receive("scoreboard") == "CALL hawks alive through=g1:away miss=g1:home"
    expect refusal_of(corrected) == "ERR stale"
  })
}

test "a sheet from before an UNDO is stale, even if the standings are back where they were" {
  with_town(() => {
    before_score = send("official", "SHOW")
    expect send("official", "FINAL g1 3 2") == "OK"
    before_undo = send("official", "SHOW")
    expect send("official", "UNDO g1 4 1") == "OK"
    expect refusal_of(before_undo) == "ERR stale"
    expect refusal_of(before_score) == "ERR stale"
  })
}

test "a resent score, a rejected one and a crash leave a sheet good" {
  with_town(() => {
    expect send("official", "FINAL g2 3 2 OT") == "OK"
    shown = send("official", "SHOW")
    expect send("official", "FINAL g2 5 4 OT\nFINAL g2 0 1") == "OK\nERR already_final"

    kill()
    start([])
    sign_in("later")
    expect send("later", "SHOW") == shown
    expect send("later", shown) == "OK"
  })
}

test "a search leaves a sheet good" {
  with_server(() => {
    shown = send("official", "{hidden_elimination}\nSHOW").trim_prefix("OK\n")
    expect final_word("scoreboard", "hawks") == "CALL hawks eliminated by=search"
    expect send("official", shown) == "OK"
  })
}

test "a sheet is stale once the same league has been sent again, but a new server takes it" {
  with_town(() => {
    kept = send("official", "SHOW")
    replace_league("official", town)
    kill()
    start([])
    sign_in("later")
    expect send("later", kept) == "ERR stale"

    restart_on("elsewhere")
    expect send("official", "{kept}\n{kept}") == "OK\nERR stale"
  })
}

test "a mistake in an old sheet is reported before its age" {
  with_town(() => {
    shown = send("official", "SHOW")
    expect send("official", "FINAL g1 2 0") == "OK"
    version = "version={version_of(shown)}"
    for (right, wrong, reply) in [
      ("g1 otters hawks", "g1 otters lions", "ERR unknown_team line=6"),
      (version[..], "version=x", "ERR bad_request line=1"),
      ("LEAGUE", "LEAGUE {version}", "ERR duplicate line=1"),
    ] {
      expect refusal_of(shown.replace(right, wrong)) == reply
    }
  })
}

// ## Races and failures

test "when two officials send back the same version at once, only one is accepted" {
  with_town(() => {
    sign_in("other")
    shown = send("official", "SHOW")
    replies = simulate(only: [], () => {
      tasks.map(
        [("official", "otters 21"), ("other", "otters 22")],
        ((name, otters)) => send(name, shown.replace("otters 20", otters)),
      )
    })

    expect replies.sorted() == ["ERR stale", "OK"]
    expect send("fan", "SHOW").contains(if replies[0] == "OK" { "otters 21" } else { "otters 22" })
  })
}

test "a score that comes in at the same time as a sheet is never lost" {
  with_town(() => {
    sign_in("other")
    corrected = send("official", "SHOW").replace("bears 30", "bears 29")
    (to_sheet, to_score) = simulate(only: [], () => {
      tasks.all(() => send("official", corrected), () => send("other", "FINAL g3 1 4"))
    })

    shown = send("fan", "SHOW")
    expect to_score == "OK" and shown.contains("TEAM wolves 12\n")
    expect to_sheet == if shown.contains("TEAM bears 29\n") { "OK" } else { "ERR stale" }
  })
}

test "whatever fails, a score and its version are saved together" {
  with_town(() => {
    before = send("fan", "SHOW")
    _ = simulate(() => send("official", "FINAL g1 3 2"))

    restart_on("data")
    has_score = send("official", "SHOW").contains("TEAM otters 22\n")
    expect send("official", before) == if has_score { "ERR stale" } else { "OK" }
  })
}

// ## Any series of changes

type Step = score(Outcome) | send_back(age: u8) | reload | new_season | power_cut | new_server
type Steps = List<Step> where it.size <= 8

fn first_game(shown: Str) -> Text? {
  line = try shown.lines().first_where(line => line.starts_with("GAME "))
  line.words().get(1)
}

test "a sheet is accepted just if SHOW gave its version, and nothing has changed since" (
  steps: Steps,
) {
  set_time_limit(120s)
  with_town(() => {
    // What SHOW gave after each change, newest first.
    var sheets: List<Text> = [send("official", "SHOW")], folder: Text = "data"
    for at, step in steps {
      has_changed = match step {
        :score(outcome) => {
          game = first_game(sheets[0]) else continue
          request = "FINAL {game} {goals(outcome)}"
          expect send("official", request) == if outcome is :tie { "ERR no_ties" } else { "OK" }
          outcome is not :tie
        }
        :send_back(age) => {
          is_newest = age % sheets.size == 0
          text = sheets[age % sheets.size]
          expect if is_newest {
            send("official", text) == "OK"
          } else {
            refusal_of(text) == "ERR stale"
          }

          is_newest
        }
        :reload => {
          expect refusal_of(town) == "ERR stale"
          false
        }
        :new_season => {
          expect send("official", with_version(town, version_of(sheets[0]))) == "OK"
          true
        }
        :power_cut => {
          restart_on(folder)
          false
        }
        :new_server => {
          folder = "data{at}"
          restart_on(folder)
          expect send("official", sheets[sheets.size - 1]) == "OK"
          true
        }
      }

      shown = send("official", "SHOW")
      if has_changed {
        expect sheets.all(earlier => version_of(earlier) != version_of(shown))
        sheets.insert(0, shown)
      } else {
        expect shown == sheets[0]
      }
    }
  })
}
