// Recording a score with FINAL.
import tasks
import server/scenarios { power_loss, start }
import /src/main { with_server, with_town }
import /test/leagues { town }
import ./client { receive, send, sign_in, standings, version_of }

with scenarios

test "a final score moves the standings, and survives a power failure" {
  with_town(() => {
    expect send("official", "FINAL g1 2 3 OT") == "OK"
    version = version_of(send("official", "SHOW"))
    power_loss()
    start([])
    expect send("fan", "SHOW") == """
      LEAGUE spots=2 win=2 loss=0 ot_win=2 ot_loss=1 version={version}
      TEAM bears 30
      TEAM otters 21
      TEAM hawks 21
      TEAM wolves 10
      GAME g2 bears otters
      GAME g3 hawks wolves
      END
      """
  })
}

test "every level score is the same tie, with or without OT" {
  with_server(() => {
    league = "LEAGUE spots=1 win=2 tie=1\nTEAM a 0\nTEAM b 0\nGAME g1 a b\nEND"
    expect send("official", "{league}\nFINAL g1 2 2 OT\nFINAL g1 0 0") == "OK\nOK\nOK"
    expect send("official", "TABLE") == "ROW 1 a 1\nROW 1 b 1\nEND"
    expect send("official", "UNDO g1 5 5") == "OK"
    expect standings("official") == "TEAM a 0\nTEAM b 0\nGAME g1 a b\nEND"
  })
}

test "a rejected score is told why, and changes nothing" {
  with_server(() => {
    expect send("official", "FINAL g1 3 2\nSHOW") == "ERR no_league\nERR no_league"
    expect send("official", "{town}\nFINAL g1 3 2") == "OK\nOK"
    before = send("fan", "SHOW")
    for (request, reason) in [
      ("FINAL", "bad_request"),
      ("FINAL g2 3", "bad_request"),
      ("FINAL g2 3 -2", "bad_request"),
      ("FINAL g2 3 2 late", "bad_request"),
      ("FINAL g9 3 2", "unknown_game"),
      ("FINAL g2 2 2", "no_ties"),
      ("FINAL g1 2 3", "already_final"),
    ] {
      expect send("official", request) == "ERR {reason}"
    }

    expect send("fan", "SHOW") == before
  })
}

// ## Races and failures

test "when two officials report different winners at once, only one counts" {
  with_town(() => {
    sign_in("other")
    replies = simulate(only: [], () => {
      tasks.map(
        [("official", "3 2"), ("other", "2 3")],
        ((name, score)) => send(name, "FINAL g1 {score}"),
      )
    })

    expect replies.sorted() == ["ERR already_final", "OK"]

    standings = if replies[0] == "OK" {
      "otters 22\nTEAM hawks 19"
    } else {
      "otters 20\nTEAM hawks 21"
    }

    expect send("fan", "SHOW").contains(standings)
  })
}

test "scores for different games that come in at once are all saved, and all pushed" {
  with_town(() => {
    _ = send("scoreboard", "ASK hawks")
    scores = [("g1", "2 3"), ("g2", "3 2"), ("g3", "1 4")]
    for (game, _) in scores { sign_in(game) }

    replies = simulate(only: [], () => {
      tasks.map(scores, ((game, score)) => send(game, "FINAL {game} {score}"))
    })

    expect replies == ["OK", "OK", "OK"]
    expect receive("scoreboard").lines().last() is some(line)
      and line.starts_with("CALL hawks clinched by=bounds")

    power_loss()
    start([])
    expect send("fan", "SHOW")
      .ends_with("bears 32\nTEAM otters 20\nTEAM hawks 21\nTEAM wolves 12\nEND")
  })
}

test "whatever fails, a confirmed score is kept, and sending it again counts it once" {
  with_town(() => {
    reply = simulate(() => send("official", "FINAL g1 3 2"))
    if reply == "OK" { expect send("fan", "SHOW").contains("TEAM otters 22\n") }

    sign_in("retry")
    expect send("retry", "FINAL g1 3 2") == "OK"
    expect send("fan", "SHOW").contains("TEAM otters 22\n")

    // The retry may have found the score already there, and its OK has to be just as good.
    power_loss()
    start([])
    expect send("later", "SHOW").contains("TEAM otters 22\n")
  })
}
