// Taking a score back with UNDO.
import tasks
import server/scenarios { kill, power_loss, send_sigterm, set_disk_fault, start }
import /src/main { restart_on, with_server, with_town }
import /test/leagues { town, town_with_records }
import ./client { receive, reply_before_hang_up, send, sign_in, standings }

with scenarios

test "a score that's taken back leaves its game to be played, in its old place, with any score" {
  with_town(() => {
    expect send("official", "FINAL g2 3 2 OT\nUNDO g2 3 2 OT") == "OK\nOK"
    expect standings("official") == """
      TEAM bears 30
      TEAM otters 20
      TEAM hawks 19
      TEAM wolves 10
      GAME g1 otters hawks
      GAME g2 bears otters
      GAME g3 hawks wolves
      END
      """
    expect send("fan", "ASK hawks").starts_with("CALL hawks alive ")

    expect send("official", "FINAL g2 2 3 OT") == "OK"
    expect send("official", "TABLE")
      == "ROW 1 bears 31\nROW 2 otters 22\nROW 3 hawks 19\nROW 4 wolves 10\nEND"

    before = send("official", "SHOW")
    expect send("official", "UNDO g2 3 2 OT\nUNDO g2 2 3\nUNDO g1 3 1")
      == "ERR other_score\nERR other_score\nERR not_final"
    expect send("official", "SHOW") == before
    expect send("official", "UNDO g2 4 5 OT\nUNDO g2 4 5 OT") == "OK\nERR not_final"
  })
}

test "a rejected UNDO is told why as a FINAL would be, and changes nothing" {
  with_server(() => {
    expect send("official", "UNDO g2 3 2 OT") == "ERR no_league"
    expect send("official", "{town}\nFINAL g2 3 2 OT") == "OK\nOK"
    before = send("official", "SHOW")
    for (request, reason) in [
      ("UNDO g9 1 0", "unknown_game"),
      ("UNDO g9 2 2", "unknown_game"),
      ("UNDO", "bad_request"),
      ("UNDO g2", "bad_request"),
      ("UNDO g2 3 x", "bad_request"),
      ("UNDO g2 3 2 late", "bad_request"),
      ("UNDO g2 2 2", "no_ties"),
      ("UNDO g1 2 2", "no_ties"),
    ] {
      expect send("official", request) == "ERR {reason}"
    }

    expect reply_before_hang_up("fan", "UNDO g2 3 2 OT\n") == "ERR denied"
    expect send("official", "SHOW") == before and before.contains("TEAM bears 32\n")
  })
}

test "an UNDO restores every record and survives a crash, but can't reach back past a sheet" {
  with_server(() => {
    league = town_with_records("head_to_head", "MET otters hawks 3 2")
    expect send("official", "{league}\nFINAL g2 3 2 OT\nFINAL g3 4 1\nUNDO g2 3 2 OT")
      == "OK\nOK\nOK\nOK"
    if each(true, false) { kill() } else { power_loss() }
    start([])
    sign_in("later")
    expect standings("later") == """
      TEAM bears 30 15 12
      TEAM otters 20 9 6
      TEAM hawks 21 9 7
      TEAM wolves 10 4 3
      MET otters hawks 3 2
      MET hawks wolves 2 0
      GAME g1 otters hawks
      GAME g2 bears otters
      END
      """

    expect send("later", send("later", "SHOW")) == "OK"
    expect send("later", "UNDO g3 4 1") == "ERR unknown_game"
    expect standings("later").contains("TEAM hawks 21 9 7\n")
  })
}

// ## Races and failures

test "when two officials take back a score at once, as a third sends another, each counts once" {
  with_town(() => {
    expect send("official", "FINAL g1 3 2") == "OK"
    _ = send("scoreboard", "ASK hawks")
    requests = [("one", "UNDO g1 3 2"), ("two", "UNDO g1 4 1"), ("three", "FINAL g3 4 1")]
    for (name, _) in requests { sign_in(name) }

    replies =
      simulate(only: [], () => tasks.map(requests, ((name, request)) => send(name, request)))

    expect replies[..2].sorted() == ["ERR not_final", "OK"] and replies[2] == "OK"
    expect standings("fan")
      == "TEAM bears 30\nTEAM otters 20\nTEAM hawks 21\nTEAM wolves 10\n"
        + "GAME g1 otters hawks\nGAME g2 bears otters\nEND"
    expect receive("scoreboard").lines().last() is some(line)
      and line.starts_with("CALL hawks alive through=g1:away,g2:")
  })
}

test "an UNDO that comes in as another official corrects the score never takes back the right one" {
  with_town(() => {
    expect send("official", "FINAL g1 3 2") == "OK"
    sign_in("other")
    (to_correction, to_other) = simulate(only: [], () => {
      tasks.all(
        () => send("official", "UNDO g1 3 2\nFINAL g1 2 3"),
        () => send("other", "UNDO g1 3 2"),
      )
    })

    expect to_other is "OK" | "ERR not_final" | "ERR other_score"
    expect to_correction == if to_other == "OK" { "ERR not_final\nOK" } else { "OK\nOK" }
    expect standings("fan").contains("TEAM otters 20\nTEAM hawks 21\n")
  })
}

test "whatever fails, a confirmed UNDO is kept, and so is every other score" {
  with_town(() => {
    expect send("official", "FINAL g1 3 2\nFINAL g3 1 4") == "OK\nOK"
    undone = "TEAM bears 30\nTEAM otters 20\nTEAM hawks 19\nTEAM wolves 12\n"
      + "GAME g1 otters hawks\nGAME g2 bears otters\nEND"
    reply = simulate(() => send("official", "UNDO g1 3 2"))

    // Without an OK, either answer to a retry means that the score has gone for good.
    if reply != "OK" {
      sign_in("retry")
      expect send("retry", "UNDO g1 3 2") is "OK" | "ERR not_final"
    }

    restart_on("data")
    expect standings("official") == undone
  })
}

test "when the disk is full, an UNDO gets down and the score stays" {
  with_town(() => {
    expect send("official", "FINAL g1 3 2") == "OK"
    send_sigterm()
    set_disk_fault(:full)
    start([])

    sign_in("later")
    expect reply_before_hang_up("later", "UNDO g1 3 2\n") == "ERR down"
    expect standings("fan").contains("TEAM otters 22\n")
  })
}
