// How requests are read, and when a connection is closed.
import server/scenarios { wait, write_bytes }
import /src/main { with_server, with_town }
import /test/leagues { town }
import ./client { is_closed, receive, replace_league, reply_before_hang_up, send, sign_in, token }

with scenarios

test "a line may end in a carriage return and a line feed, but a reply's has just the line feed" {
  with_server(() => {
    session = "AUTH {token}\n{town}\nFINAL g2 3 2 OT\nASK wolves\n".replace("\n", "\r\n")
    expect write_bytes("client", session, 10s).bytes()
      == "OK\nOK\nOK\nCALL wolves eliminated by=bounds\n"
  })
}

test "a line that isn't a command closes the connection" {
  with_server(() => {
    expect reply_before_hang_up("stranger", "HELLO\n{town}\n") == "ERR unknown_command"
  })
}

test "a line or a sheet that goes on too long closes the connection" {
  with_server(() => {
    request = each("A".repeat(300), "LEAGUE spots=1 win=2\n" + "TEAM a 0\n".repeat(5_000))
    expect reply_before_hang_up("official", request) == "ERR too_long"
  })
}

test "even an official is hung up on for a long blank line, a command in lower case or a wrong token" {
  with_server(() => {
    (request, reason) =
      each((" ".repeat(300), "too_long"), ("show", "unknown_command"), ("AUTH wrong", "denied"))
    expect reply_before_hang_up("official", "{request}\n") == "ERR {reason}"
  })
}

test "a connection is closed after five idle minutes, however its last call ended" {
  with_town(() => {
    _ = send("scoreboard", "ASK wolves")
    wait(1h, jumps: 10)
    if each(true, false) {
      expect send("scoreboard", "DROP wolves") == "OK"
    } else {
      sign_in("evening")
      replace_league("evening", town.replace("wolves", "foxes"))
      expect receive("scoreboard") == "GONE wolves"
    }

    wait(290s)
    expect not is_closed("scoreboard")
    wait(20s)
    expect is_closed("scoreboard")
  })
}

// ## Blank lines

test "a stray Enter leaves a scoreboard's calls open" {
  with_town(() => {
    expect send("scoreboard", "ASK hawks\n\n  \nDROP x")
      == "CALL hawks alive through=g1:away,g2:away,g3:home miss=g1:home,g2:away,g3:away\nOK"
    expect send("official", "FINAL g2 3 2 OT\nFINAL g3 1 4") == "OK\nOK"
    expect receive("scoreboard") == "CALL hawks tiebreak by=bounds level=g1:away"

    expect reply_before_hang_up("scoreboard", "HELLO\n") == "ERR unknown_command"
  })
}

const blanks: List<Text> = ["", " ", "\t", "\r", " \r\t \r"]

test "wherever blank lines are put in a session, it gets the same replies" (gaps: List<(u8, u8)>) {
  set_time_limit(120s)
  with_server(() => {
    session = "AUTH {token}\n{town}\nFINAL g2 3 2\nASK wolves\nUNDO g1 1 0\nTABLE"
    var lines = session.lines().map(line => "{line}")
    for (at, kind) in gaps {
      lines.insert(at % (lines.size + 1), blanks[kind % blanks.size])
    }

    reply = write_bytes("client", "{lines.join("\n")}\n", 10s)
    expect not reply.is_closed()
    expect reply.bytes().utf8_lossy()
      == "OK\nOK\nOK\nCALL wolves eliminated by=bounds\nERR not_final\n"
        + "ROW 1 bears 32\nROW 2 otters 20\nROW 3 hawks 19\nROW 4 wolves 10\nEND\n"
  })
}

test "a blank line restarts the five idle minutes, and doesn't start a request's 30 seconds" {
  with_town(() => {
    for blank in blanks {
      wait(280s)
      expect send("official", blank) == ""
    }

    wait(280s)
    _ = write_bytes("official", "FINAL g1", 1s)
    wait(20s)
    expect send("official", " 3 2\n") == "OK"
    wait(310s)
    expect is_closed("official")
  })
}
