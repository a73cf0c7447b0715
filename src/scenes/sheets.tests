// Sending a sheet, and what happens when it's refused. versions.tests has those that are stale.
import server/scenarios { wait, write_bytes }
import /src/main { with_server, with_town }
import /test/leagues { three_way, town }
import ./client {
  is_closed, receive, refusal_of, reply_before_hang_up, send, sign_in, standings, version_of,
  with_version,
}

with scenarios

// ## Mistakes

test "a sheet gets one reply, and a bad one ends only its own connection" {
  with_server(() => {
    expect refusal_of(town.replace("g2 bears", "g2 beers")) == "ERR unknown_team line=7"
    expect send("official", town) == "OK"
  })
}

test "what SHOW gives can be sent back, even by a league that starts at the limit on points" {
  with_town(() => {
    at_limit = town.replace("bears 30", "bears 1000000")
    expect refusal_of(with_version(at_limit, version_of(send("fan", "SHOW"))))
      == "ERR bad_points line=2"
    expect send("official", "FINAL g2 1 0") == "OK"
    expect send("official", send("official", "SHOW")) == "OK"
  })
}

test "a mistake in a sheet's tiebreaks or records is told why, and where it is" {
  with_server(() => {
    for (right, wrong, reply) in [
      ("=head_to_head", "=goals", "ERR bad_request line=1"),
      ("=head_to_head", "=", "ERR bad_request line=1"),
      ("=head_to_head", "=wins,wins", "ERR duplicate line=1"),
      ("TEAM a 20", "TEAM a 20 5", "ERR bad_request line=2"),
      ("TEAM a 20", "TEAM a 20 5 6", "ERR bad_points line=2"),
      ("TEAM a 20", "TEAM a 20 1.5 0", "ERR bad_points line=2"),
      ("MET a c 0 4", "MET b a 0 4", "ERR duplicate line=7"),
      ("MET a b 4 2", "MET a a 4 2", "ERR same_team line=6"),
      (" tiebreak=head_to_head", "", "ERR bad_request line=6"),
    ] {
      expect refusal_of(three_way.replace(right, wrong)) == reply
    }
  })
}

test "of several mistakes, a bad line is told first, then the spots, then points, then records" {
  with_server(() => {
    mistyped = town.replace("spots=2", "spots=5").replace("g2 bears", "g2 beers")
    expect refusal_of(mistyped) == "ERR unknown_team line=7"

    at_limits = """
      LEAGUE spots=1 win=2 tiebreak=wins
      TEAM a 0 1000000 0
      TEAM b 1000000
      GAME g1 a b
      END
      """
    expect refusal_of(at_limits.replace("spots=1", "spots=3")) == "ERR bad_spots line=1"
    expect refusal_of(at_limits) == "ERR bad_points line=3"
    expect refusal_of(at_limits.replace("TEAM b 1000000", "TEAM b 0")) == "ERR bad_points line=2"
  })
}

test "a blank line in a sheet is skipped, but has a number" {
  with_server(() => {
    spaced = town.replace("GAME g1", "\nGAME g1")
    expect send("official", spaced) == "OK"
    expect standings("fan") == town.cut('\n').1
    expect refusal_of(spaced.replace("g1 otters hawks", "g1 bears wolfs"))
      == "ERR unknown_team line=7"
  })
}

// ## Limits on size and time

test "a sheet with tiebreaks has room for a line for every pair, and then it's too long" {
  with_server(() => {
    longest = "LEAGUE spots=1 win=2 tiebreak=wins\n" + "TEAM a 0\n".repeat(6_081)
    expect refusal_of("{longest}END") == "ERR duplicate line=3"
    expect refusal_of("{longest}TEAM a 0\nEND") == "ERR too_long"
  })
}

test "blank lines count for a sheet's length" {
  with_server(() => {
    longest = "LEAGUE spots=1 win=2\nTEAM a 0\n" + "\n".repeat(4_064)
    expect refusal_of("{longest}\nEND") == "ERR too_long"
    expect send("official", "{longest}END") == "OK"
  })
}

test "a league has 30 seconds to arrive, and one that's cut off changes nothing" {
  with_town(() => {
    before = send("fan", "SHOW")
    if each(true, false) { _ = send("official", "ASK wolves") }

    _ = write_bytes("official", "LEAGUE spots=1 win=2\n", 1s)
    for team in 0..2 {
      wait(11s)
      expect not write_bytes("official", "TEAM t{team} 0\n", 1s).is_closed()
    }

    wait(11s)
    expect is_closed("official")
    expect send("fan", "SHOW") == before
  })
}

test "blank lines give a sheet no more time" {
  with_server(() => {
    _ = write_bytes("official", "LEAGUE spots=1 win=2\n", 1s)
    for _ in 0..2 {
      wait(11s)
      expect not write_bytes("official", "\n", 1s).is_closed()
    }

    wait(11s)
    expect is_closed("official")
  })
}

// ## What's sent behind a refused sheet

test "a score that's sent behind a refused sheet doesn't go to the old league" {
  with_town(() => {
    before = send("fan", "SHOW")
    mistyped = with_version(town.replace("g1 otters hawks", "g1 bears wolfs"), version_of(before))
    (text, refusal) = each((mistyped, "ERR unknown_team line=6"), (town, "ERR stale"))
    expect reply_before_hang_up("official", "{text}\nFINAL g1 3 2\n") == refusal
    expect send("fan", "SHOW") == before and before.contains("TEAM otters 20\n")
  })
}

// Each way to spoil the town's sheet replaces some of its text.
table Mistake   | right: Str   | wrong: Str    | refusal: Str {
  other_version | "version="   | "version=9"   | "stale"
  setting       | "win="       | "won="        | "bad_request line=1"
  scoring       | "ot_loss=1"  | "ot_loss=3"   | "bad_scoring line=1"
  spots         | "spots=2"    | "spots=5"     | "bad_spots line=1"
  team_name     | "TEAM bears" | "TEAM be,ars" | "bad_name line=2"
  figure        | "otters 20"  | "otters 2O"   | "bad_points line=3"
  game_twice    | "GAME g2"    | "GAME g1"     | "duplicate line=7"
  stranger      | "g2 bears"   | "g2 beers"    | "unknown_team line=7"
  own_opponent  | "g3 hawks"   | "g3 wolves"   | "same_team line=8"
  stray_request | "END"        | "SHOW\nEND"   | "bad_request line=9"
}

type Change = final | undo | good_sheet
type Changes = List<Change> where it.size <= 3

test "whatever is wrong with a sheet, nothing behind it is carried out, and others are served" (
  mistake: Mistake,
  changes: Changes,
  has_call: Bool,
) {
  set_time_limit(120s)
  with_town(() => {
    expect send("official", "FINAL g2 3 2") == "OK"
    if has_call { _ = send("official", "ASK hawks") }
    _ = send("scoreboard", "ASK hawks")
    sign_in("other")
    before = send("other", "SHOW")
    good = with_version(town, version_of(before))
    behind = changes.map(change => match change {
      :final => "FINAL g1 3 2\n"
      :undo => "UNDO g2 3 2\n"
      :good_sheet => "{good}\n"
    })

    spoiled = good.replace(mistake.right, mistake.wrong)
    expect reply_before_hang_up("official", "{spoiled}\n{behind.join("")}")
      == "ERR {mistake.refusal}"
    expect send("other", "SHOW\nFINAL g1 3 2") == "{before}\nOK"
    expect receive("scoreboard") == "CALL hawks eliminated by=bounds"
  })
}
