import ./board { Board }
import ./fixtures { after_finding, after_score }
import ./places { Pool }
import ./questions { Question }
import ./stage { full_search }

with Places = Pool(2)

fn snapshot_of(board: Board, edition: Int = 1) -> Snapshot {
  Snapshot { board: Frozen.of(board), edition, revision: 1 }
}

test "a call that's waiting for a search hears nothing until the search ends" {
  board = Board(
    fixtures.season_of(
      "spots=2 win=2",
      "TEAM a 11\nTEAM b 10\nTEAM c 10\nTEAM d 0\nTEAM e 0\nGAME g1 b c\nGAME g2 d e",
    )
  )
  var calls = Calls()
  expect calls.open(snapshot_of(board), "a") == "CALL a searching through=g1:home,g2:home"

  scored = after_score(board, 1, :away)
  expect calls.news(snapshot_of(scored), "a") is none

  finding = full_search(board.season, Question { team: 0, goal: :miss })
  settled = after_finding(scored, finding)
  expect calls.news(snapshot_of(settled), "a") == "CALL a clinched by=search through=g1:home"
  expect calls.news(snapshot_of(settled), "a") is none
}

test "a call is answered afresh for a new league, even if its verdict is the same" {
  board = Board(fixtures.town())
  var calls = Calls()
  line = calls.open(snapshot_of(board), "wolves")
  expect calls.news(snapshot_of(board, edition: 2), "wolves") == line
}

test "when a score is taken back, a call is told again if its results lack that game" {
  scored = after_score(Board(fixtures.town()), 1, :home_ot)
  var calls = Calls()
  expect calls.open(snapshot_of(scored), "bears")
    == "CALL bears clinched by=bounds through=g1:away,g3:away"
  _ = calls.open(snapshot_of(scored), "wolves")

  undone = snapshot_of(scored.after_undo(1, :home_ot))
  expect calls.news(undone, "bears")
    == "CALL bears clinched by=bounds through=g1:away,g2:home_ot,g3:away"
  expect calls.news(undone, "bears") is none
  expect calls.news(undone, "wolves") is none
}

test "a call whose results already had the outcome that's taken back is told nothing" {
  board = Board(fixtures.town())
  var calls = Calls()
  expect calls.open(snapshot_of(board), "bears").ends_with(" through=g1:away,g2:home,g3:away")

  scored = after_score(board, 1, :home)
  expect calls.news(snapshot_of(scored), "bears") is none
  expect calls.news(snapshot_of(scored.after_undo(1, :home)), "bears") is none
}
