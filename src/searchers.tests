import ./board { Board }
import ./fixtures

fn after_score(start: Snapshot, game: Size) -> Snapshot {
  board = start.board.after_final(game, :home) else panic("the score is new")
  Snapshot { ..start, board: Frozen.of(board), revision: start.revision + 1 }
}

test "a search runs on through a score, unless that settles it or the league is replaced" {
  start = Snapshot {
    board: Frozen.of(Board(fixtures.hidden_elimination())),
    edition: 1,
    revision: 1,
  }

  question = next_question(start, 0) else panic("the hawks need a search")
  expect not should_stop(question, start, after_score(start, 1))
  expect should_stop(question, start, after_score(start, 0))
  expect should_stop(question, start, Snapshot { ..start, edition: 2, revision: 2 })
}

test "taking a score back stops a search just if it began with that score" {
  first = Snapshot {
    board: Frozen.of(Board(fixtures.hidden_elimination())),
    edition: 1,
    revision: 1,
  }

  scored = after_score(first, 1)
  undone = Snapshot { ..scored, board: Frozen.of(scored.board.after_undo(1, :home)), revision: 3 }

  question = next_question(undone, 0) else panic("the hawks need a search")
  expect not should_stop(question, first, undone)
  expect should_stop(question, scored, undone)
}
