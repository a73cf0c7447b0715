import ./board { Board }
import ./fixtures { after_score }

fn first_snapshot() -> Snapshot {
  Snapshot { board: Frozen.of(Board(fixtures.hidden_elimination())), edition: 1, revision: 1 }
}

fn with_home_win(start: Snapshot, game: Size) -> Snapshot {
  board = after_score(start.board, game, :home)
  Snapshot { ..start, board: Frozen.of(board), revision: start.revision + 1 }
}

test "a search runs on through a score, unless that settles it or the league is replaced" {
  start = first_snapshot()
  question = next_question(start, 0) else panic("the hawks need a search")
  expect not should_stop(question, start, with_home_win(start, 1))
  expect should_stop(question, start, with_home_win(start, 0))
  expect should_stop(question, start, Snapshot { ..start, edition: 2, revision: 2 })
}

test "taking a score back stops a search just if it began with that score" {
  first = first_snapshot()
  scored = with_home_win(first, 1)
  undone = Snapshot { ..scored, board: Frozen.of(scored.board.after_undo(1, :home)), revision: 3 }

  question = next_question(undone, 0) else panic("the hawks need a search")
  expect not should_stop(question, first, undone)
  expect should_stop(question, scored, undone)
}
