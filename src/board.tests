import random
import ./fixtures
import ./model

const otters_through = Question { team: 1, goal: :through }

fn after(board: Board, game: Size, outcome: Outcome) -> Board {
  board.after_final(game, outcome) else panic("the score is new")
}

test "an example stays if the score is the one that it had, or one that works as well" {
  board = Board(fixtures.town())
  expect board.answer(otters_through) == :yes([:home, :away, :away])
  expect after(board, 0, :home).answer(otters_through) == :yes([:home, :away, :away])
  expect after(board, 2, :home_ot).answer(otters_through) == :yes([:home, :away, :home_ot])
}

test "an example that a score spoils is dropped, and its question is asked again" {
  board = after(Board(fixtures.town()), 1, :home)
  expect board.answer(otters_through) == :yes([:home, :home, :away])
  expect after(board, 0, :away).answer(otters_through) == :no(:bounds)
}

test "a score that's sent again changes nothing" {
  expect after(Board(fixtures.town()), 0, :home).after_final(0, :home) is none
}

test "as a season is played out, no answer is wrong, and in the end none is open" (seed: Int) {
  var board = Board(fixtures.close_race(seed)), rng = random.new(seed)
  loop {
    reachable = model.reachable(board.season)
    is_over = not board.season.finals.has(none)
    for question in model.all_questions(board.season) {
      match board.answer(question) {
        :yes(results) => expect model.shows(board.season, question, results)
        :no(_) => expect not reachable.has(question)
        :searching | :undecided => expect not is_over
      }
    }

    if is_over { return }
    (game, outcome) = fixtures.next_score(board.season, edit rng)
    board = after(board, game, outcome)
  }
}
