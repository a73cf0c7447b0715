import random
import ./fixtures { after_finding, after_score }
import ./model
import ./stage { full_search }

const otters_through = Question { team: 1, goal: :through }

test "an example stays if the score is the one that it had, or one that works as well" {
  board = Board(fixtures.town())
  expect board.answer(otters_through) == :yes([:home, :away, :away])
  expect after_score(board, 0, :home).answer(otters_through) == :yes([:home, :away, :away])
  expect after_score(board, 2, :home_ot).answer(otters_through) == :yes([:home, :away, :home_ot])
}

test "an example that a score spoils is dropped, and its question is asked again" {
  board = after_score(Board(fixtures.town()), 1, :home)
  expect board.answer(otters_through) == :yes([:home, :home, :away])
  expect after_score(board, 0, :away).answer(otters_through) == :no(:bounds, [:away, :home, none])
}

test "a score that's sent again changes nothing" {
  expect after_score(Board(fixtures.town()), 0, :home).after_final(0, :home) is none
}

test "as a season is played out, no answer is wrong, and in the end none is open" (
  seed: Int,
  has_tiebreaks: Bool,
) {
  var board = Board(fixtures.close_race(seed, has_tiebreaks)), rng = random.new(seed)
  loop {
    reachable = model.reachable(board.season)
    is_over = not board.season.finals.has(none)
    for question in model.all_questions(board.season) {
      match board.answer(question) {
        :yes(results) => expect model.shows(board.season, question, results)
        :no(_, _) => expect not reachable.has(question)
        :searching | :undecided => expect not is_over
      }
    }

    if is_over { return }
    (game, outcome) = fixtures.next_score(board.season, edit rng)
    board = after_score(board, game, outcome)
  }
}

const hawks_level = Question { team: 0, goal: :level }

test "a no from a search outlasts later scores, even those that came in as it ran" {
  board = Board(fixtures.hidden_elimination())
  finding = full_search(board.season, hawks_level)
  no = Answer.no(:search, rests_on: [none, none])
  expect after_score(after_finding(board, finding), 1, :home).answer(hawks_level) == no
  expect after_finding(after_score(board, 1, :home), finding).answer(hawks_level) == no
}

test "an undecided question is tried again after a score" {
  board = Board(fixtures.hidden_elimination())
  finding = Finding.undecided(board.season, hawks_level)
  expect after_finding(board, finding).answer(hawks_level) == :undecided
  expect after_score(after_finding(board, finding), 1, :home).answer(hawks_level) == :searching
  expect after_finding(after_score(board, 1, :home), finding).answer(hawks_level) == :searching
}

test "a finding is ignored if its question has been settled, or it's for another league" {
  board = Board(fixtures.hidden_elimination())
  expect after_score(board, 0, :home).after_search(Finding.undecided(board.season, hawks_level))
    is none
  expect board.after_search(full_search(fixtures.town(), hawks_level)) is none
}

test "a finding changes its own question's answer, and no other" {
  board = Board(fixtures.hidden_elimination())
  next = after_finding(board, full_search(board.season, hawks_level))
  for question in model.all_questions(board.season) {
    expect (next.answer(question) != board.answer(question)) == (question == hawks_level)
  }
}

// ## Taking a score back

test "an example stays when a score is taken back, and a no that rested on the score goes" {
  board = after_score(after_score(Board(fixtures.town()), 1, :home), 0, :away)
  hawks_through = Question { team: 2, goal: :through }
  expect board.answer(otters_through) is :no(_, _)

  undone = board.after_undo(0, :away)
  expect undone.answer(otters_through) == :yes([:home, :home, :away])
  expect undone.answer(hawks_through) == :yes([:away, :home, :home])
}

test "a no from a search outlasts a slip that came after the search began" {
  board = Board(fixtures.hidden_elimination())
  finding = full_search(board.season, hawks_level)
  slipped = after_score(board, 1, :home)
  for undone in [
    after_score(after_finding(board, finding), 1, :home).after_undo(1, :home),
    after_finding(slipped, finding).after_undo(1, :home),
    after_finding(slipped.after_undo(1, :home), finding),
  ] {
    expect undone.answer(hawks_level) == :no(:search, [none, none])
  }
}

test "a no from a search that counted on a score is dropped with it, even if it comes in later" {
  board = after_score(Board(fixtures.hidden_elimination()), 1, :home)
  finding = full_search(board.season, hawks_level)
  expect after_finding(board, finding).after_undo(1, :home).answer(hawks_level) == :searching
  expect board.after_undo(1, :home).after_search(finding) is none
  expect after_score(board.after_undo(1, :home), 1, :away).after_search(finding) is none
}

test "an undecided question is tried again after a score is taken back" {
  board = after_score(Board(fixtures.hidden_elimination()), 1, :home)
  undecided = after_finding(board, Finding.undecided(board.season, hawks_level))
  expect undecided.after_undo(1, :home).answer(hawks_level) == :searching
}
