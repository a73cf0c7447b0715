// What a team is told, put together from the answers to its three questions.
part proofs/verdict

import ./board { Board, Method, is_kept_unless_spoiled }
import ./points { Outcome }
import ./questions { Goal, Question, Results, can_end_with, is_example, is_impossible }
import ./season { Season }

// A team whose verdict isn't settled may still have results that put it through.
pub type Verdict =
  | clinched(method: Method, through: Results)
  | alive(through: Results, miss: Results)
  | tiebreak(method: Method, level: Results)
  | eliminated(method: Method)
  | searching(through: Results?)
  | undecided(through: Results?)

pub spec fn is_true(season: Season, team: Size, verdict: Verdict) -> Bool {
  through = Question { team, goal: :through }
  level = Question { team, goal: :level }
  miss = Question { team, goal: :miss }
  match verdict {
    :clinched(_, results) => is_example(season, through, results) and every ending: Results {
      if can_end_with(season, ending) { is_example(season, through, ending) }
    }
    :alive(good, bad) => is_example(season, through, good) and is_example(season, miss, bad)
    :tiebreak(_, results) => is_example(season, level, results) and is_impossible(season, through)
    :eliminated(_) => is_impossible(season, level) and is_impossible(season, through)
    :searching(found) | :undecided(found) => if found is some(results) {
      is_example(season, through, results)
    }
  }
}

// Whether a verdict was settled, and its examples still work with the real outcomes put in. No
// score can spoil `clinched` or `eliminated`.
pub spec fn is_unspoiled(season: Season, team: Size, verdict: Verdict) -> Bool {
  match verdict {
    :clinched(_, _) | :eliminated(_) => true
    :alive(good, bad) => still_works(season, Question { team, goal: :through }, good)
      and still_works(season, Question { team, goal: :miss }, bad)
    :tiebreak(_, results) => still_works(season, Question { team, goal: :level }, results)
    :searching(_) | :undecided(_) => false
  }
}

spec fn still_works(season: Season, question: Question, results: [Outcome]) -> Bool {
  results.size == season.finals.size and is_example(season, question, season.with_finals(results))
}

pub fn of(board: Board, team: Size) -> Verdict {
  require team < board.season.league.teams.size

  // **Verdicts.** Whatever a team is told is true of the season as it stands.
  claim is_true(board.season, team, result)

  // A team is shown how it can get through as soon as that's known.
  spec known = board.answer(Question { team, goal: :through })
  claim if result is :searching(none) | :undecided(none) { known is not :yes(_) }

  // It's only left undecided by a search that ran out of time.
  claim if result is :undecided(_) {
    any goal in Goal.all { board.answer(Question { team, goal }) is :undecided }
  }

  through = board.answer(Question { team, goal: :through })
  level = board.answer(Question { team, goal: :level })
  miss = board.answer(Question { team, goal: :miss })
  match (through, level, miss) {
    (_, :no(method, _), _) => :eliminated(method)
    (:yes(good), _, :no(method, _)) => :clinched(method, good)
    (:yes(good), _, :yes(bad)) => :alive(good, bad)
    (:yes(good), _, :searching) => :searching(good)
    (:yes(good), _, :undecided) => :undecided(good)
    (:no(method, _), :yes(results), _) => :tiebreak(method, results)
    (:searching, _, _) | (_, :searching, _) => :searching(none)
    (:undecided, _, _) | (_, :undecided, _) => :undecided(none)
  }
}

// Returns the question that a team's verdict is waiting for, if there is one. Most teams never need
// all three answered.
pub fn next_question(board: Board, team: Size) -> Question? {
  require team < board.season.league.teams.size

  // **Waiting.** A team is told `searching` just when it has an open question to search.
  claim (result is not none) == (of(board, team) is :searching(_))
  claim if result is some(question) {
    question.team == team and board.answer(question) is :searching
  }

  through = Question { team, goal: :through }
  match of(board, team) {
    :searching(some(_)) => Question { team, goal: :miss }
    :searching(none) if board.answer(through) is :searching => through
    :searching(none) => Question { team, goal: :level }
    :clinched(_, _) | :alive(_, _) | :tiebreak(_, _) | :eliminated(_) | :undecided(_) => none
  }
}

// **Still alive.** Taking a score back leaves a team that's alive with the very same verdict.
pub proof fn an_undo_leaves_a_team_alive(before: Board, after: Board, game: Size, team: Size) {
  require team < before.season.league.teams.size, after.keeps_answers_without(before, game)
  claim if of(before, team) is :alive(_, _) { of(after, team) == of(before, team) }
}

// Whether two verdicts are the same, apart from the games that have been played.
pub fn Verdict.agrees_with(self, other: Verdict, season: Season) -> Bool {
  match (self, other) {
    (:clinched(method, results), :clinched(other_method, others))
      | (:tiebreak(method, results), :tiebreak(other_method, others)) =>
        method == other_method and season.agrees_on_games_left(results, others)
    (:alive(good, bad), :alive(other_good, other_bad)) =>
      season.agrees_on_games_left(good, other_good) and season.agrees_on_games_left(bad, other_bad)
    (:searching(some(results)), :searching(some(others)))
      | (:undecided(some(results)), :undecided(some(others))) =>
        season.agrees_on_games_left(results, others)
    else => self == other
  }
}
