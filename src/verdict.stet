// What a team is told, put together from the answers to its three questions.
import ./board { Board, Method }
import ./points { Outcome }
import ./questions { Goal, Question, Results, can_end_with, is_example, is_impossible }
import ./season { Season }

// A team whose verdict isn't settled may still have results that put it through.
pub type Verdict =
  | clinched(method: Method, through: Results)
  | alive(through: Results, miss: Results)
  | tiebreak(method: Method, level: Results)
  | eliminated(method: Method)
  | searching(through: Results?)
  | undecided(through: Results?)

pub spec fn is_true(season: Season, team: Size, verdict: Verdict) -> Bool {
  through = Question { team, goal: :through }
  level = Question { team, goal: :level }
  miss = Question { team, goal: :miss }
  match verdict {
    :clinched(_, results) => is_example(season, through, results) and every ending: Results {
      if can_end_with(season, ending) { is_example(season, through, ending) }
    }
    :alive(good, bad) => is_example(season, through, good) and is_example(season, miss, bad)
    :tiebreak(_, results) => is_example(season, level, results) and is_impossible(season, through)
    :eliminated(_) => is_impossible(season, level) and is_impossible(season, through)
    :searching(found) | :undecided(found) => if found is some(results) {
      is_example(season, through, results)
    }
  }
}

pub fn of(board: Board, team: Size) -> Verdict {
  require team < board.season.league.teams.size

  // **Verdicts.** Whatever a team is told is true of the season as it stands.
  claim is_true(board.season, team, result)

  // A team is shown how it can get through as soon as that's known.
  spec known = board.answer(Question { team, goal: :through })
  claim if result is :searching(none) | :undecided(none) { known is not :yes(_) }

  // It's only left undecided by a search that ran out of time.
  claim if result is :undecided(_) {
    any goal in Goal.all { board.answer(Question { team, goal }) is :undecided }
  }

  through = board.answer(Question { team, goal: :through })
  level = board.answer(Question { team, goal: :level })
  miss = board.answer(Question { team, goal: :miss })
  match (through, level, miss) {
    (_, :no(method), _) => :eliminated(method)
    (:yes(good), _, :no(method)) => :clinched(method, good)
    (:yes(good), _, :yes(bad)) => :alive(good, bad)
    (:yes(good), _, :searching) => :searching(good)
    (:yes(good), _, :undecided) => :undecided(good)
    (:no(method), :yes(results), _) => :tiebreak(method, results)
    (:searching, _, _) | (_, :searching, _) => :searching(none)
    (:undecided, _, _) | (_, :undecided, _) => :undecided(none)
  }
}

// Returns the question that a team's verdict is waiting for, if there is one. Most teams never need
// all three answered.
pub fn next_question(board: Board, team: Size) -> Question? {
  require team < board.season.league.teams.size

  // **Waiting.** A team is told `searching` just when it has an open question to search.
  claim (result is not none) == (of(board, team) is :searching(_))
  claim if result is some(question) {
    question.team == team and board.answer(question) is :searching
  }

  through = Question { team, goal: :through }
  match of(board, team) {
    :searching(some(_)) => Question { team, goal: :miss }
    :searching(none) if board.answer(through) is :searching => through
    :searching(none) => Question { team, goal: :level }
    :clinched(_, _) | :alive(_, _) | :tiebreak(_, _) | :eliminated(_) | :undecided(_) => none
  }
}

// Returns the same verdict, with the real outcomes in place for the games that have been played.
pub fn Verdict.with_finals(self, season: Season) -> Verdict {
  match self {
    :clinched(method, through) => :clinched(method, season.with_finals(through))
    :alive(through, miss) => :alive(season.with_finals(through), season.with_finals(miss))
    :tiebreak(method, level) => :tiebreak(method, season.with_finals(level))
    :eliminated(method) => :eliminated(method)
    :searching(through) => :searching(through.map(results => season.with_finals(results)))
    :undecided(through) => :undecided(through.map(results => season.with_finals(results)))
  }
}
