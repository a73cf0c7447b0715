// The search through possible results. It has no limit of its own, and only ends with an answer. To
// give up on it, stop it from outside.
import ./advisor { Advisor }
import ./branch { Branch }
import ./points { Outcome }
import ./puzzle { Choice, Puzzle }
import ./questions { Question, Results, check_example, is_example, is_impossible }
import ./season { Season }

// Returns results that reach the goal, or none if there aren't any.
pub fn find_example(season: Season, question: Question) -> Results? {
  require question.team < season.league.teams.size

  // **The search.** An example is a real one, and if none is found then there is none.
  claim if result is some(results) {
    is_example(season, question, results)
  } else {
    is_impossible(season, question)
  }

  puzzle = Puzzle(season, question)
  outcomes = try explore(puzzle, Advisor(puzzle), Branch.whole(puzzle))
  results = puzzle.results(season, question, outcomes)
  if not check_example(season, question, results) { panic("a solution doesn't reach the goal") }
  results
}

// allow(may-not-terminate): each level decides a team or a game that was still open.
fn explore(puzzle: Puzzle, advisor: Advisor, assumed: Branch) -> List<Outcome>? {
  claim if result is none { assumed.is_dead_end(puzzle) }

  branch = try assumed.narrowed(puzzle)
  match advisor.advise(puzzle, branch) {
    :solved(outcomes) => outcomes
    :overloaded(group) => {
      if not branch.is_overloaded(puzzle, group) { panic("the advisor's group has enough room") }
      none
    }
    :decide_team(team) => explore(puzzle, advisor, branch.with_fate(team, :over))
      else explore(puzzle, advisor, branch.with_fate(team, :within))
    :decide_game(game) => {
      for tried, choice in puzzle.choices {
        invariant every taken: List<Choice> {
          if branch.has_solution(puzzle, taken) { not puzzle.choices[..tried].has(taken[game]) }
        }

        if explore(puzzle, advisor, branch.with_pick(game, choice)) is some(found) { return found }
      }

      none
    }
  }
}
