// The search through possible results. It has no limit of its own, and only ends with an answer. To
// give up on it, stop it from outside.
import ./advisor { Advisor }
import ./branch { Branch }
import ./on_points
import ./points { Outcome }
import ./puzzle { Choice, Puzzle }
import ./questions { Question, Results, check_example, is_example, is_impossible }
import ./season { Season }
import ./tiebreak_search

// An open question comes with results that would do if the team's ties went its way.
pub type Attempt = found(Results) | impossible | open(hopeful: Results)

// Searches on points alone, which is much quicker. That settles most questions, and every one in a
// league without tiebreaks.
pub fn try_points(season: Season, question: Question) -> Attempt {
  require question.team < season.league.teams.size
  claim if result is :found(results) { is_example(season, question, results) }
  claim if result is :impossible { is_impossible(season, question) }

  needed = on_points.needed_for(season, question)
  hopeful = solve(season, question, Puzzle(season, needed)) else return :impossible
  if check_example(season, question, hopeful) { return :found(hopeful) }

  // A verdict only waits for `:level` once the outright puzzle has been tried for `:through`.
  if question.goal is :level { return :open(hopeful) }
  results = solve(season, question, Puzzle.outright(season, question)) else return :open(hopeful)
  :found(checked(season, question, results))
}

// Takes up a question that points left open. Returns results that reach the goal, or none if there
// aren't any.
pub fn try_tiebreaks(season: Season, question: Question, hopeful: [Outcome]) -> Results? {
  require question.team < season.league.teams.size

  // **The search.** An example is a real one, and if none is found then there is none.
  claim if result is some(results) {
    is_example(season, question, results)
  } else {
    is_impossible(season, question)
  }

  checked(season, question, try tiebreak_search.find(season, question, hopeful))
}

fn checked(season: Season, question: Question, take results: Results) -> Results {
  require question.team < season.league.teams.size
  claim is_example(season, question, result)

  if not check_example(season, question, results) { panic("a solution doesn't reach the goal") }
  results
}

fn solve(season: Season, question: Question, puzzle: Puzzle) -> Results? {
  claim if result is none { puzzle.is_unsolvable() }

  var branch = Branch.whole(puzzle)
  outcomes = try explore(puzzle, Advisor(puzzle), edit branch)
  puzzle.results(season, question, outcomes)
}

// Returns a solution, or else none with the branch as it was. The branch is edited in place, since
// the search can go a level deeper for every game, and a copy at each level would fill the memory.
// allow(may-not-terminate): each level decides a team or a game that was still open.
fn explore(puzzle: Puzzle, advisor: Advisor, edit branch: Branch) -> List<Outcome>? {
  claim if result is none { branch == old branch and branch.is_dead_end(puzzle) }

  fates = branch.fates
  if branch.narrow(puzzle) and take_advice(puzzle, advisor, edit branch) is some(found) {
    return found
  }

  branch.fates = fates
  none
}

fn take_advice(puzzle: Puzzle, advisor: Advisor, edit branch: Branch) -> List<Outcome>? {
  claim if result is none { branch == old branch and branch.is_dead_end(puzzle) }

  match advisor.advise(puzzle, branch) {
    :solved(outcomes) => return outcomes
    :overloaded(group) => {
      if not branch.is_overloaded(puzzle, group) { panic("the advisor's group has enough room") }
    }
    :decide_team(team) => {
      if branch.fates[team] is not :open { panic("the advisor's team is already decided") }
      branch.fates[team] = :over
      if explore(puzzle, advisor, edit branch) is some(found) { return found }
      branch.fates[team] = :within
      if explore(puzzle, advisor, edit branch) is some(found) { return found }
      branch.fates[team] = :open
    }
    :decide_game(game) => {
      if branch.picks[game] is not none { panic("the advisor's game is already decided") }
      for tried, choice in puzzle.choices {
        invariant branch == old branch
        invariant every taken: List<Choice> {
          if branch.has_solution(puzzle, taken) { not puzzle.choices[..tried].has(taken[game]) }
        }

        branch.picks[game] = choice
        if explore(puzzle, advisor, edit branch) is some(found) { return found }
        branch.picks[game] = none
      }
    }
  }

  none
}
