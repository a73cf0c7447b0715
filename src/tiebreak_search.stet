// The search for a question that points alone don't settle. Like the search on points, it has no
// limit of its own, and only leaves a branch for a proved reason.
//
// It can't assume that the team wins its games in regulation, or that a rival is best kept down.
// One more point for a rival may make three teams level, in a way that suits the team.
import ./budget { Budget, all_are_kept, are_overloaded }
import ./league { League }
import ./limit { Limit, all_are_met }
import ./points { Outcome }
import ./prospects
import ./questions { Question, Results, completes, ends_at_goal, is_impossible }
import ./season { Season }
import ./tiebreak_advisor { Advisor }

// The endings that are left after some assumptions.
data Branch {
  picks: List<Outcome?>,  // for each game, its real or assumed outcome
  limits: List<Limit> = [],
  budgets: List<Budget> = [],  // one for each limit
}

spec fn Branch.has_example(self, league: League, question: Question, results: [Outcome]) -> Bool {
  completes(league, @picks, results)
    and all_are_met(@limits, league, question.team, results)
    and all_are_kept(@budgets, results)
    and ends_at_goal(league, question, results)
}

spec fn Branch.is_dead_end(self, league: League, question: Question) -> Bool {
  every results: Results { not @has_example(league, question, results) }
}

// Returns results that reach the goal, or none if there aren't any. It looks near `start` first.
pub fn find(season: Season, question: Question, start: [Outcome]) -> Results? {
  require question.team < season.league.teams.size
  claim if result is none { is_impossible(season, question) }

  var advisor = Advisor(season.league, question, start), branch = Branch { picks: season.finals }
  explore(season.league, question, edit advisor, edit branch)
}

// Returns an example, or else none with the branch as it was.
// allow(may-not-terminate): each level decides a game, or narrows where a rival can finish.
fn explore(
  league: League,
  question: Question,
  edit advisor: Advisor,
  edit branch: Branch,
) -> Results? {
  require branch.picks.size == league.games.size, question.team < league.teams.size
  claim if result is none {
    branch == old branch and branch.is_dead_end(league, question)
  }

  outlook = prospects.of(league, branch.picks, question.team, branch.limits)
  if prospects.rule_out(outlook, league.spots, question) { return none }

  match advisor.advise(branch.picks, branch.limits, branch.budgets) {
    :solved(results) => return results
    :overloaded(weights) => {
      if not are_overloaded(league, branch.picks, branch.budgets, weights) {
        panic("the advisor's budgets have enough room")
      }
    }
    :split(limit) => {
      if assume(league, question, edit advisor, edit branch, limit) is some(found) { return found }
      return assume(league, question, edit advisor, edit branch, limit.opposite())
    }
    :decide_game(game, first) => {
      if branch.picks[game] is not none { panic("the advisor's game is already decided") }
      outcomes = [first] + Outcome.all.filter(outcome => outcome != first)
      for tried, outcome in outcomes {
        invariant branch == old branch
        invariant every results: Results {
          if branch.has_example(league, question, results) {
            not outcomes[..tried].has(results[game])
          }
        }

        if not league.scoring.allows(outcome) { continue }
        branch.picks[game] = outcome
        if explore(league, question, edit advisor, edit branch) is some(found) { return found }
        branch.picks[game] = none
      }
    }
  }

  none
}

fn assume(
  league: League,
  question: Question,
  edit advisor: Advisor,
  edit branch: Branch,
  limit: Limit,
) -> Results? {
  require branch.picks.size == league.games.size, question.team < league.teams.size
  claim if result is none {
    branch == old branch and every results: Results {
      not (branch.has_example(league, question, results)
        and limit.is_met(league, question.team, results))
    }
  }

  branch.budgets.push(Budget(league, branch.picks, question.team, limit))
  branch.limits.push(limit)
  if explore(league, question, edit advisor, edit branch) is some(found) { return found }
  _ = branch.limits.pop()
  _ = branch.budgets.pop()
  none
}
