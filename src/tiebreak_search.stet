// The search for a question that points alone don't settle. Like the search on points, it has no
// limit of its own.
import ./league { League }
import ./points { Outcome }
import ./prospects
import ./questions { Question, Results, completes, ends_at_goal }

// Returns results that reach the goal, or else none with the picks as they were.
// allow(may-not-terminate): each level decides a game that was still open.
pub fn explore(league: League, question: Question, edit picks: List<Outcome?>) -> Results? {
  require picks.size == league.games.size, question.team < league.teams.size
  claim if result is none {
    picks == old picks and every results: Results {
      if completes(league, picks, results) { not ends_at_goal(league, question, results) }
    }
  }

  if prospects.rule_out(prospects.of(league, picks, question.team), league.spots, question) {
    return none
  }

  game = picks.find(none) else return picks.filter_map(pick => pick)
  for outcome in Outcome.all {
    if not league.scoring.allows(outcome) { continue }
    picks[game] = outcome
    if explore(league, question, edit picks) is some(found) { return found }
    picks[game] = none
  }

  none
}
