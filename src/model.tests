// A slow, plain model that plays out every way that a season can end. It's written from SPEC.md and
// NOTES.md, and calls none of the code that it checks.
import ./points { Outcome, Scoring }
import ./questions { Goal, Question }
import ./season { Season }

// Returns every question whose answer is yes.
pub fn reachable(season: Season) -> Set<Question> {
  var found = Set<Question>(), results = List<Outcome>()
  play_out(season, edit results, edit found)
  found
}

fn play_out(season: Season, edit results: List<Outcome>, edit found: Set<Question>) {
  if results.size == season.finals.size { return found.extend(reached(season, results)) }
  for outcome in Outcome.all {
    if not can_happen(season, results.size, outcome) { continue }
    results.push(outcome)
    play_out(season, edit results, edit found)
    _ = results.pop()
  }
}

fn can_happen(season: Season, game: Size, outcome: Outcome) -> Bool {
  if season.finals[game] is some(final) { return outcome == final }
  outcome != :tie or season.league.scoring.tie is not none
}

pub fn shows(season: Season, question: Question, results: [Outcome]) -> Bool {
  if results.size != season.finals.size { return false }
  for game, outcome in results {
    if not can_happen(season, game, outcome) { return false }
  }

  reached(season, results).has(question)
}

// Ranks the teams, and sees which places each could take once the ties are broken.
fn reached(season: Season, results: [Outcome]) -> List<Question> {
  league = season.league
  var totals = league.teams.map(team => Int(team.points))
  for at, game in league.games {
    (home, away) = points_from(league.scoring, results[at])
    totals[game.home] += home
    totals[game.away] += away
  }

  ranked = totals.sorted().reversed()
  var found = List<Question>()
  for team, total in totals {
    best_place = ranked.find(total) else panic("every total is ranked")
    worst_place = ranked.find_last_where(other => other == total) else panic("so is this")
    if best_place < league.spots { found.push(Question { team, goal: :level }) }
    found.push(Question { team, goal: if worst_place < league.spots { :through } else { :miss } })
  }

  found
}

fn points_from(scoring: Scoring, outcome: Outcome) -> (Int, Int) {
  tie = scoring.tie else 0
  match outcome {
    :home => (scoring.win, scoring.loss)
    :home_ot => (scoring.overtime_win, scoring.overtime_loss)
    :tie => (tie, tie)
    :away_ot => (scoring.overtime_loss, scoring.overtime_win)
    :away => (scoring.loss, scoring.win)
  }
}

pub fn all_questions(season: Season) -> List<Question> {
  List
    .filled_by(season.league.teams.size, team => team)
    .flat_map(team => Goal.all.map(goal => Question { team, goal }))
}
