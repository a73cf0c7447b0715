// The quick ways to answer a question, which take a few passes over the games.
import ./league { Game }
import ./on_points { final_points, final_table, is_at_goal, reaches_goal }
import ./points { Award, Outcome }
import ./prospects
import ./questions { Question, Results, can_end_with, check_example, is_example, is_impossible }
import ./season { Season }

// The table if the team wins all of its games and its rivals all lose theirs. For `:miss`, it's the
// other way around. No ending is better for the goal, and usually none is as good.
pub fn best_case(season: Season, question: Question) -> List<Int> {
  require question.team < season.league.teams.size
  claim result.size == season.league.teams.size
  claim every team in 0..result.size {
    result[team] == season.total(team, best_award(season, question, team))
  }

  scoring = season.league.scoring
  (own, rivals) = if question.goal is :miss {
    (scoring.loss, scoring.win)
  } else {
    (scoring.win, scoring.loss)
  }

  var table = season.standings(unplayed: rivals)
  table[question.team] = season.standings(unplayed: own)[question.team]
  table
}

// Whether it helps the goal for this team to have more points.
pub spec fn wants_more(question: Question, team: Int) -> Bool {
  (team == question.team) != (question.goal is :miss)
}

// Whether a home win is best for the goal, in one of the team's own games.
pub fn wants_home_win(question: Question, game: Game) -> Bool {
  claim result == wants_more(question, game.home)

  (question.team == game.home) != (question.goal is :miss)
}

pub spec fn best_award(season: Season, question: Question, team: Int) -> Award {
  if wants_more(question, team) { season.league.scoring.win } else { season.league.scoring.loss }
}

// Returns true if the goal is out of reach even in the best case.
pub fn rules_out(season: Season, question: Question) -> Bool {
  require question.team < season.league.teams.size
  claim if result { is_impossible(season, question) }

  league = season.league
  if rules_out_on_points(season, on_points.needed_for(season, question)) { return true }
  not league.tiebreaks.is_empty()
    and prospects.rule_out(
      prospects.of(league, season.finals, question.team, []),
      league.spots,
      question,
    )
}

fn rules_out_on_points(season: Season, question: Question) -> Bool {
  require question.team < season.league.teams.size
  claim if result { on_points.is_impossible(season, question) }

  table = best_case(season, question)
  prove every results: Results {
    if on_points.is_example(season, question, results) {
      is_at_goal(table, season.league.spots, question)
    }
  } by {
    if on_points.is_example(season, question, results) {
      ending = final_table(season.league, results)
      prove every team in 0..table.size {
        if wants_more(question, team) {
          table[team] >= ending[team]
        } else {
          table[team] <= ending[team]
        }
      } by {
        ends_within_bounds(season, results, team)
      }

      a_better_table_is_at_goal(ending, table, season.league.spots, question)
    }
  }

  not reaches_goal(table, season.league.spots, question)
}

// Tries the obvious results. The team wins all of its games, or for `:miss` loses them, and every
// other game goes to whoever has fewer points by then.
pub fn obvious_example(season: Season, question: Question) -> Results? {
  require question.team < season.league.teams.size
  claim if result is some(results) { is_example(season, question, results) }

  var totals = season.standings(), results = Results()
  for at, game in season.league.games {
    if season.finals[at] is some(final) {
      results.push(final)
      continue
    }

    home_wins = if question.team == game.home or question.team == game.away {
      wants_home_win(question, game)
    } else {
      totals[game.home] <= totals[game.away]
    }

    outcome: Outcome = if home_wins { :home } else { :away }
    awards = season.league.scoring.awards(outcome)
    totals[game.home] += awards.home
    totals[game.away] += awards.away
    results.push(outcome)
  }

  if check_example(season, question, results) { results } else { none }
}

pub proof fn ends_within_bounds(season: Season, results: [Outcome], team: Int) {
  require can_end_with(season, results), 0 <= team < season.league.teams.size
  claim season.total(team, season.league.scoring.loss) <= final_points(season.league, results, team)
  claim final_points(season.league, results, team) <= season.total(team, season.league.scoring.win)
}

proof fn a_better_table_is_at_goal(table: [Int], better: [Int], spots: Int, question: Question) {
  require question.team < table.size, better.size == table.size, is_at_goal(table, spots, question)
  require every team in 0..table.size {
    if wants_more(question, team) {
      better[team] >= table[team]
    } else {
      better[team] <= table[team]
    }
  }

  claim is_at_goal(better, spots, question)
}
