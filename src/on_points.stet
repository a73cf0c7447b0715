// The three questions as they'd be if the league had no tiebreaks. That's all that the bounds on
// points and the puzzle know about, and it's enough to rule most goals out.
import ./league { League }
import ./points { Outcome }
import ./questions { Question, Results, as_finals, can_end_with }
import ./ranking
import ./records
import ./season { Season }

pub spec fn final_points(league: League, results: [Outcome], team: Int) -> Int {
  league.total(team, results.map(outcome => league.scoring.awards(outcome)))
}

pub spec fn final_table(league: League, results: [Outcome]) -> [Int] {
  range_list(0, league.teams.size).map(team => final_points(league, results, team))
}

// Whether a table of every team's points has the team at its goal.
pub spec fn is_at_goal(table: [Int], spots: Int, question: Question) -> Bool {
  if question.team >= table.size { return false }
  teams = range_list(0, table.size)
  own = table[question.team]
  match question.goal {
    :through => teams.count(rival => rival != question.team and table[rival] >= own) < spots
    :level => teams.count(rival => table[rival] > own) < spots
    :miss => teams.count(rival => rival != question.team and table[rival] >= own) >= spots
  }
}

pub spec fn is_example(season: Season, question: Question, results: [Outcome]) -> Bool {
  question.team < season.league.teams.size
    and can_end_with(season, results)
    and is_at_goal(final_table(season.league, results), season.league.spots, question)
}

pub spec fn is_impossible(season: Season, question: Question) -> Bool {
  every results: Results { not is_example(season, question, results) }
}

pub fn reaches_goal(table: [Int], spots: Int, question: Question) -> Bool {
  require question.team < table.size
  claim result == is_at_goal(table, spots, question)

  own = table[question.team]
  ahead = table.count(total => total > own)
  ahead_or_level = table.count(total => total >= own) - 1  // The team itself isn't a rival.
  match question.goal {
    :through => ahead_or_level < spots
    :level => ahead < spots
    :miss => ahead_or_level >= spots
  }
}

// Returns what the team has to reach on points to have any hope of its goal. With tiebreaks, being
// level on points may be enough to get through.
pub fn needed_for(season: Season, question: Question) -> Question {
  claim result.team == question.team
  claim if is_impossible(season, result) { questions.is_impossible(season, question) }

  has_tiebreaks = not season.league.tiebreaks.is_empty()
  needed = if has_tiebreaks and question.goal is :through {
    Question { ..question, goal: :level }
  } else {
    question
  }

  prove every results: Results {
    if questions.is_example(season, question, results) { is_example(season, needed, results) }
  } by {
    table = final_table(season.league, results)
    prove every team, total in table {
      total == records.figure(season.league, as_finals(results), :points, [], team, 0)
    }

    ranking.points_come_first(season.league, as_finals(results), question.team)
  }

  needed
}
