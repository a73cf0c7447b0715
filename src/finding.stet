// What a search came back with. It keeps the season that it searched, since scores may have come in
// while it ran.
import ./board { Answer, is_right }
import ./questions { Question, Results, is_example, is_impossible }
import ./season { Season }

pub type Finding {
  pub readonly season: Season,
  pub readonly question: Question,
  pub readonly answer: Answer,
}
  // **Time limits.** A finding only says no if the goal is impossible, so a search that's cut short
  // can't eliminate anyone.
  claim is_right(@season, @question, @answer)
  claim @question.team < @season.league.teams.size and @answer is not :searching

pub fn Finding.yes(season: Season, question: Question, results: Results) -> Finding {
  proved require is_example(season, question, results)

  Finding { season, question, answer: :yes(results) }
}

pub fn Finding.no(season: Season, question: Question) -> Finding {
  require question.team < season.league.teams.size
  proved require is_impossible(season, question)

  Finding { season, question, answer: :no(:search, season.finals) }
}

pub fn Finding.undecided(season: Season, question: Question) -> Finding {
  require question.team < season.league.teams.size
  claim result.season == season and result.question == question and result.answer is :undecided

  Finding { season, question, answer: :undecided }
}
