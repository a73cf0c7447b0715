// What a search came back with. It keeps the season that it searched, since scores may have come in
// while it ran.
import ./board { Answer, is_right }
import ./questions { Question }
import ./sampling
import ./search
import ./season { Season }

pub type Finding {
  pub readonly season: Season,
  pub readonly question: Question,
  pub readonly answer: Answer,
}
  // **Time limits.** A finding only says no if the goal is impossible, so a search that's cut short
  // can't eliminate anyone.
  claim is_right(@season, @question, @answer)
  claim @question.team < @season.league.teams.size and @answer is not :searching

// This can take longer than anyone would wait.
pub fn Finding.by_search(season: Season, question: Question) -> Finding {
  require question.team < season.league.teams.size
  claim result.season == season and result.question == question
  claim result.answer is :yes(_) | :no(:search, _)

  answer: Answer = match search.find_example(season, question) {
    some(results) => :yes(results)
    none => :no(:search, season.finals)
  }

  Finding { season, question, answer }
}

// Returns none if the answer turns on the tiebreaks.
pub fn Finding.by_points(season: Season, question: Question) -> Finding? {
  require question.team < season.league.teams.size
  claim if result is some(finding) { finding.season == season and finding.question == question }

  match search.try_points(season, question) {
    :found(results) => Finding { season, question, answer: :yes(results) }
    :impossible => Finding { season, question, answer: :no(:search, season.finals) }
    :open(_) => none
  }
}

// Returns none if no ending in the sample reaches the goal.
pub fn Finding.by_sample(season: Season, question: Question) -> Finding? {
  require question.team < season.league.teams.size
  claim if result is some(finding) { finding.season == season and finding.question == question }

  Finding { season, question, answer: :yes(try sampling.find_example(season, question)) }
}

pub fn Finding.undecided(season: Season, question: Question) -> Finding {
  require question.team < season.league.teams.size
  claim result.season == season and result.question == question and result.answer is :undecided

  Finding { season, question, answer: :undecided }
}
