// The stages in which a question is tried, each with a time limit of its own. searchers.stet puts
// them in order.
import cores
import tasks
import ./finding { Finding }
import ./questions { Question, Results }
import ./sampling
import ./search
import ./season { Season }

// The search on tiebreaks starts from the results that the one on points came to.
pub type Stage = points | tiebreaks(hopeful: Results) | sample

// How a stage ended.
pub type Trial =
  | answered(Finding)
  | needs_tiebreaks(hopeful: Results)  // Points alone leave the question open.
  | not_in_sample
  | stopped(tasks.StopReason)  // It ran out of time or memory, or panicked, as the log will say.
  | canceled

// Runs a stage on a helper thread. `limit` is the processor time that it gets.
pub fn run(stage: Stage, season: Season, question: Question, limit: Duration) -> Trial {
  claim if result is :answered(finding) {
    finding.season == season and finding.question == question
  }

  tasks.isolated(
    limits: tasks.Limits { cpu: :total(limit) },
    () => cores.compute(() => work_through(stage, season, question)) else Trial.canceled,
  ) catch stop {
    match stop.reason {
      :cpu | :memory | :panic => :stopped(stop.reason)
      :canceled | :shutdown => :canceled
    }
  }
}

// This can take longer than anyone would wait.
fn work_through(stage: Stage, season: Season, question: Question) -> Trial {
  require question.team < season.league.teams.size
  claim if result is :answered(finding) {
    finding.season == season
      and finding.question == question
      and finding.answer is :yes(_) | :no(:search, _)
  }

  // Given the time, the two searches between them answer every question.
  claim if stage is :points { result is :answered(_) | :needs_tiebreaks(_) }
  claim if stage is :tiebreaks(_) { result is :answered(_) }

  match stage {
    :points => match search.try_points(season, question) {
      :found(results) => :answered(Finding.yes(season, question, results))
      :impossible => :answered(Finding.no(season, question))
      :open(hopeful) => :needs_tiebreaks(hopeful)
    }
    :tiebreaks(hopeful) => match search.try_tiebreaks(season, question, hopeful) {
      some(results) => :answered(Finding.yes(season, question, results))
      none => :answered(Finding.no(season, question))
    }
    :sample => match sampling.find_example(season, question) {
      some(results) => :answered(Finding.yes(season, question, results))
      none => :not_in_sample
    }
  }
}
