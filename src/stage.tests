// Searches on points, and then on tiebreaks if it has to, with no time limit.
pub fn full_search(season: Season, question: Question) -> Finding {
  var trial = work_through(:points, season, question)
  if trial is :needs_tiebreaks(hopeful) {
    trial = work_through(:tiebreaks(hopeful), season, question)
  }

  :answered(finding) = trial else panic("a search with no limit always answers")
  finding
}
