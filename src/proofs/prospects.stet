// Why a team's figures end up between their bounds.
part of prospects

proof fn figures_end_within_bounds(
  league: League,
  finals: [Outcome?],
  results: [Outcome],
  stat: Stat,
  among: [Bool],
) {
  require completes(league, finals, results)
  claim every team in 0..league.teams.size {
    records.figure(league, finals, stat, among, team, least(league.scoring, stat))
      <= records.figure(league, as_finals(results), stat, among, team, 0)
      <= records.figure(league, finals, stat, among, team, most(league.scoring, stat))
  }
}
