// Finds the figures that a league's games could take past what a sheet may give. Its standings
// could then be shown, but not sent back.
import ./league { Count, League }
import ./points { Points }
import ./records
import ./season { Season }

// A team's points or wins, or else the points that it takes from one opponent.
pub data Fault { team: Size, opponent: Size? = none }

// Points come first: if a team's could go out of range, that's the only fault that's returned.
pub fn faults(league: League) -> List<Fault> {
  season = Season(league)
  if fault_in_points(season) is some(fault) { return [fault] }

  // Only a league with tiebreaks shows its other records.
  if league.tiebreaks.is_empty() { [] } else { faults_in_records(season) }
}

fn fault_in_points(season: Season) -> Fault? {
  for unplayed in [season.league.scoring.win, season.league.scoring.loss] {
    team = season.standings(unplayed).find_where(total => Points.of(total) is none) else continue
    return Fault { team }
  }

  none
}

// Regulation wins need no test, since they never outnumber wins.
fn faults_in_records(season: Season) -> List<Fault> {
  league = season.league
  var found = List<Fault>()
  for team, wins in records.figures(league, season.finals, :wins, unplayed: 1) {
    if Count.of(wins) is none { found.push(Fault { team }) }
  }

  for unplayed in [league.scoring.win, league.scoring.loss] {
    for opponent, taken in records.taken_from_each(league, season.finals, unplayed) {
      for team, total in taken {
        if Points.of(total) is none { found.push(Fault { team, opponent }) }
      }
    }
  }

  found
}
