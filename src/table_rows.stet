// The reply to TABLE, which ranks the teams on the games played so far.
import ./league { Stat }
import ./points
import ./ranking { Order }
import ./season { Season }

// `split_by` is the tiebreak that put it below the row above, if one did.
data Row { rank: Int, team: Size, split_by: Stat? }

// Best first, and in the sheet's order where teams are level.
fn rows(season: Season) -> List<Row> {
  spec league = season.league

  // **The table.** Every team has a row, with the rank that verdicts go by.
  claim result.size == league.teams.size
  claim every team in 0..league.teams.size {
    any row in result { row.team == team }
  }

  claim every row in result { row.rank == ranking.rank(league, season.finals, row.team) }
  claim every at in 1..result.size { result[at - 1].rank <= result[at].rank }

  views = List.filled_by(season.league.teams.size, team => {
    ranking.compare(season.league, season.finals, team)
  })

  ranks = views.map(view => 1 + view.count(order => order is :ahead(_)))
  teams = List.filled_by(views.size, team => Size(team)).sorted_by(team => ranks[team])
  List.filled_by(teams.size, at => {
    team = teams[at]
    Row {
      rank: ranks[team],
      team,
      split_by: if at > 0 { tiebreak_in(views[team][teams[at - 1]]) } else { none },
    }
  })
}

fn tiebreak_in(above: Order) -> Stat? {
  if above is :ahead(stat) and stat is not :points { stat } else { none }
}

pub fn write(season: Season) -> Text {
  totals = season.standings()
  var text = ""
  for Row { rank, team, split_by } in rows(season) {
    text.add("ROW {rank} {season.league.teams[team].name} {points.text(totals[team])}")
    text.add(if split_by is some(tiebreak) { " by={tiebreak.name}\n" } else { "\n" })
  }

  text + "END"
}
