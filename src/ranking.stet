// The league's one ranking, which verdicts, examples and TABLE all use. Points come first, and then
// each tiebreak in turn splits the teams that are still level.
part proofs/ranking

import ./league { League, Stat }
import ./points { Outcome }
import ./records { figure, figures }

// Where a rival stands against a team, and the stat that split them.
pub type Order = ahead(Stat) | level | behind(Stat)

// ## What the ranking is
// These have no `require`, for the reason that questions.stet gives.

// Step 0 is points, and each tiebreak is one more.
pub fn step_count(league: League) -> Int { 1 + league.tiebreaks.size }

pub spec fn stat_of_step(league: League, step: Int) -> Stat {
  if 1 <= step <= league.tiebreaks.size { league.tiebreaks[step - 1] } else { :points }
}

// How far a rival's figure is above a team's.
pub spec fn lead(
  league: League,
  finals: [Outcome?],
  stat: Stat,
  among: [Bool],
  rival: Int,
  team: Int,
) -> Int {
  figure(league, finals, stat, among, rival, 0) - figure(league, finals, stat, among, team, 0)
}

pub spec fn order_by(stat: Stat, margin: Int) -> Order {
  if margin > 0 { :ahead(stat) } else if margin < 0 { :behind(stat) } else { :level }
}

// Where every team stands against this one after some steps. Head to head is among those that are
// still level with it when that step comes.
pub spec fn orders_after(league: League, finals: [Outcome?], team: Int, steps: Int) -> [Order] {
  claim result.size == league.teams.size

  teams = range_list(0, league.teams.size)
  if steps <= 0 { return teams.map(_ => Order.level) }
  earlier = orders_after(league, finals, team, steps - 1)
  stat = stat_of_step(league, steps - 1)
  among = earlier.map(order => order is :level)
  teams.map(rival => {
    if earlier[rival] is :level {
      order_by(stat, lead(league, finals, stat, among, rival, team))
    } else {
      earlier[rival]
    }
  })
}

pub spec fn orders(league: League, finals: [Outcome?], team: Int) -> [Order] {
  orders_after(league, finals, team, step_count(league))
}

// Teams that are level share a rank, as in 1, 2, 2, 4.
pub spec fn rank(league: League, finals: [Outcome?], team: Int) -> Int {
  1 + orders(league, finals, team).count(order => order is :ahead(_))
}

// ## Working it out

pub fn stat_at(league: League, step: Int) -> Stat {
  require 0 <= step < step_count(league)
  claim result == stat_of_step(league, step)

  if step == 0 { :points } else { league.tiebreaks[step - 1] }
}

// Returns where every team stands against this one.
pub fn compare(league: League, finals: [Outcome?], team: Size) -> List<Order> {
  require finals.size == league.games.size, team < league.teams.size
  claim result == orders(league, finals, team)

  var found = List.filled(league.teams.size, Order.level)
  for step in 0..step_count(league) {
    invariant found == orders_after(league, finals, team, step)

    // Usually points settle it, and the tiebreaks needn't be added up.
    if every rival, order in found { rival == team or order is not :level } { continue }
    stat = stat_at(league, step)
    totals = figures(league, finals, stat, found.map(order => order is :level))
    found = List.filled_by(found.size, rival => {
      if found[rival] is :level { split(stat, totals[rival], totals[team]) } else { found[rival] }
    })
  }

  found
}

fn split(stat: Stat, rival: Int, own: Int) -> Order {
  if rival > own { :ahead(stat) } else if rival < own { :behind(stat) } else { :level }
}

// **Points first.** A team with more points is ahead on points, whatever the tiebreaks say.
pub proof fn points_come_first(league: League, finals: [Outcome?], team: Int) {
  claim every rival in 0..league.teams.size {
    margin = lead(league, finals, :points, [], rival, team)
    if margin != 0 or league.tiebreaks.is_empty() {
      orders(league, finals, team)[rival] == order_by(:points, margin)
    }
  }

  prove every rival in 0..league.teams.size {
    margin = lead(league, finals, :points, [], rival, team)
    if margin != 0 or league.tiebreaks.is_empty() {
      orders(league, finals, team)[rival] == order_by(:points, margin)
    }
  } by {
    records.only_head_to_head_has_opponents(
      league,
      finals,
      :points,
      orders_after(league, finals, team, 0).map(order => order is :level),
      [],
      rival,
      0,
    )
    records.only_head_to_head_has_opponents(
      league,
      finals,
      :points,
      orders_after(league, finals, team, 0).map(order => order is :level),
      [],
      team,
      0,
    )
    a_split_is_final(league, finals, team, rival, 1, step_count(league))
  }
}

// **No lifting.** So it always has the better rank.
pub proof fn more_points_rank_higher(league: League, finals: [Outcome?], rival: Size, team: Size) {
  require rival < league.teams.size, team < league.teams.size
  require lead(league, finals, :points, [], rival, team) > 0
  claim rank(league, finals, rival) < rank(league, finals, team)

  points_come_first(league, finals, team)
  points_come_first(league, finals, rival)
  is_level_with_itself(league, finals, rival, step_count(league))
  fewer_are_ahead(
    orders(league, finals, rival),
    orders(league, finals, team),
    rival,
    league.teams.size,
  )
}

// **One ranking.** Two teams agree on which of them is ahead, and by what. If they're level, they
// agree about every other team too.
pub proof fn teams_agree(league: League, finals: [Outcome?], a: Size, b: Size, steps: Int) {
  require a < league.teams.size, b < league.teams.size

  spec from_a = orders_after(league, finals, a, steps)
  spec from_b = orders_after(league, finals, b, steps)
  claim match from_a[b] {
    :ahead(stat) => from_b[a] == :behind(stat)
    :behind(stat) => from_b[a] == :ahead(stat)
    :level => from_b[a] is :level and from_a == from_b
  }

  if steps > 0 { teams_agree(league, finals, a, b, steps - 1) }
}
