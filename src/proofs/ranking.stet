// Facts about the steps of the ranking.
part of ranking

pub proof fn is_level_with_itself(league: League, finals: [Outcome?], team: Int, steps: Int) {
  require 0 <= team < league.teams.size
  claim orders_after(league, finals, team, steps)[team] is :level
}

proof fn a_split_is_final(
  league: League,
  finals: [Outcome?],
  team: Int,
  rival: Int,
  steps: Int,
  later: Int,
) {
  require 0 <= rival < league.teams.size, 0 <= steps <= later

  spec order = orders_after(league, finals, team, steps)[rival]
  claim order is :level or orders_after(league, finals, team, later)[rival] == order

  if later > steps {
    a_split_is_final(league, finals, team, rival, steps, later - 1)
  }
}

proof fn fewer_are_ahead(upper: [Order], lower: [Order], between: Int, count: Int) {
  require upper.size == lower.size, 0 <= between < upper.size, 0 <= count <= upper.size
  require upper[between] is :level, lower[between] is :ahead(_)
  require every team, order in upper {
    if order is :ahead(_) { lower[team] is :ahead(_) }
  }

  claim upper[..count].count(order => order is :ahead(_)) + Int(between < count)
    <= lower[..count].count(order => order is :ahead(_))
}
