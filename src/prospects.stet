// Where each rival could still finish against a team, going by the least and the most that each of
// their figures could come to, and by any limits that are assumed. It follows the ranking a step at
// a time.
part proofs/prospects

import ./league { League, Stat }
import ./limit { Limit, all_are_met }
import ./points { Outcome }
import ./questions { Goal, Question, Results, as_finals, completes, is_at_goal }
import ./ranking { Order, lead, orders, orders_after, step_count }
import ./records { figures, least, most }

pub data Prospect { may_be_ahead: Bool, may_be_level: Bool, may_be_behind: Bool }

// The least and the most that a rival's figure could be above the team's.
data Span { low: Int, high: Int }

pub spec fn Prospect.allows(self, order: Order) -> Bool {
  match order {
    :ahead(_) => @may_be_ahead
    :level => @may_be_level
    :behind(_) => @may_be_behind
  }
}

pub spec fn allow(prospects: [Prospect], standing: [Order]) -> Bool {
  prospects.size == standing.size
    and every rival, prospect in prospects { prospect.allows(standing[rival]) }
}

pub spec fn is_in_scope(
  league: League,
  finals: [Outcome?],
  team: Int,
  limits: [Limit],
  results: [Outcome],
) -> Bool {
  completes(league, finals, results) and all_are_met(limits, league, team, results)
}

// Returns every team's prospect against this one.
pub fn of(league: League, finals: [Outcome?], team: Size, limits: [Limit]) -> List<Prospect> {
  require finals.size == league.games.size, team < league.teams.size
  claim result.size == league.teams.size
  claim every results: Results {
    if is_in_scope(league, finals, team, limits, results) {
      allow(result, orders(league, as_finals(results), team))
    }
  }

  var prospects = all_level(league)
  for step in 0..step_count(league) {
    invariant every results: Results {
      if is_in_scope(league, finals, team, limits, results) {
        allow(prospects, orders_after(league, as_finals(results), team, step))
      }
    }

    prospects = after_step(league, finals, team, limits, step, prospects)
  }

  prospects
}

// Before the first step, nothing has split the teams.
pub fn all_level(league: League) -> List<Prospect> {
  List.filled(league.teams.size, Prospect {
    may_be_ahead: false,
    may_be_level: true,
    may_be_behind: false,
  })
}

pub fn after_step(
  league: League,
  finals: [Outcome?],
  team: Size,
  limits: [Limit],
  step: Int,
  earlier: [Prospect],
) -> List<Prospect> {
  require finals.size == league.games.size, team < league.teams.size
  require earlier.size == league.teams.size, 0 <= step < step_count(league)
  claim result.size == league.teams.size
  claim every results: Results {
    if is_in_scope(league, finals, team, limits, results)
        and allow(earlier, orders_after(league, as_finals(results), team, step)) {
      allow(result, orders_after(league, as_finals(results), team, step + 1))
    }
  }

  // Head to head could go any way until it's known just which teams are level.
  stat = ranking.stat_at(league, step)
  if stat is :head_to_head and earlier.any(prospect => prospect.is_unsure()) {
    return List.filled_by(earlier.size, rival => {
      earlier[rival].narrowed(
        if rival == team { Span { low: 0, high: 0 } } else { Span { low: -1, high: 1 } }
      )
    })
  }

  among = opponents(stat, earlier)
  leads = spans(league, finals, stat, among, team, limits)
  later = List.filled_by(earlier.size, rival => earlier[rival].narrowed(leads[rival]))
  prove every results: Results {
    if is_in_scope(league, finals, team, limits, results)
        and allow(earlier, orders_after(league, as_finals(results), team, step)) {
      allow(later, orders_after(league, as_finals(results), team, step + 1))
    }
  } by {
    standing = orders_after(league, as_finals(results), team, step)
    level = standing.map(order => order is :level)
    prove stat is not :head_to_head or among == level
    prove every rival in 0..earlier.size {
      lead(league, as_finals(results), stat, among, rival, team)
        == lead(league, as_finals(results), stat, level, rival, team)
    } by {
      records.only_head_to_head_has_opponents(
        league,
        as_finals(results),
        stat,
        among,
        level,
        rival,
        0,
      )
      records.only_head_to_head_has_opponents(
        league,
        as_finals(results),
        stat,
        among,
        level,
        team,
        0,
      )
    }
  }

  later
}

// The `among` for a step. It's empty if the stat ignores it, so that a limit on that stat still
// applies when more is known about who's level.
pub fn opponents(stat: Stat, earlier: [Prospect]) -> List<Bool> {
  if stat is :head_to_head { earlier.map(prospect => prospect.may_be_level) } else { [] }
}

pub fn Prospect.is_open(self) -> Bool { @is_unsure() or (@may_be_ahead and @may_be_behind) }

// Whether it may be level, and may not be.
pub fn Prospect.is_unsure(self) -> Bool { @may_be_level and (@may_be_ahead or @may_be_behind) }

fn Prospect.narrowed(self, span: Span) -> Prospect {
  Prospect {
    may_be_ahead: @may_be_ahead or (@may_be_level and span.high > 0),
    may_be_level: @may_be_level and span.low <= 0 <= span.high,
    may_be_behind: @may_be_behind or (@may_be_level and span.low < 0),
  }
}

fn spans(
  league: League,
  finals: [Outcome?],
  stat: Stat,
  among: [Bool],
  team: Size,
  limits: [Limit],
) -> List<Span> {
  require finals.size == league.games.size, team < league.teams.size
  claim result.size == league.teams.size
  claim every results: Results {
    if is_in_scope(league, finals, team, limits, results) {
      every rival, span in result {
        span.low <= lead(league, as_finals(results), stat, among, rival, team) <= span.high
      }
    }
  }

  lows = figures(league, finals, stat, among, least(league.scoring, stat))
  highs = figures(league, finals, stat, among, most(league.scoring, stat))
  prove every results: Results {
    if is_in_scope(league, finals, team, limits, results) {
      every side in 0..lows.size {
        lows[side]
          <= records.figure(league, as_finals(results), stat, among, side, 0)
          <= highs[side]
      }
    }
  } by {
    figures_end_within_bounds(league, finals, results, stat, among)
  }

  var found = List.filled_by(lows.size, rival => {
    if rival == team { return Span { low: 0, high: 0 } }
    Span { low: lows[rival] - highs[team], high: highs[rival] - lows[team] }
  })

  for limit in limits {
    if limit.stat != stat or limit.among != among { continue }
    edit span = found[limit.rival]
    if limit.is_above {
      span.low = max(span.low, limit.bound + 1)
    } else {
      span.high = min(span.high, limit.bound)
    }
  }

  found
}

// Returns true if too many rivals are sure to count against the goal.
pub fn rule_out(prospects: [Prospect], spots: Int, question: Question) -> Bool {
  require question.team < prospects.size
  claim if result {
    every standing: List<Order> {
      if allow(prospects, standing) { not is_at_goal(standing, spots, question) }
    }
  }

  hopes = List.filled_by(prospects.size, rival => prospects[rival].best_for(question.goal))
  not questions.reaches_goal(hopes, spots, question)
}

// The order that would suit the goal best, of those that the rival could finish in.
pub fn Prospect.best_for(self, goal: Goal) -> Order {
  (ahead, behind) = (Order.ahead(:points), Order.behind(:points))
  if goal is :miss {
    if @may_be_ahead { ahead } else if @may_be_level { :level } else { behind }
  } else {
    if @may_be_behind { behind } else if @may_be_level { :level } else { ahead }
  }
}
