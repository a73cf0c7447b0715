// Suggests the tiebreak search's next move. As with the advisor on points, the search checks
// whatever it's told, so a mistake here can't make an answer wrong.
//
// It looks for an ending that keeps the limits so far. If that misses the goal, then some rival is
// on the wrong side of the team without having been assumed to be, and the search splits on that.
import ./blend { Blend, PerOutcome }
import ./budget { Budget, are_overloaded }
import ./league { League, Stat }
import ./limit { Limit }
import ./points { Outcome }
import ./prospects { Prospect }
import ./questions { Goal, Question, Results }
import ./ranking { Order }
import ./records

pub type Advice =
  | solved(Results)
  | overloaded(List<u32>)  // a weight for each budget, which shows that they can't all be kept
  | split(Limit)           // to try this limit, and then its opposite
  | decide_game(game: Size, first: Outcome)

const least_part = 0.05  // A smaller part of a win is taken for noise.

// Each piece of advice starts from the blend that the last one reached.
pub type Advisor { league: League, question: Question, shares: List<PerOutcome> }

pub fn Advisor.new(league: League, question: Question, start: [Outcome]) -> Advisor {
  Advisor { league, question, shares: start.map(outcome => blend.wholly(outcome)) }
}

pub fn Advisor.advise(edit self, picks: [Outcome?], limits: [Limit], budgets: [Budget]) -> Advice {
  var mix = Blend(@league.scoring, picks, budgets, @shares)
  if mix.settle() is some(weights) and are_overloaded(@league, picks, budgets, weights) {
    return :overloaded(weights)
  }

  mix.save(edit @shares)
  var rounded = copy @shares
  mix.round()
  mix.save(edit rounded)
  results = List.filled_by(picks.size, at => picks[at] else blend.likeliest(rounded[at]))
  ending = results.map(outcome => some(outcome))
  standing = ranking.compare(@league, ending, @question.team)
  if questions.reaches_goal(standing, @league.spots, @question) { return :solved(results) }

  // A split with only one way to go costs nothing, and tells the blend more.
  splits = @splits_on_order(picks, limits, ending, standing)
  forced = splits.first_where(limit => {
    @is_ruled_out(picks, limits + [limit]) or @is_ruled_out(picks, limits + [limit.opposite()])
  })

  if (forced else splits.first()) is some(limit) { return :split(limit) }

  // The limits would reach the goal, but no real ending has been found that keeps them.
  if @split_on_wins(picks, limits, mix) is some(limit) { return :split(limit) }

  // Of the games that are most to blame, it takes one that the blend is least sure of.
  (game, _) = mix.blame().max_by(((at, blame)) => {
    blame * (1.01 - @shares[at][Int(blend.likeliest(@shares[at]))])
  }) else panic("with every game decided, the prospects are exact")

  :decide_game(game, blend.likeliest(@shares[game]))
}

// Looks for a rival whose limits overflow, and whom the blend gives part of a win. One split on its
// wins does the work of deciding many games.
fn Advisor.split_on_wins(self, picks: [Outcome?], limits: [Limit], rounded: Blend) -> Limit? {
  var blame = List.filled(@league.teams.size, 0.0)
  for at, limit in limits { blame[limit.rival] += rounded.overflow(at) }

  var best: Limit? = none, best_score = 0.0
  for stat in [Stat.wins, :regulation_wins] {
    if stat is :regulation_wins and not overtime_matters(@league) { continue }
    totals = @blended_figures(picks, stat)
    for rival, total in totals {
      lead = total - totals[@question.team]
      part = (lead - lead.round()).abs()
      if part < least_part or part * blame[rival] <= best_score { continue }
      bound = lead.floor().to_int() else panic("a lead is finite")
      limit = Limit { rival, stat, among: [], bound, is_above: lead.round() > lead }

      // A blend that hasn't settled can be outside a limit, which mustn't be assumed over and over.
      if limits.has(limit) or limits.has(limit.opposite()) { continue }
      best = limit
      best_score = part * blame[rival]
    }
  }

  best
}

fn overtime_matters(league: League) -> Bool {
  league.tiebreaks.has(:regulation_wins)
    or league.scoring.awards(:home) != league.scoring.awards(:home_ot)
}

fn Advisor.blended_figures(self, picks: [Outcome?], stat: Stat) -> List<F64> {
  var totals = records.figures(@league, picks, stat).map(total => F64(total))
  for at, game in @league.games {
    if picks[at] is not none { continue }
    for outcome in Outcome.all {
      awards = records.worth(@league.scoring, stat, outcome)
      totals[game.home] += @shares[at][Int(outcome)] * F64(awards.home)
      totals[game.away] += @shares[at][Int(outcome)] * F64(awards.away)
    }
  }

  totals
}

fn counts_against(goal: Goal, order: Order) -> Bool {
  match goal {
    :through => order is not :behind(_)
    :level => order is :ahead(_)
    :miss => order is :behind(_)
  }
}

fn Advisor.is_ruled_out(self, picks: [Outcome?], limits: [Limit]) -> Bool {
  prospects.rule_out(prospects.of(@league, picks, @question.team, limits), @league.spots, @question)
}

// Returns a split for each rival that spoils this ending, and whose order is still open. Those on
// earlier steps come first, and each starts with the side that the ending is on.
fn Advisor.splits_on_order(
  self,
  picks: [Outcome?],
  limits: [Limit],
  ending: [Outcome?],
  standing: [Order],
) -> List<Limit> {
  (team, goal, steps) = (@question.team, @question.goal, ranking.step_count(@league))
  var history: List<List<Prospect>> = [prospects.all_level(@league)]
  for step in 0..steps {
    history.push(prospects.after_step(@league, picks, team, limits, step, history[step]))
  }

  rivals = List.filled_by(standing.size, rival => Size(rival))
  var spoilers = rivals.filter(rival => {
    counts_against(goal, standing[rival])
      and not counts_against(goal, history[steps][rival].best_for(goal))
  })

  var splits = List<Limit>()
  for step in reverse 0..steps {
    (stat, earlier, later) = (ranking.stat_at(@league, step), history[step], history[step + 1])
    open = spoilers.filter(rival => later[rival].is_open() and not earlier[rival].is_open())
    if open.is_empty() { continue }

    // Head to head has to wait until it's known just which teams are level.
    unsure = rivals.filter(rival => earlier[rival].is_unsure())
    if stat is :head_to_head and not unsure.is_empty() {
      for rival in unsure { _ = spoilers.push_unique(rival) }
      continue
    }

    among = prospects.opponents(stat, earlier)
    totals = records.figures(@league, ending, stat, among)
    worst_first =
      open.sorted_by(rival => if goal is :miss { totals[rival] } else { -totals[rival] })
    splits = worst_first.map(rival => {
      bound = first_bound(goal, later[rival])
      Limit { rival, stat, among, bound, is_above: totals[rival] - totals[team] > bound }
    }) + splits
  }

  splits
}

// A bound of 0 splits ahead from the rest, and -1 splits behind. The worse for the goal goes first.
fn first_bound(goal: Goal, prospect: Prospect) -> Int {
  splits_ahead = if goal is :miss { not prospect.may_be_behind } else { prospect.may_be_ahead }
  if splits_ahead { 0 } else { -1 }
}
