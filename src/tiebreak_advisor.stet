// Suggests the tiebreak search's next move. As with the advisor on points, the search checks
// whatever it's told, so a mistake here can't make an answer wrong.
//
// It looks for an ending that keeps the limits so far. If that misses the goal, then some rival is
// on the wrong side of the team without having been assumed to be, and the search splits on that.
import ./blend { Blend, PerOutcome }
import ./budget { Budget, are_overloaded }
import ./league { League }
import ./limit { Limit }
import ./points { Outcome }
import ./prospects { Prospect }
import ./questions { Goal, Question, Results }
import ./ranking { Order }
import ./records

pub type Advice =
  | solved(Results)
  | overloaded(List<u32>)  // a weight for each budget, which shows that they can't all be kept
  | split(Limit)           // to try this limit, and then its opposite
  | decide_game(game: Size, first: Outcome)

// Each piece of advice starts from the blend that the last one reached.
pub type Advisor { league: League, question: Question, shares: List<PerOutcome> }

pub fn Advisor.new(league: League, question: Question, start: [Outcome]) -> Advisor {
  Advisor { league, question, shares: start.map(outcome => blend.wholly(outcome)) }
}

pub fn Advisor.advise(edit self, picks: [Outcome?], limits: [Limit], budgets: [Budget]) -> Advice {
  var mix = Blend(@league.scoring, picks, budgets, @shares)
  if mix.settle() is some(weights) and are_overloaded(@league, picks, budgets, weights) {
    return :overloaded(weights)
  }

  mix.save(edit @shares)
  var rounded = copy @shares
  mix.round()
  mix.save(edit rounded)
  results = List.filled_by(picks.size, at => picks[at] else blend.likeliest(rounded[at]))
  ending = results.map(outcome => some(outcome))
  standing = ranking.compare(@league, ending, @question.team)
  if questions.reaches_goal(standing, @league.spots, @question) { return :solved(results) }

  if @next_limit(picks, limits, ending, standing) is some(limit) { return :split(limit) }
  (game, _) = mix.blame().max_by(((at, blame)) => {
    blame * (1.01 - @shares[at][Int(blend.likeliest(@shares[at]))])
  }) else panic("with every game decided, the prospects are exact")

  :decide_game(game, blend.likeliest(@shares[game]))
}

fn counts_against(goal: Goal, order: Order) -> Bool {
  match goal {
    :through => order is not :behind(_)
    :level => order is :ahead(_)
    :miss => order is :behind(_)
  }
}

fn Advisor.next_limit(
  self,
  picks: [Outcome?],
  limits: [Limit],
  ending: [Outcome?],
  standing: [Order],
) -> Limit? {
  team = @question.team
  var history: List<List<Prospect>> = [prospects.all_level(@league)]
  for step in 0..ranking.step_count(@league) {
    history.push(prospects.after_step(@league, picks, team, limits, step, history[step]))
  }

  last = history[history.size - 1]
  var suspects = List.filled_by(standing.size, rival => {
    counts_against(@question.goal, standing[rival])
      and not counts_against(@question.goal, last[rival].best_for(@question.goal))
  })

  var step = 0
  while step < ranking.step_count(@league) {
    stat = ranking.stat_at(@league, step)
    (earlier, later) = (history[step], history[step + 1])
    doubtful = List
      .filled_by(later.size, rival => Size(rival))
      .filter(rival => suspects[rival] and later[rival].is_open())
    if doubtful.is_empty() {
      step += 1
      continue
    }

    if stat is :head_to_head and earlier.any(prospect => prospect.is_unsure()) {
      suspects = earlier.map(prospect => prospect.is_unsure())
      step = 0
      continue
    }

    among = prospects.opponents(stat, earlier)
    totals = records.figures(@league, ending, stat, among)
    sign = if @question.goal is :miss { -1 } else { 1 }
    rival = doubtful.max_by(rival => sign * totals[rival]) else panic("there's a doubtful rival")
    splits_ahead = if sign > 0 { later[rival].may_be_ahead } else { not later[rival].may_be_behind }
    bound = if splits_ahead { 0 } else { -1 }
    return Limit { rival, stat, among, bound, is_above: totals[rival] - totals[team] > bound }
  }

  none
}
