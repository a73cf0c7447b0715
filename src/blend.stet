// An easier problem for the tiebreak advisor, in which a game may end in a blend of its outcomes.
// It works in floating point, since the search checks whatever comes of it.
//
// Each game in turn is shifted toward the outcome that most lowers the squares of the budgets'
// overflows. Either those fall to nothing, or what's left of them weights the budgets in a way that
// shows that no ending keeps them all.
import ./budget { Budget }
import ./points { Outcome, Scoring, five_of }

// A number for each outcome, in the order of `Outcome.all`.
pub type PerOutcome = [F64; 5]

// A game's loads on one budget.
data Term { budget: Size, loads: PerOutcome }

// A game that's still open, and the budgets that it affects.
data Open { at: Size, shares: PerOutcome, terms: List<Term> }

pub type Blend {
  outcomes: Size,  // how many the league allows, since a tie is the last
  games: List<Open>,
  scales: List<F64>,  // what each budget was multiplied by, to make its largest load 1
  excess: List<F64>,  // how far each budget's load is above its room
}

const max_sweeps = 200
const negligible = 0.002
const top_weight = 65_536.0

pub fn wholly(outcome: Outcome) -> PerOutcome {
  var shares = [0.0; 5]
  shares[Int(outcome)] = 1.0
  shares
}

// `shares` is where each game starts from.
pub fn Blend.new(
  scoring: Scoring,
  picks: [Outcome?],
  budgets: [Budget],
  shares: [PerOutcome],
) -> Blend {
  var games = List<Open>(), picked = List<(Size, Outcome)>()
  for at, pick in picks {
    if pick is some(outcome) {
      picked.push((at, outcome))
    } else {
      games.push(Open { at, shares: shares[at], terms: [] })
    }
  }

  var scales = List<F64>(), excess = List<F64>()
  for index, budget in budgets {
    var largest = 1
    for game in games {
      for load in budget.games[game.at] { largest = max(largest, load.abs()) }
    }

    scale = 1.0 / F64(largest)
    var over =
      scale * F64(picked.sum(((at, outcome)) => budget.games[at][Int(outcome)]) - budget.room)
    for edit game in games {
      if budget.games[game.at] == [0; 5] { continue }
      loads = five_of(i => scale * F64(budget.games[game.at][i]))
      game.terms.push(Term { budget: index, loads })
      over += dot(loads, game.shares)
    }

    scales.push(scale)
    excess.push(over)
  }

  Blend { outcomes: if scoring.allows(:tie) { 5 } else { 4 }, games, scales, excess }
}

fn dot(a: PerOutcome, b: PerOutcome) -> F64 {
  var total = 0.0
  for i in 0..5 { total += a[i] * b[i] }

  total
}

// Shifts the games until the budgets are kept, or it's clear that they can't be. Returns a weight
// for each budget if they can't.
pub fn Blend.settle(edit self) -> List<u32>? {
  for sweep in 0..max_sweeps {
    if @excess.all(over => over < negligible) { break }
    if sweep % 4 == 0 and @is_hopeless() { return @weights() }
    for edit game in @games { game.shift(@outcomes, edit @excess) }
  }

  none
}

// What each outcome would put on the budgets that overflow, weighted by how much they do.
fn Open.costs(self, excess: [F64]) -> PerOutcome {
  var costs = [0.0; 5]
  for term in @terms {
    over = excess[term.budget]
    if over <= 0.0 { continue }
    for i in 0..5 { costs[i] += over * term.loads[i] }
  }

  costs
}

// Moves some of the game's share from its dearest outcome to its cheapest.
fn Open.shift(edit self, outcomes: Size, edit excess: List<F64>) {
  costs = @costs(excess)
  var to = 0
  for i in 1..outcomes {
    if costs[i] < costs[to] { to = i }
  }

  var from = to
  for i in 0..outcomes {
    if @shares[i] > 0.0 and costs[i] > costs[from] { from = i }
  }

  if from == to { return }
  var curvature = 0.0
  for term in @terms {
    change = term.loads[to] - term.loads[from]
    if excess[term.budget] + max(change, 0.0) * @shares[from] > 0.0 { curvature += change * change }
  }

  moved = min((costs[from] - costs[to]) / curvature, @shares[from])
  @shares[from] -= moved
  @shares[to] += moved
  for term in @terms {
    excess[term.budget] += moved * (term.loads[to] - term.loads[from])
  }
}

// Whether the weighted budgets would still overflow if every game took its cheapest outcome.
fn Blend.is_hopeless(self) -> Bool {
  var total = 0.0, weight = 0.0
  for over in @excess {
    if over <= 0.0 { continue }
    total += over * over
    weight += over
  }

  for game in @games {
    costs = game.costs(@excess)
    var cheapest = costs[0]
    for i in 1..@outcomes { cheapest = min(cheapest, costs[i]) }

    total -= dot(costs, game.shares) - cheapest
  }

  total > negligible * weight
}

fn Blend.weights(self) -> List<u32> {
  weights = List.filled_by(@excess.size, at => @overflow(at) * @scales[at])
  var largest = 0.0
  for weight in weights { largest = max(largest, weight) }

  weights.map(
    weight => u32((top_weight * weight / largest).round().to_int() else panic("a weight is finite"))
  )
}

// Writes down each open game's shares.
pub fn Blend.save(self, edit shares: List<PerOutcome>) {
  for game in @games { shares[game.at] = game.shares }
}

// Gives each game the one outcome that overflows least, with the other games as they are.
pub fn Blend.round(edit self) {
  for _ in 0..3 {
    for edit game in @games { game.round(@outcomes, edit @excess) }
  }
}

fn Open.round(edit self, outcomes: Size, edit excess: List<F64>) {
  // Where it makes no difference, the outcome with the largest share is kept.
  var costs = five_of(i => -negligible * negligible * @shares[i])
  for term in @terms {
    excess[term.budget] -= dot(term.loads, @shares)
    for i in 0..outcomes {
      costs[i] += max(excess[term.budget] + term.loads[i], 0.0).powi(2)
    }
  }

  var best = 0
  for i in 1..outcomes {
    if costs[i] < costs[best] { best = i }
  }

  @shares = wholly(Outcome.all[best])
  for term in @terms { excess[term.budget] += term.loads[best] }
}

pub fn Blend.overflow(self, budget: Size) -> F64 { max(@excess[budget], 0.0) }

// How much each open game has to do with the budgets that overflow.
pub fn Blend.blame(self) -> List<(Size, F64)> {
  @games.map(game => {
    var total = 0.0
    for term in game.terms { total += @overflow(term.budget) }

    (game.at, total)
  })
}

pub fn likeliest(shares: PerOutcome) -> Outcome {
  Outcome.all.max_by(outcome => shares[Int(outcome)]) else panic("there are outcomes")
}
