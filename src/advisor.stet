// Suggests the search's next move. The search checks whatever it's told, so a mistake here can
// waste time or stop a search, but can't make an answer wrong.
//
// The advice comes from an easier puzzle, in which a game may split its load between its teams in
// any way. That's a maximum flow. For the usual hockey systems every such split is a real outcome,
// so the search only has to decide which rivals go over.
import graph { Network }
import ./branch { Branch, Fate, least_load_on, load_on }
import ./points { Outcome }
import ./puzzle { Choice, Pairing, Puzzle }

pub type Advice =
  | solved(List<Outcome>)   // an outcome for each of the puzzle's games
  | overloaded(List<Bool>)  // a group of teams, which shows that the branch has no solution
  | decide_team(Size)
  | decide_game(Size)

// The network has a node for each team, and then a source and a sink. Each game's load starts on
// its home team, and can flow to its away team.
pub type Advisor {
  network: Network,
  edge_of_game: List<Size>,
  game_load: Int,  // the least that a game can put on its two teams together
}

pub fn Advisor.new(puzzle: Puzzle) -> Advisor {
  teams = puzzle.room.size
  var edges =
    List.filled_by(teams, team => (teams, team)) + List.filled_by(teams, team => (team, teams + 1))
  var edge_of_pair = Map<(Int, Int), Size>(), edge_of_game = List<Size>()
  for game in puzzle.games {
    pair: (Int, Int) = (game.home, game.away)
    if not edge_of_pair.has(pair) {
      edge_of_pair[pair] = edges.size
      edges.push(pair)
    }

    edge_of_game.push(edge_of_pair.get(pair) else panic("the pair has just been given an edge"))
  }

  network = Network.from_edges(teams + 2, edges) else panic("every edge is between two nodes")
  Advisor { network, edge_of_game, game_load: least_load_on(puzzle.choices, true, true) }
}

pub fn Advisor.advise(self, puzzle: Puzzle, branch: Branch) -> Advice {
  claim if result is :decide_game(game) { game < puzzle.games.size }

  match @share_out(puzzle, branch, branch.fates.map(fate => fate is not :over)) {
    :shared(plan) => follow(puzzle, branch, plan)
    :stuck(group) => {
      // Someone in the group has to go over. That only helps if those who can't have enough room.
      team = @most_pressed(puzzle, branch, group) else return :overloaded(group)
      match @share_out(puzzle, branch, branch.fates.map(fate => fate is :within)) {
        :stuck(smaller) => :overloaded(smaller)
        :shared(_) => :decide_team(team)
      }
    }
  }
}

// What each game puts on its home team and its away team, and the room that each team has left.
data Plan { loads: List<(Int, Int)>, slack: List<Int> }

type Sharing = shared(Plan) | stuck(group: List<Bool>)

// Shares out the games' loads so that all the `limited` teams stay within their room, or finds a
// group of them that can't. A game against any other team can put all of its load there.
fn Advisor.share_out(self, puzzle: Puzzle, branch: Branch, limited: [Bool]) -> Sharing {
  teams = limited.size
  var slack = copy puzzle.room, capacities = List.filled(@network.edge_count, u32(0))
  var loads = List.filled(puzzle.games.size, (0, 0))
  for index, game in puzzle.games {
    if branch.picks[index] is some(pick) {
      loads[index] = (pick.home, pick.away)
    } else if limited[game.home] and limited[game.away] {
      loads[index] = (@game_load, 0)
      capacities[@edge_of_game[index]] += u32(@game_load)
    }

    slack[game.home] -= loads[index].0
    slack[game.away] -= loads[index].1
  }

  var excess = 0
  for team in 0..teams {
    if not limited[team] { continue }
    capacities[if slack[team] < 0 { team } else { teams + team }] = u32(slack[team].abs())
    excess += max(-slack[team], 0)
  }

  var flow = @network.max_flow(teams, teams + 1, capacities)
  if flow.total < excess { return :stuck(copy flow.is_source_side[..teams]) }

  for index, game in puzzle.games {
    if branch.picks[index] is not none { continue }
    edit unplaced = flow.edge_flows[@edge_of_game[index]]
    moved = min(Int(unplaced), loads[index].0)
    unplaced -= u32(moved)
    loads[index] = (loads[index].0 - moved, moved)
    slack[game.home] += moved
    slack[game.away] -= moved
  }

  :shared(Plan { loads, slack })
}

// Of a group's open teams, returns the one whose going over would most relieve the rest.
fn Advisor.most_pressed(self, puzzle: Puzzle, branch: Branch, group: [Bool]) -> Size? {
  var relief = puzzle.room.map(room => -room)
  for game in puzzle.games {
    if group[game.home] and group[game.away] {
      relief[game.home] += @game_load
      relief[game.away] += @game_load
    }
  }

  open_teams(branch).filter(team => group[team]).max_by(team => relief[team])
}

fn open_teams(branch: Branch) -> List<Size> {
  List.filled_by(branch.fates.size, team => Size(team)).filter(team => branch.fates[team] is :open)
}

// Turns a plan into real outcomes. If that puts too many teams over, there is more to decide.
fn follow(puzzle: Puzzle, branch: Branch, take plan: Plan) -> Advice {
  var outcomes = plan.fit_real_outcomes(puzzle, branch)
  while plan.teams_over() > puzzle.spare {
    before = plan.overflow(branch)
    outcomes = plan.fit_real_outcomes(puzzle, branch)
    if plan.overflow(branch) >= before { break }
  }

  if plan.teams_over() <= puzzle.spare { return :solved(outcomes) }
  if open_teams(branch).min_by(team => plan.slack[team]) is some(team) { return :decide_team(team) }

  tightest = open_games(puzzle, branch).min_by(index => {
    min(plan.slack[puzzle.games[index].home], plan.slack[puzzle.games[index].away])
  })

  :decide_game(tightest else panic("a plan with no game left to decide is exact"))
}

// A game against a team that's over needs no deciding, since that team can take all of its load.
fn open_games(puzzle: Puzzle, branch: Branch) -> List<Size> {
  var open = List<Size>()
  for index, game in puzzle.games {
    is_contested = branch.fates[game.home] is not :over and branch.fates[game.away] is not :over
    if branch.picks[index] is none and is_contested { open.push(index) }
  }

  open
}

// Gives each game in turn the outcome that suits its teams best, with the other games as they are.
fn Plan.fit_real_outcomes(edit self, puzzle: Puzzle, branch: Branch) -> List<Outcome> {
  var outcomes = List<Outcome>()
  for index, game in puzzle.games {
    @slack[game.home] += @loads[index].0
    @slack[game.away] += @loads[index].1
    choice = branch.picks[index] else @best_fit(puzzle, branch, game)
    @slack[game.home] -= choice.home
    @slack[game.away] -= choice.away
    @loads[index] = (choice.home, choice.away)
    outcomes.push(choice.outcome)
  }

  outcomes
}

// Prefers the least overflow, and then the least load on the teams that have to stay within room.
fn Plan.best_fit(self, puzzle: Puzzle, branch: Branch, game: Pairing) -> Choice {
  (home_counts, away_counts) =
    (branch.fates[game.home] is not :over, branch.fates[game.away] is not :over)
  puzzle.choices.min_by(choice => {
    home_slack = if home_counts { @slack[game.home] - choice.home } else { Int.max_value() }
    away_slack = if away_counts { @slack[game.away] - choice.away } else { Int.max_value() }
    (
      cost_of(home_slack) + cost_of(away_slack),
      load_on(choice, home_counts, away_counts),
      -min(home_slack, away_slack),
    )
  }) else panic("a game always has an outcome")
}

fn Plan.teams_over(self) -> Int { @slack.count(left => left < 0) }

fn Plan.overflow(self, branch: Branch) -> i128 {
  var total: i128 = 0
  for team, left in @slack {
    if branch.fates[team] is not :over { total += cost_of(left) }
  }

  total
}

// Squaring an overflow spreads it out, until it reaches teams that have room for it.
fn cost_of(slack: Int) -> i128 {
  if slack < 0 { i128(slack) * slack } else { 0 }
}
