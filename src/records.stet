// Each team's record: its figure for each stat, from what the sheet gave and the games since.
//
// `among` says which teams count as opponents for `head_to_head`. The other stats ignore it.
// `finals` has each game's outcome, or none if it's still to play.
import ./league { Game, League, Meeting, Stat }
import ./points { Award, Awards, Outcome, Scoring, five_of }

// What an outcome adds to each side's figure.
pub fn worth(scoring: Scoring, stat: Stat, outcome: Outcome) -> Awards {
  claim least(scoring, stat) <= result.home <= most(scoring, stat)
  claim least(scoring, stat) <= result.away <= most(scoring, stat)

  match (stat, outcome) {
    (:points | :head_to_head, _) => scoring.awards(outcome)
    (:wins, :home | :home_ot) | (:regulation_wins, :home) => Awards { home: 1, away: 0 }
    (:wins, :away | :away_ot) | (:regulation_wins, :away) => Awards { home: 0, away: 1 }
    (:wins | :regulation_wins, _) => Awards { home: 0, away: 0 }
  }
}

// The least and the most that one game can be worth to a team.
pub fn least(scoring: Scoring, stat: Stat) -> Award {
  if stat is :points | :head_to_head { scoring.loss } else { 0 }
}

pub fn most(scoring: Scoring, stat: Stat) -> Award {
  if stat is :points | :head_to_head { scoring.win } else { 1 }
}

// ## What a figure is
// These have no `require`, for the reason that questions.stet gives.

pub spec fn counts_against_spec(stat: Stat, among: [Bool], opponent: Int) -> Bool {
  stat is not :head_to_head or among.get(opponent) == true
}

pub spec fn taken_in(meeting: Meeting, among: [Bool], team: Int) -> Int {
  if team == meeting.first and among.get(meeting.second) == true { return meeting.to_first }
  if team == meeting.second and among.get(meeting.first) == true { meeting.to_second } else { 0 }
}

// The figure that the sheet gave a team.
pub spec fn start(league: League, stat: Stat, among: [Bool], team: Int) -> Int {
  entry = league.teams.get(team) else return 0
  match stat {
    :points => entry.points
    :head_to_head => league.meetings.sum(meeting => taken_in(meeting, among, team))
    :regulation_wins => entry.regulation_wins
    :wins => entry.wins
  }
}

// What a game adds to a team's figure, if it's worth `awards` to its two sides.
pub spec fn gain(game: Game, awards: Awards, stat: Stat, among: [Bool], team: Int) -> Int {
  if team == game.home and counts_against_spec(stat, among, game.away) { return awards.home }
  if team == game.away and counts_against_spec(stat, among, game.home) { awards.away } else { 0 }
}

pub spec fn worth_or(scoring: Scoring, stat: Stat, final: Outcome?, unplayed: Award) -> Awards {
  outcome = final else return Awards { home: unplayed, away: unplayed }
  worth(scoring, stat, outcome)
}

// What the first `count` games add to a team's figure.
pub spec fn gained(
  league: League,
  finals: [Outcome?],
  stat: Stat,
  among: [Bool],
  team: Int,
  unplayed: Award,
  count: Int,
) -> Int {
  if finals.size != league.games.size or count > finals.size { return 0 }
  range_list(0, count).sum(at => {
    gain(league.games[at], worth_or(league.scoring, stat, finals[at], unplayed), stat, among, team)
  })
}

// A team's figure, if each game that's left is worth `unplayed` to both of its teams.
pub spec fn figure(
  league: League,
  finals: [Outcome?],
  stat: Stat,
  among: [Bool],
  team: Int,
  unplayed: Award,
) -> Int {
  start(league, stat, among, team)
    + gained(league, finals, stat, among, team, unplayed, finals.size)
}

// ## Adding them up

// Returns every team's figure. By default, it's the figure so far.
pub fn figures(
  league: League,
  finals: [Outcome?],
  stat: Stat,
  among: [Bool] = [],
  unplayed: Award = 0,
) -> List<Int> {
  require finals.size == league.games.size
  claim result.size == league.teams.size
  claim every team in 0..result.size {
    result[team] == figure(league, finals, stat, among, team, unplayed)
  }

  // The bounds add up every game several times for each question, so the loop only looks things up.
  worths = five_of(i => worth(league.scoring, stat, Outcome.all[i]))
  var totals = starts(league, stat, among)
  for at, game in league.games {
    invariant every team in 0..league.teams.size {
      totals[team]
        == start(league, stat, among, team)
          + gained(league, finals, stat, among, team, unplayed, at)
    }

    awards = if finals[at] is some(outcome) {
      worths[Int(outcome)]
    } else {
      Awards { home: unplayed, away: unplayed }
    }

    if counts_against(stat, among, game.away) { totals[game.home] += awards.home }
    if counts_against(stat, among, game.home) { totals[game.away] += awards.away }
  }

  totals
}

// Whether what a team takes from this opponent goes into its figure.
fn counts_against(stat: Stat, among: [Bool], opponent: Size) -> Bool {
  claim result == counts_against_spec(stat, among, opponent)

  stat is not :head_to_head or among.get(opponent) == true
}

pub fn gain_from(game: Game, awards: Awards, stat: Stat, among: [Bool], team: Size) -> Int {
  claim result == gain(game, awards, stat, among, team)

  if team == game.home and counts_against(stat, among, game.away) { return awards.home }
  if team == game.away and counts_against(stat, among, game.home) { awards.away } else { 0 }
}

fn starts(league: League, stat: Stat, among: [Bool]) -> List<Int> {
  claim result.size == league.teams.size
  claim every team in 0..result.size { result[team] == start(league, stat, among, team) }

  match stat {
    :points => league.teams.map(team => Int(team.points))
    :head_to_head => taken_in_meetings(league, among)
    :regulation_wins => league.teams.map(team => Int(team.regulation_wins))
    :wins => league.teams.map(team => Int(team.wins))
  }
}

fn taken_in_meetings(league: League, among: [Bool]) -> List<Int> {
  claim result.size == league.teams.size
  claim every team in 0..result.size { result[team] == start(league, :head_to_head, among, team) }

  var taken = List.filled(league.teams.size, 0)
  for meeting in league.meetings {
    if among.get(meeting.second) == true { taken[meeting.first] += meeting.to_first }
    if among.get(meeting.first) == true { taken[meeting.second] += meeting.to_second }
  }

  taken
}

// Returns what each team has taken from each other one, as `taken[opponent][team]`.
pub fn taken_from_each(league: League, finals: [Outcome?], unplayed: Award = 0) -> List<List<Int>> {
  List.filled_by(league.teams.size, opponent => {
    among = List.filled_by(league.teams.size, team => team == opponent)
    figures(league, finals, :head_to_head, among, unplayed)
  })
}

pub proof fn only_head_to_head_has_opponents(
  league: League,
  finals: [Outcome?],
  stat: Stat,
  among: [Bool],
  others: [Bool],
  team: Int,
  unplayed: Award,
) {
  claim if stat is not :head_to_head {
    figure(league, finals, stat, among, team, unplayed)
      == figure(league, finals, stat, others, team, unplayed)
  }
}

// **Wins.** A score is a win for whoever has more goals, and one in regulation unless it has OT.
pub proof fn each_win_is_counted(
  scoring: Scoring,
  home_goals: Int,
  away_goals: Int,
  is_overtime: Bool,
) {
  spec outcome = points.outcome_of(home_goals, away_goals, is_overtime)
  spec wins = worth(scoring, :wins, outcome)
  spec in_regulation = worth(scoring, :regulation_wins, outcome)
  claim wins.home == Int(home_goals > away_goals) and wins.away == Int(away_goals > home_goals)
  claim in_regulation == if is_overtime { Awards { home: 0, away: 0 } } else { wins }
  claim worth(scoring, :points, outcome) == scoring.awards(outcome)
  claim worth(scoring, :head_to_head, outcome) == scoring.awards(outcome)
}

// **Counted once.** A game's first score adds its worth to its two teams' figures, and to nobody
// else's. For `head_to_head`, that's only if the opponent is among those that count.
pub proof fn a_score_counts_once_in_every_record(
  league: League,
  finals: [Outcome?],
  at: Size,
  outcome: Outcome,
  stat: Stat,
  among: [Bool],
  team: Size,
) {
  require finals.size == league.games.size, at < finals.size, finals[at] is none

  spec game = league.games[at]
  spec awards = worth(league.scoring, stat, outcome)
  claim figure(league, finals.with_item_at(at, outcome), stat, among, team, 0)
      - figure(league, finals, stat, among, team, 0)
    == if team == game.home and counts_against_spec(stat, among, game.away) {
      awards.home
    } else if team == game.away and counts_against_spec(stat, among, game.home) {
      awards.away
    } else {
      0
    }
}
