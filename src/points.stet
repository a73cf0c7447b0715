// Points, and a league's system for awarding them. Points are whole hundredths, so that a half
// point is counted as exactly as any other.

type Written = Decimal(2)

pub type Points = Int where -100_000_000 <= it <= 100_000_000  // what a team starts with
pub type Award = Int where -100_000 <= it <= 100_000           // what a team gets from one game

// Reads a number such as "2" or "0.5", and returns it in hundredths.
pub fn read_hundredths(word: Str) -> Int? { (try Written.read(word)).units }

pub fn text(hundredths: Int) -> Text { Written.units(hundredths).text().without_trailing_zeros() }

pub data Scoring {
  win: Award,
  loss: Award,
  overtime_win: Award,
  overtime_loss: Award,
  tie: Award?,  // This is none if every game has a winner.
} where is_in_order(loss, overtime_loss, overtime_win, win, tie)

// No result is worth more than a win in regulation, or less than a loss in it.
pub fn is_in_order(
  loss: Award,
  overtime_loss: Award,
  overtime_win: Award,
  win: Award,
  tie: Award?,
) -> Bool {
  loss <= overtime_loss <= overtime_win <= win and loss <= (tie else loss) <= win
}

// What the two teams get from a game.
pub data Awards { home: Award, away: Award }

// How a game ends. A case names the winner, and "ot" is overtime or a shootout.
pub type Outcome = home | away | home_ot | away_ot | tie

// An item for each outcome, in the order of `Outcome.all`.
pub inline fn five_of<T>(item: fn(Int) -> T) -> [T; 5] {
  [item(0), item(1), item(2), item(3), item(4)]
}

pub fn Scoring.allows(self, outcome: Outcome) -> Bool {
  // The proofs only consider the outcomes that this allows, so it mustn't leave one out.
  claim result == (outcome is :home | :away | :home_ot | :away_ot or @tie is not none)

  outcome is not :tie or @tie is not none
}

// Only ask about an outcome that the league allows.
pub fn Scoring.awards(self, outcome: Outcome) -> Awards {
  claim @loss <= result.home <= @win and @loss <= result.away <= @win

  // A team never gets less than the one that it beat.
  claim if outcome is :home | :home_ot { result.home >= result.away }
  claim if outcome is :away | :away_ot { result.away >= result.home }

  match outcome {
    :home => Awards { home: @win, away: @loss }
    :away => Awards { home: @loss, away: @win }
    :home_ot => Awards { home: @overtime_win, away: @overtime_loss }
    :away_ot => Awards { home: @overtime_loss, away: @overtime_win }
    :tie => Awards { home: @tie else @loss, away: @tie else @loss }
  }
}

pub fn outcome_of(home_goals: Int, away_goals: Int, is_overtime: Bool) -> Outcome {
  claim (result is :home | :home_ot) == (home_goals > away_goals)
  claim (result is :away | :away_ot) == (away_goals > home_goals)
  claim (result is :home_ot | :away_ot) == (is_overtime and home_goals != away_goals)

  if home_goals == away_goals { return :tie }
  match (home_goals > away_goals, is_overtime) {
    (true, false) => :home
    (true, true) => :home_ot
    (false, false) => :away
    (false, true) => :away_ot
  }
}

// What the league's system gives one team for a score, whether it played at home or away.
pub spec fn Scoring.earned(self, scored: Int, conceded: Int, is_overtime: Bool) -> Award? {
  if scored > conceded {
    return if is_overtime { @overtime_win } else { @win }
  }

  if scored < conceded {
    return if is_overtime { @overtime_loss } else { @loss }
  }

  @tie
}

// **Awards.** Each team gets what the league's system gives for its own side of the score. A score
// is only ruled out if the system has no award for it.
pub proof fn each_team_gets_what_it_earned(
  scoring: Scoring,
  home_goals: Int,
  away_goals: Int,
  is_overtime: Bool,
) {
  spec outcome = outcome_of(home_goals, away_goals, is_overtime)
  claim scoring.allows(outcome) == (scoring.earned(home_goals, away_goals, is_overtime) is not none)
  claim if scoring.allows(outcome) {
    scoring.awards(outcome).home == scoring.earned(home_goals, away_goals, is_overtime)
      and scoring.awards(outcome).away == scoring.earned(away_goals, home_goals, is_overtime)
  }
}
