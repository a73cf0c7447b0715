// A league, and the final scores that have come in since its standings were supplied. A game keeps
// its position once it's played, so a list of results means the same before and after a score.
import server/store
import ./league { League }
import ./points { Award, Awards, Outcome }
import ./records
import ./rejection { Rejection }

// There's one for each game, which is none until it's played.
pub type Finals = List<Outcome?>

pub type Season { pub readonly league: League, pub readonly finals: Finals }
  where finals.size == league.games.size,
    every final in finals { league.scoring.allows(final else :home) }

pub Season is store.Row

pub fn Season.new(take league: League) -> Season {
  claim result.league == old league and every final in result.finals { final is none }
  claim every team, entry in result.league.teams { result.total(team, 0) == entry.points }

  finals = Finals.filled(league.games.size, none)
  Season { league, finals }
}

// Returns false if the game already had this outcome, so that a score is safe to send again.
pub fn Season.record(edit self, game: Size, outcome: Outcome) -> Bool fails Rejection {
  require game < @finals.size

  // **Scores.** A game's first score is accepted, and no score changes it or another game's.
  claim succeeds
    == (@league.scoring.allows(outcome) and (old @finals[game] else outcome) == outcome)
  claim if succeeds { result == (old @finals[game] is none) }
  claim @league == old @league
  claim @finals == if succeeds { (old @finals).with_item_at(game, outcome) } else { old @finals }

  if not @league.scoring.allows(outcome) { fail Rejection.no_ties }
  if @finals[game] is some(earlier) {
    if earlier != outcome { fail Rejection.already_final }
    return false
  }

  @finals[game] = outcome
  true
}

// Takes back a score, so that its game is still to be played.
pub fn Season.undo(edit self, game: Size, outcome: Outcome) fails Rejection {
  require game < @finals.size

  // **Taking back.** Only the outcome that a game has can be taken back, and nothing else changes.
  claim succeeds == (old @finals[game] == outcome)
  claim @league == old @league
  claim @finals == if succeeds { (old @finals).with_item_at(game, none) } else { old @finals }

  if not @league.scoring.allows(outcome) { fail Rejection.no_ties }
  final = @finals[game] else fail Rejection.not_final
  if final != outcome { fail Rejection.other_score }
  @finals[game] = none
}

// ## Points

pub spec fn Season.awards(self, final: Outcome?, unplayed: Award) -> Awards {
  outcome = final else return Awards { home: unplayed, away: unplayed }
  @league.scoring.awards(outcome)
}

// A team's points, if each game that's left is worth `unplayed` to both of its teams.
pub spec fn Season.total(self, team: Int, unplayed: Award) -> Int {
  require 0 <= team < @league.teams.size

  @league.total(team, @finals.map(final => @awards(final, unplayed)))
}

// Returns that total for every team. By default, it's the points so far.
pub fn Season.standings(self, unplayed: Award = 0) -> List<Int> {
  claim result.size == @league.teams.size
  claim every team in 0..result.size { result[team] == @total(team, unplayed) }

  proof total_is_the_figure_for_points(self, unplayed)
  records.figures(@league, @finals, :points, unplayed: unplayed)
}

// Points are one of the records, so `a_score_counts_once_in_every_record` covers a game's first
// score.
pub proof fn total_is_the_figure_for_points(season: Season, unplayed: Award) {
  claim every team in 0..season.league.teams.size {
    season.total(team, unplayed)
      == records.figure(season.league, season.finals, :points, [], team, unplayed)
  }
}

// **Counted once.** The same score again adds nothing.
pub proof fn a_repeated_score_adds_nothing(
  before: Season,
  after: Season,
  game: Size,
  outcome: Outcome,
  team: Size,
) {
  require game < before.finals.size, team < before.league.teams.size
  require after.league == before.league, after.finals == before.finals.with_item_at(game, outcome)
  claim if before.finals[game] == outcome { after.total(team, 0) == before.total(team, 0) }
}

// ## Comparing seasons
// Each of these comes twice: a spec for claims to use, and code that's proved to match it.

// Whether this season has all of these scores, and perhaps some more.
pub spec fn Season.has_scores_spec(self, scores: [Outcome?]) -> Bool {
  scores.size == @finals.size
    and every game, final in scores { final is none or @finals[game] == final }
}

pub fn Season.has_scores(self, scores: [Outcome?]) -> Bool {
  claim result == @has_scores_spec(scores)

  if scores.size != @finals.size { return false }
  for game, final in scores {
    if final is not none and @finals[game] != final { return false }
  }

  true
}

// Whether this is the earlier season, with perhaps some more scores.
pub spec fn Season.follows_spec(self, earlier: Season) -> Bool {
  @league == earlier.league and @has_scores_spec(earlier.finals)
}

pub fn Season.follows(self, earlier: Season) -> Bool {
  claim result == @follows_spec(earlier)

  @league == earlier.league and @has_scores(earlier.finals)
}

// Whether this is the earlier season, but with one game that had a score still to be played.
pub spec fn Season.lacks_only_spec(self, earlier: Season, game: Size) -> Bool {
  game < earlier.finals.size
    and earlier.finals[game] is not none
    and @league == earlier.league
    and @finals == earlier.finals.with_item_at(game, none)
}

pub fn Season.lacks_only(self, earlier: Season, game: Size) -> Bool {
  claim result == @lacks_only_spec(earlier, game)

  if game >= earlier.finals.size or earlier.finals[game] is none { return false }
  var finals = copy earlier.finals
  finals[game] = none
  @league == earlier.league and @finals == finals
}

// ## Lists of results

// Returns the results, with the real outcome in place for each game that has been played.
pub fn Season.with_finals(self, results: [Outcome]) -> List<Outcome> {
  require results.size == @finals.size
  claim result.size == results.size
  claim every game, final in @finals {
    if final is some(outcome) { result[game] == outcome } else { result[game] == results[game] }
  }

  List.filled_by(results.size, game => @finals[game] else results[game])
}

// Whether two lists of results have the same outcome for every game that's still to play.
pub fn Season.agrees_on_games_left(self, results: [Outcome], others: [Outcome]) -> Bool {
  results.size == @finals.size
    and others.size == @finals.size
    and every game, final in @finals { final is not none or results[game] == others[game] }
}
