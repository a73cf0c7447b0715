// A verdict as a client gets it. The spec functions follow the protocol in README.md.
part proofs/call_line

import ./board { Method }
import ./points { Outcome }
import ./season { Season }
import ./verdict { Verdict }

// ## What a line says

pub spec fn outcome_word(outcome: Outcome) -> [u8] {
  match outcome {
    :home => "home"
    :away => "away"
    :home_ot => "home_ot"
    :away_ot => "away_ot"
    :tie => "tie"
  }
}

pub spec fn method_word(method: Method) -> [u8] {
  match method {
    :bounds => "bounds"
    :search => "search"
  }
}

// The games that are still to play, among the first `count`.
pub spec fn games_left(season: Season, count: Int) -> [Int] {
  require count <= season.finals.size

  range_list(0, count).filter(game => season.finals[game] is none)
}

// A true verdict's results cover every game, so the `else` is never used.
pub spec fn item(season: Season, results: [Outcome], game: Int) -> [u8] {
  require 0 <= game < season.finals.size

  season.league.games[game].name.bytes + ":" + outcome_word(results.get(game) else :home)
}

pub spec fn listing(season: Season, results: [Outcome]) -> [u8] {
  games_left(season, season.finals.size).map(game => item(season, results, game)).join(",")
}

pub spec fn verdict_words(season: Season, verdict: Verdict) -> [[u8]] {
  match verdict {
    :clinched(method, through) => [
      "clinched",
      "by=" + method_word(method),
      "through=" + listing(season, through),
    ]
    :alive(through, miss) => [
      "alive",
      "through=" + listing(season, through),
      "miss=" + listing(season, miss),
    ]
    :tiebreak(method, level) => [
      "tiebreak",
      "by=" + method_word(method),
      "level=" + listing(season, level),
    ]
    :eliminated(method) => ["eliminated", "by=" + method_word(method)]
    :searching(some(through)) => ["searching", "through=" + listing(season, through)]
    :undecided(some(through)) => ["undecided", "through=" + listing(season, through)]
    :searching(none) => ["searching"]
    :undecided(none) => ["undecided"]
  }
}

// Whether this is one line, and a client that splits it at its spaces finds this team and verdict.
pub spec fn tells(line: [u8], season: Season, team: Size, verdict: Verdict) -> Bool {
  team < season.league.teams.size
    and not line.has('\n')
    and line.parts(' ')
      == ["CALL", season.league.teams[team].name.bytes] + verdict_words(season, verdict)
}

// The `game:outcome` pairs that a client finds by splitting a listing at its commas and colons.
pub spec fn read_pairs(text: [u8]) -> [[[u8]]] {
  if text.is_empty() { [] } else { text.parts(',').map(pair => pair.parts(':')) }
}

// **Listings.** A client reads back each remaining game once, with its outcome in the results, and
// nothing else.
pub proof fn each_game_is_listed_once(season: Season, results: [Outcome], game: Size) {
  require season.league.has_distinct_names(),
    results.size == season.finals.size,
    game < results.size

  spec pairs = read_pairs(listing(season, results))
  spec name = season.league.games[game].name.bytes
  claim pairs.size == season.finals.count(final => final is none)
  claim pairs.filter(pair => pair.first() == name)
    == if season.finals[game] is none { [[name, outcome_word(results[game])]] } else { [] }

  listing_reads_back(season, results)
  pairs_for_game(season, results, game, results.size)
}

// ## Writing one

pub fn write(season: Season, team: Size, verdict: Verdict) -> Text {
  // **Lines.** A line names the team, and gives each part of its verdict under the right label.
  claim tells(result, season, team, verdict)

  words: Text = match verdict {
    :clinched(method, through) =>
      "clinched by={method.name} through={write_results(season, through)}"
    :alive(through, miss) =>
      "alive through={write_results(season, through)} miss={write_results(season, miss)}"
    :tiebreak(method, level) => "tiebreak by={method.name} level={write_results(season, level)}"
    :eliminated(method) => "eliminated by={method.name}"
    :searching(some(through)) => "searching through={write_results(season, through)}"
    :undecided(some(through)) => "undecided through={write_results(season, through)}"
    :searching(none) => "searching"
    :undecided(none) => "undecided"
  }

  line = "CALL {season.league.teams[team].name} {words}"
  spec all_words = ["CALL", season.league.teams[team].name.bytes] + verdict_words(season, verdict)
  prove line == all_words.join(" ") by { cases verdict }
  prove every word in all_words { not word.has(' ') } by { cases verdict }
  proof split_undoes_join(all_words, ' ')
  line
}

// Lists the outcomes of the games that are still to play.
fn write_results(season: Season, results: [Outcome]) -> Text {
  claim result == listing(season, results)
  claim not result.has(' ') and not result.has('\n')

  var items = List<Text>()
  for at, game in season.league.games {
    invariant items.map(text => text.bytes)
      == games_left(season, at).map(done => item(season, results, done))

    if season.finals[at] is none { items.push("{game.name}:{results[at].name}") }
  }

  items.join(",")
}
