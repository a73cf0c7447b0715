// Why a client that splits a line gets back the pieces that it was made from.
part of call_line

proof fn split_undoes_join(pieces: [[u8]], separator: u8) {
  require pieces.size >= 1, every piece in pieces { not piece.has(separator) }
  claim pieces.join([separator]).parts(separator) == pieces

  if pieces.size > 1 {
    earlier = pieces[..pieces.size - 1]
    split_undoes_join(earlier, separator)
  }
}

spec fn pair_for(season: Season, results: [Outcome], game: Int) -> [[u8]] {
  require 0 <= game < season.finals.size

  [season.league.games[game].name.bytes, outcome_word(results.get(game) else :home)]
}

proof fn item_reads_back(season: Season, results: [Outcome], game: Int) {
  require 0 <= game < season.finals.size

  spec text = item(season, results, game)
  claim text.parts(':') == pair_for(season, results, game)
  claim not text.has(',') and not text.is_empty()

  parts_join(season.league.games[game].name.bytes, ':', outcome_word(results.get(game) else :home))
}

proof fn listing_reads_back(season: Season, results: [Outcome]) {
  spec left = games_left(season, season.finals.size)
  claim read_pairs(listing(season, results)) == left.map(game => pair_for(season, results, game))

  items = left.map(game => item(season, results, game))
  prove every at in 0..left.size {
    items[at].parts(':') == pair_for(season, results, left[at])
      and not items[at].has(',')
      and not items[at].is_empty()
  } by {
    item_reads_back(season, results, left[at])
  }

  // No item has a comma, so splitting at the commas gives the items back.
  if left.size > 0 { split_undoes_join(items, ',') }
}

proof fn pairs_for_game(season: Season, results: [Outcome], game: Size, count: Int) {
  require season.league.has_distinct_names(),
    game < season.finals.size,
    0 <= count <= season.finals.size

  spec pairs = games_left(season, count).map(left => pair_for(season, results, left))
  claim pairs.size == season.finals[..count].count(final => final is none)
  claim pairs.filter(pair => pair.first() == season.league.games[game].name.bytes)
    == if game < count and season.finals[game] is none {
      [pair_for(season, results, game)]
    } else {
      []
    }

  if count > 0 { pairs_for_game(season, results, game, count - 1) }
}

// The prover uses this by itself, to show that verdicts which agree have the same words.
proof fn agreeing_results_read_alike(season: Season, results: [Outcome], others: [Outcome]) {
  about listing(season, results), listing(season, others)
  claim if season.agrees_on_games_left(results, others) {
    listing(season, results) == listing(season, others)
  }
}
