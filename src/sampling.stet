// Looks for an example among endings that are drawn at random. That can't show a goal to be
// impossible, but it finds one that many endings reach, however lost a search would get.
import random
import ./points { Outcome }
import ./questions { Question, Results, check_example, is_example }
import ./season { Season }

// If one ending in 100 reaches a goal, the chance that this many all miss it is under 1 in 10^13.
const sample_size = 3_000

pub fn find_example(season: Season, question: Question) -> Results? {
  require question.team < season.league.teams.size
  claim if result is some(results) { is_example(season, question, results) }

  outcomes = Outcome.all.filter(outcome => season.league.scoring.allows(outcome))
  var rng = random.new(0)
  for _ in 0..sample_size {
    results = season.finals.map(final => final else outcomes[rng.below(outcomes.size)])
    if check_example(season, question, results) { return results }
  }

  none
}
