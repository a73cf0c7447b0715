// An assumption about how a rival's figure compares with that of the team that's asked about.
import ./league { League, Stat }
import ./points { Outcome }
import ./questions { as_finals }
import ./ranking { lead }

// The rival's lead finishes above `bound`, or else at or below it. `among` is as in records.stet.
pub data Limit { rival: Size, stat: Stat, among: List<Bool>, bound: Int, is_above: Bool }

pub spec fn Limit.is_met(self, league: League, team: Int, results: [Outcome]) -> Bool {
  (lead(league, as_finals(results), @stat, @among, @rival, team) > @bound) == @is_above
}

pub spec fn all_are_met(limits: [Limit], league: League, team: Int, results: [Outcome]) -> Bool {
  every limit in limits { limit.is_met(league, team, results) }
}

pub fn Limit.opposite(self) -> Limit { Limit { ..self, is_above: not @is_above } }
