// What only the league's officials may do. An Official can only come from signing in, and
// package.stet lets no other module change the standings.
import net
import server/auth_throttle
import server/config
import server/rules
import server/saved_state
import ./league { League }
import ./points { Outcome }
import ./rejection { Rejection }
import ./state { State, database }

pub type Official { name: Text }

pub fn Official.sign_in(socket: net.Conn, token: Str, tokens: config.Tokens) -> Official
    fails Rejection {
  // **Signing in.** It succeeds just if the library finds this token among the officials'.
  claim succeeds == any auth_throttle.verify_token_text(_, tried, known) returned :valid(_) {
    tried == token and identical(known, tokens)
  }

  match auth_throttle.verify_token_text(socket, token, tokens) {
    :valid(name) => Official { name }
    :invalid => fail Rejection.denied
    :try_later => fail Rejection.try_later
  }
}

// Returns once the league is on disk.
pub fn Official.set_league(self, league: League) {
  proved require league.has_distinct_names()
  claim if succeeds {
    saved_state.Database.change returned _ and State.set_league(league: league) returned _
  }

  database.change(rules.no_caller(), (draft, _) => draft.set_league(league))
}

// Returns once the score is on disk.
pub fn Official.record_final(self, game: Str, outcome: Outcome) {
  claim if succeeds {
    saved_state.Database.change returned _ and State.record_final returned _
  }

  claim before State.record_final(_, name, saved) { name == game and saved == outcome }

  database.change(rules.no_caller(), (draft, _) => draft.record_final(game, outcome))
}
