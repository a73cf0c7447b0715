// What only the league's officials may do. An Official can only come from signing in, and
// package.stet lets no other module change the standings.
import net
import server/auth_throttle
import server/config
import server/rules
import server/saved_state
import ./points { Outcome }
import ./rejection { Rejection }
import ./sheet { Sheet }
import ./state { State, database }

pub type Official { name: Text }

pub fn Official.sign_in(socket: net.Conn, token: Str, tokens: config.Tokens) -> Official
    fails Rejection {
  // **Signing in.** It succeeds just if the library finds this token among the officials'.
  claim succeeds == any auth_throttle.verify_token_text(_, tried, known) returned :valid(_) {
    tried == token and identical(known, tokens)
  }

  match auth_throttle.verify_token_text(socket, token, tokens) {
    :valid(name) => Official { name }
    :invalid => fail Rejection.denied
    :try_later => fail Rejection.try_later
  }
}

// Returns once the league is on disk.
pub fn Official.set_league(self, sheet: Sheet) {
  proved require sheet.league.has_distinct_names()
  claim if succeeds {
    saved_state.Database.change returned _ and State.set_league(sheet: sheet) returned _
  }

  claim before State.set_league(_, saved, _) { saved == sheet }

  database.change(rules.no_caller(), (draft, tx) => draft.set_league(sheet, tx.now))
}

// Returns once the score is on disk.
pub fn Official.record_final(self, game: Str, outcome: Outcome) {
  claim if succeeds {
    saved_state.Database.change returned _ and State.record_final returned _
  }

  claim before State.record_final(_, name, saved, _) { name == game and saved == outcome }

  database.change(rules.no_caller(), (draft, tx) => draft.record_final(game, outcome, tx.now))
}

// Returns once the season is on disk without that score.
pub fn Official.undo_final(self, game: Str, outcome: Outcome) {
  claim if succeeds {
    saved_state.Database.change returned _ and State.undo_final returned _
  }

  claim before State.undo_final(_, name, undone, _) { name == game and undone == outcome }

  database.change(rules.no_caller(), (draft, tx) => draft.undo_final(game, outcome, tx.now))
}
