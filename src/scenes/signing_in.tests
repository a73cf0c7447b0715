// Who may change the league, and what a stranger can learn.
import server/scenarios { checkpoint, close, count_files_containing, send_sigterm, start }
import /src/main { with_server, with_town }
import /test/leagues { hidden_elimination, town }
import ./client { ask_all, reply_before_hang_up, send, sign_in, token }

with scenarios

test "only an official can change the league" {
  with_server(() => {
    request = each(town, "FINAL g1 3 2", "AUTH a-guess-at-the-token\n{town}")
    expect reply_before_hang_up("fan", "{request}\n") == "ERR denied"
  })
}

test "signing in covers one connection, and a denied request changes nothing" {
  with_town(() => {
    before = send("official", "SHOW")
    close("official")
    request = each(hidden_elimination, "FINAL g1 3 2")
    expect send(each("fan", "official"), request) == "ERR denied"
    expect send("witness", "SHOW") == before
  })
}

// Returns what a stranger is told, on a new connection for each request.
fn replies_to_stranger(name: Str) -> List<Text> {
  near_misses: List<Text> = [
    token[..token.size - 1],
    "{token}s",
    token.upper_ascii(),
    "ann:{token}",
    "ann",
  ]
  requests = near_misses.map(guess => "AUTH {guess}")
    + ["AUTH", "SHOW", "TABLE", ask_all, "FINAL g1 3 2", "UNDO g1 3 2", town, "HELP"]
  List.filled_by(requests.size, at => send("{name}-{at}", requests[at]))
}

test "nothing that a stranger is told depends on the officials' names or tokens" {
  with_town(() => {
    told = replies_to_stranger("first")
    expect told[..5].all(reply => reply == "ERR denied")

    send_sigterm()
    start(["TOKENS=bo:quite-another-secret,cy:and-one-more-for-luck"])
    expect replies_to_stranger("second") == told
    expect send("ann", "AUTH {token}") == "ERR denied"
    expect send("cy", "AUTH and-one-more-for-luck") == "OK"
  })
}

test "a token is never logged or saved" {
  with_town(() => {
    since = checkpoint()
    sign_in("other")
    expect send("other", "FINAL g1 3 2") == "OK"
    expect send("other", "AUTH {token} now") == "ERR bad_request"
    expect send("typo", "AUHT {token}") == "ERR unknown_command"
    expect not since.was_logged(token)
    expect count_files_containing(token) == 0
  })
}
