// These tests run the real main on a simulated network, disk and clock.
import server/scenarios { write_bytes }

with scenarios

const token = "a-token-for-the-tests"

const town = """
  LEAGUE spots=2 win=2 ot_loss=1
  TEAM bears 30
  TEAM otters 20
  TEAM hawks 19
  TEAM wolves 10
  GAME g1 otters hawks
  GAME g2 bears otters
  GAME g3 hawks wolves
  END
  """

// Starts the server, and signs in the connection named "official".
fn with_server(scenario: fn()) {
  scenarios.run(main, settings: ["--listen", "127.0.0.1:8090", "TOKENS=ann:{token}"], () => {
    sign_in("official")
    scenario()
  })
}

fn sign_in(connection: Str) { expect send(connection, "AUTH {token}") == "OK" }

// Sends a request on the named connection, which stays open. Returns what arrives in reply.
fn send(connection: Str, request: Str) -> Text {
  write_bytes(connection, "{request}\n", 10s).bytes().utf8_lossy().trim_end()
}

test "a sheet gets one reply, and a bad one leaves the connection open" {
  with_server(() => {
    expect send("official", town.replace("g2 bears", "g2 beers")) == "ERR unknown_team line=7"
    expect send("official", town) == "OK"
  })
}

test "a line that isn't a command closes the connection" {
  with_server(() => {
    reply = write_bytes("stranger", "HELLO\n{town}\n", 1s)
    expect reply.bytes() == "ERR unknown_command\n"
    expect reply.is_closed()
  })
}

test "a line or a sheet that goes on too long closes the connection" {
  with_server(() => {
    request = each("A".repeat(300), "LEAGUE spots=1 win=2\n" + "TEAM a 0\n".repeat(5_000))
    reply = write_bytes("official", request, 1s)
    expect reply.bytes() == "ERR too_long\n"
    expect reply.is_closed()
  })
}

test "only an official can change the league" {
  with_server(() => {
    request = each(town, "AUTH a-guess-at-the-token\n{town}")
    reply = write_bytes("fan", "{request}\n", 1s)
    expect reply.bytes() == "ERR denied\n"
    expect reply.is_closed()
  })
}
