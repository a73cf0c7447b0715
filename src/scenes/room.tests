// Room for officials, however many scoreboards there are.
import tasks
import server/scenarios { close, wait, write_bytes }
import /src/main { with_small_server }
import /test/leagues { town }
import ./client { is_closed, replace_league, send, send_as_new_official, sign_in }

with scenarios

test "when several scoreboards ask for the last place at once, only one gets it" {
  with_small_server(8, () => {
    for at in 0..5 {
      expect send("early{at}", "ASK hawks").starts_with("CALL hawks ")
    }

    replies = simulate(only: [], () => tasks.map_index(2, at => send("late{at}", "ASK wolves")))
    expect replies.sorted() == ["CALL wolves eliminated by=bounds", "ERR full"]
    send_as_new_official("FINAL g3 1 4")
  })
}

test "with no place free, a wrong ASK still gets its own error, and SHOW still works" {
  with_small_server(4, () => {
    for at in 0..3 {
      expect send("early{at}", "ASK hawks").starts_with("CALL hawks ")
    }

    expect send("late", "ASK lions\nASK\nASK hawks bears")
      == "ERR unknown_team\nERR bad_request\nERR bad_request"
    expect send("late", "SHOW").ends_with("END")
    expect send("late", "ASK hawks\nSHOW") == "ERR full"
  })
}

test "a scoreboard that's cut off partway through a request gives up its place" {
  with_small_server(2, () => {
    expect send("first", "ASK hawks").starts_with("CALL hawks ")
    _ = write_bytes("first", "ASK be", 1s)
    expect send("second", "ASK hawks") == "ERR full"
    wait(31s)
    expect send("third", "ASK hawks").starts_with("CALL hawks ")
  })
}

type Club = hawks | wolves
type Move = ask(Club) | drop(Club) | leave | be_hung_up_on | overrun | remove_wolves
type Moves = List<(u8, Move)> where it.size <= 12

test "whatever scoreboards do, an ASK is refused just if no place is free, and an official gets in" (
  moves: Moves,
) {
  set_time_limit(120s)
  with_small_server(9, () => {
    // What each of eight scoreboards has asked about. They begin by taking all six places.
    var calls = List.filled(8, Set<Club>()), has_wolves = true
    rush: List<(u8, Move)> = List.filled_by(8, at => (u8(at), :ask(Club.all[at % 2])))
    for (number, move) in rush + moves {
      who = Int(number) % 8
      name = "scoreboard{who}"
      expect not is_closed(name)  // This also reads its news.
      match move {
        :ask(club) => {
          reply = write_bytes(name, "ASK {club.name}\n", 1s)
          if club is :wolves and not has_wolves {
            expect reply.bytes() == "ERR unknown_team\n" and not reply.is_closed()
          } else if calls[who].is_empty() and calls.count(open => not open.is_empty()) == 6 {
            expect reply.bytes() == "ERR full\n" and reply.is_closed()
          } else {
            expect reply.bytes().starts_with("CALL {club.name} ") and not reply.is_closed()
            calls[who].add(club)
          }
        }
        :drop(club) => {
          expect send(name, "DROP {club.name}") == "OK"
          calls[who].swap_remove(club)
        }
        :leave | :be_hung_up_on | :overrun => {
          if move is :be_hung_up_on { expect send(name, "HELLO") == "ERR unknown_command" }
          if move is :overrun { expect send(name, "A".repeat(300)) == "ERR too_long" }
          close(name)
          calls[who] = Set()
        }
        :remove_wolves => {
          sign_in("official")
          replace_league("official", town.replace("wolves", "foxes"))
          close("official")
          has_wolves = false
          for edit open in calls { open.swap_remove(:wolves) }
        }
      }

      send_as_new_official("FINAL g2 3 2 OT")
    }

    for who, open in calls {
      if not open.is_empty() { expect not is_closed("scoreboard{who}") }
    }
  })
}
