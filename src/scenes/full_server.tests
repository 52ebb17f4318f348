// Who gets a place when there's room for just one client.
import server/scenarios { wait }
import /src/main { with_room_for_one }
import ./helpers/client { Client, Heard, send }
import ./helpers/samples { large_calls, section, small_pit }

with scenarios

const turned_away = Heard { text: "error the server is full\n", state: :closed }

test "a full server turns a new client away, and keeps the one that it has" {
  with_room_for_one(() => {
    expect send("a", section) == "ready 10\n"
    wait(1m)
    expect Client(section).listen() == turned_away
    expect send("a", "price 30\n") == small_pit(searched: 10)
  })
}

test "a full server gives away the place of a client that's sent no line in 5 s" {
  with_room_for_one(() => {
    silent = Client("")
    wait(4s)
    expect Client(section).listen() == turned_away
    wait(2s)
    expect Client(section).listen() == Heard { text: "ready 10\n", state: :open }
    expect silent.listen() == turned_away
  })
}

test "a client that reads none of its answers for ten minutes is reset, and loses its place" {
  with_room_for_one(() => {
    stuck = Client(large_calls)
    wait(599s)
    expect Client(section).listen() == turned_away
    wait(2s)
    expect Client(section).listen() == Heard { text: "ready 10\n", state: :open }
    expect stuck.listen().state == :reset
  })
}
