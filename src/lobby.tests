import clock { FakeRandom }

test "nothing is kept of players who have gone" {
  var state = Lobby {}, tx = Tx.for_test()
  id = state.arrive(edit tx)
  state.run(edit tx, id, :join("ritz", "ann"))
  for _ in 0..2 { state.depart(edit tx, id) }
  expect state.players.is_empty() and state.crews.is_empty()
}

test "the outbox of a player who doesn't read stops growing" {
  var state = Lobby {}, tx = Tx.for_test()
  id = state.arrive(edit tx)
  for _ in 0..1000 { state.run(edit tx, id, :help) }
  outbox = state.take_outbox(id)
  expect outbox.is_last and outbox.text.ends_with("too far behind in reading. Goodbye.\n")
  expect outbox.text.size < max_outbox_size + 100
}

// The gauges that three players are dealt, in a server that has only just started.
fn first_deal() -> Text {
  var state = Lobby {}, tx = Tx.for_test()
  ids = List.filled_by(3, _ => state.arrive(edit tx))
  for seat, id in ids { state.run(edit tx, id, :join("ritz", Name("p{seat}"))) }
  state.run(edit tx, ids[0], :start)
  ids.map(id => state.take_outbox(id).text).join("")
}

// The crew and the time are always the same here, so a deal that came from either would repeat.
test "a thousand servers deal a thousand different hotels" {
  var deals = Set<Text>()
  for seed in 1..=1000 {
    with Random = FakeRandom { seed: u64(seed) } { deals.add(first_deal()) }
  }

  expect deals.size == 1000
}
