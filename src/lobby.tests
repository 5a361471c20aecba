test "nothing is kept of players who have gone" {
  var state = Lobby {}, tx = Tx.for_test()
  id = state.arrive(edit tx)
  state.run(edit tx, id, :join("ritz", "ann"))
  for _ in 0..2 { state.depart(edit tx, id) }
  expect state.players.is_empty() and state.crews.is_empty()
}

test "the outbox of a player who doesn't read stops growing" {
  var state = Lobby {}, tx = Tx.for_test()
  id = state.arrive(edit tx)
  for _ in 0..1000 { state.run(edit tx, id, :help) }
  outbox = state.take_outbox(id)
  expect outbox.is_last and outbox.text.ends_with("too far behind in reading. Goodbye.\n")
  expect outbox.text.size < max_outbox_size + 100
}
