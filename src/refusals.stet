// When the lobby should refuse an order, and why. A refusal could tell a secret, so none of this
// looks at a gauge or a stroke. Only the lobby's claims use it, so keep it apart from the code.
part of lobby

// Why an order is refused, if it is.
spec fn Lobby.bar_to(self, actor: ConnectionId, order: Command) -> Refusal? {
  if @was_replaced(actor) { return :was_replaced }
  if order is :help | :quit { return none }
  if order is :join(wanted, name) { return @bar_to_join(actor, wanted, name) }
  if order is :rejoin(wanted, guess) { return @bar_to_rejoin(actor, wanted, guess) }

  crew_name = @connections.get(actor)?.crew else return :no_crew
  team = try @crews.get(crew_name)
  match order {
    :start(_) => team.bar_to_start()
    :retry => team.bar_to_retry()
    :stop => team.bar_to_stop()
    :prop(wall) => team.bar_to_prop(actor, wall)
    :signal(_) => team.bar_to_signal(actor)
    :pump(_) => team.bar_to_pump(actor)
    :join(_, _) | :rejoin(_, _) | :leave | :look | :help | :quit => none
  }
}

spec fn Lobby.bar_to_join(self, actor: ConnectionId, wanted: Name, name: Name) -> Refusal? {
  if @connections.get(actor)?.crew is not none { return :has_crew }
  (try @crews.get(wanted)).bar_to_join(name)
}

spec fn Lobby.bar_to_rejoin(self, actor: ConnectionId, wanted: Name, guess: Str) -> Refusal? {
  if @connections.get(actor)?.crew is not none { return :has_crew }
  team = @crews.get(wanted) else return :no_such_key
  team.bar_to_rejoin(guess)
}

spec fn Lobby.was_replaced(self, id: ConnectionId) -> Bool {
  @connections.get(id)?.was_replaced else false
}
