// What an order or a lost connection should leave as it was. Only the lobby's claims use this, so
// keep it apart from the code that they check.
part of lobby

spec fn Lobby.may_change(self, actor: ConnectionId, order: Command, crew_name: Name) -> Bool {
  match order {
    :join(wanted, _) | :rejoin(wanted, _) => wanted == crew_name
    :start(_) | :retry | :stop | :prop(_) | :signal(_) | :pump(_) | :leave | :quit =>
      @is_own_crew(actor, crew_name)
    :look | :help => false
  }
}

spec fn Lobby.is_own_crew(self, id: ConnectionId, crew_name: Name) -> Bool {
  @connections.get(id)?.crew == crew_name
}

spec fn Lobby.has_same_crew(self, before: Lobby, crew_name: Name) -> Bool {
  identical(@crews.get(crew_name), before.crews.get(crew_name))
}

spec fn Lobby.keeps_other_outboxes(self, before: Lobby, id: ConnectionId) -> Bool {
  every other: ConnectionId { other == id or @outbox_of(other) == before.outbox_of(other) }
}

spec fn Lobby.keeps_job(self, crew_name: Name, before: Crew) -> Bool {
  @crews.get(crew_name) is some(team) and team.has_same_job(before)
}

// A crew that's still there has the hotel that it had, and a new crew has none.
spec fn Lobby.keeps_hotel(self, before: Lobby, crew_name: Name) -> Bool {
  team = @crews.get(crew_name) else return true
  if before.crews.get(crew_name) is some(was) {
    team.has_same_hotel(was)
  } else {
    team.has_no_hotel()
  }
}

spec fn Lobby.keeps_owners(self, before: Lobby, crew_name: Name) -> Bool {
  team = @crews.get(crew_name) else return true
  before.crews.get(crew_name) is some(was) and team.has_same_owners(was)
}
