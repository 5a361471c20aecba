// What each player is due to be sent. Only the lobby's claims use this, so keep it apart from the
// code that they check.
part of lobby

// All that one player may know of a crew.
data Sight { names: List<Name>, cut_off: List<Name>, has_all_signals: Bool, view: View? }

// All that a crew may learn of a move. It has no place for a gauge, a stroke or a key. Its lists
// are of the crew as it was before the move.
type News =
  | joined(Name)
  | was_cut_off(Name)
  | reconnected(Name)  // Their seat was still in the crew, so there's no new crew list.
  | returned_from_away(Name)
  | left(name: Name, was_working: Bool, cut_off: List<Name>)
  | started(Weather?)
  | retried(Retry)
  | stopped(name: Name, cut_off: List<Name>)
  | propped(name: Name, propping: Propping, names: List<Name>)
  | signaled(Name, Signal)
  | pumped(name: Name, report: Report?, names: List<Name>, cut_off: List<Name>)
  | refused  // The move wasn't made, and the crew hears nothing.

// What a member is sent for a move. This is never given the crew, so it can't tell a secret.
spec fn Outbox.hear(self, news: News, sight: Sight) -> Outbox {
  match news {
    :joined(name) => @plus(narrator.joined(name)).plus(screen(sight))
    :was_cut_off(name) => @plus(narrator.is_cut_off(name))
    :reconnected(name) => @plus(narrator.back(name))
    :returned_from_away(name) => @plus(narrator.back(name)).plus(screen(sight))
    :left(name, was_working, cut_off) => {
      heard = @plus(narrator.left(name))
      ended = if was_working { heard.plus(narrator.called_off) } else { heard }
      ended.plus_leavers(cut_off).plus(screen(sight))
    }
    :started(weather) =>
      @plus(narrator.opening(sight.names, weather)).plus(screen(sight)).restarted()
    :retried(Retry { attempt, weather }) =>
      @plus(narrator.opening(sight.names, weather, attempt)).plus(screen(sight)).restarted()
    :stopped(name, cut_off) => @plus(narrator.stopped(name))
      .plus(narrator.called_off)
      .plus_leavers(cut_off)
      .plus(screen(sight))
    :propped(name, propping, names) => @plus(narrator.propped(names, name, propping)).restarted()
    :signaled(name, signal) => {
      heard = @plus(narrator.signaled(name, signal))
      (if sight.has_all_signals { heard.plus(narrator.time_to_pump) } else { heard }).restarted()
    }
    // There's no report until the round's last pump.
    :pumped(name, none, _, _) => @plus(narrator.ready(name)).restarted()
    :pumped(name, some(report), names, cut_off) => {
      heard = @plus(narrator.ready(name)).restarted().plus(narrator.round_report(names, report))
      ended = if report.outcome is none { heard } else { heard.plus_leavers(cut_off) }
      ended.plus(screen(sight))
    }
    :refused => self
  }
}

spec fn Outbox.caught_up(self, sight: Sight) -> Outbox {
  report = sight.view?.latest_report else return @plus(screen(sight))
  @plus(narrator.round_report(sight.names, report)).plus(screen(sight))
}

spec fn Outbox.plus_aftermath(self, job_end: JobEnd?, sight: Sight) -> Outbox {
  JobEnd { was_called_off, leavers } = job_end else return @plus(screen(sight))
  heard = if was_called_off { @plus(narrator.called_off) } else { self }
  heard.plus_leavers(leavers).plus(screen(sight))
}

spec fn Outbox.restarted(self) -> Outbox { Outbox { ..self, restarts_clock: true } }

spec fn Outbox.plus_leavers(self, names: List<Name>) -> Outbox {
  if names.size == 0 { self } else { @plus(narrator.all_left(names)) }
}

spec fn screen(sight: Sight) -> Text {
  opaque
  if sight.view is some(view) {
    narrator.situation(sight.names, sight.cut_off, view)
  } else {
    narrator.roster(sight.names)
  }
}

spec fn Lobby.sight(self, viewer: ConnectionId, crew_name: Name) -> Sight {
  team = @crews.get(crew_name)
    else return Sight { names: [], cut_off: [], has_all_signals: false, view: none }
  Sight {
    names: names_in(team),
    cut_off: cut_off_in(team),
    has_all_signals: team.has_all_signals(),
    view: team.view(viewer),
  }
}

// The crew has its own versions of these two. With those, a key in a list would count as due.
fn names_in(team: Crew) -> List<Name> { team.members.map(member => member.name) }

fn cut_off_in(team: Crew) -> List<Name> {
  team.members.filter(member => member.connection is none).map(member => member.name)
}

spec fn leaving(team: Crew, id: ConnectionId) -> News {
  :left(team.name_of(id), team.is_working(), cut_off_in(team))
}

spec fn stopping(team: Crew, id: ConnectionId) -> News {
  :stopped(team.name_of(id), cut_off_in(team))
}

// This retries on a copy of the crew, to learn which try it is and in what weather.
fn retrying(team: Crew) -> News {
  var trial = copy team
  retry = trial.retry() catch _ { return :refused }
  :retried(retry)
}

// This props on a copy of the crew, to learn which wall it is and what's left.
fn propping(team: Crew, id: ConnectionId, wall: WallName?) -> News {
  var trial = copy team
  done = trial.prop(id, wall) catch _ { return :refused }
  :propped(team.name_of(id), done, names_in(team))
}

// This pumps on a copy of the crew, to learn the report.
fn pumping(team: Crew, id: ConnectionId, pump: Pump) -> News {
  var trial = copy team
  ending = trial.pump(id, pump) catch _ { return :refused }
  :pumped(team.name_of(id), ending?.report, names_in(team), cut_off_in(team))
}

// A crew's news reaches its members, and nobody else.
spec fn Lobby.after_news(
  self,
  before: Lobby,
  crew_name: Name,
  news: News,
  viewer: ConnectionId,
) -> Outbox {
  was = before.outbox_of(viewer)
  if @is_member(viewer, crew_name) { was.hear(news, @sight(viewer, crew_name)) } else { was }
}

// A newcomer is first sent the key of their own seat. Nothing else here is ever given a key.
spec fn Lobby.after_joining(
  self,
  before: Lobby,
  crew_name: Name,
  newcomer: ConnectionId,
  name: Name,
  viewer: ConnectionId,
) -> Outbox {
  if viewer == newcomer
      and @crews.get(crew_name)?.members.last() is some(own)
      and own.connection == viewer {
    keyed = before.outbox_of(viewer).plus(narrator.your_key(crew_name, own.key))
    return keyed.hear(:joined(name), @sight(viewer, crew_name))
  }

  @after_news(before, crew_name, :joined(name), viewer)
}

// The seat's old connection is only told goodbye, and its new one catches up. If the player was
// away, it's just news.
spec fn Lobby.after_rejoining(
  self,
  before: Lobby,
  crew_name: Name,
  actor: ConnectionId,
  guess: Str,
  viewer: ConnectionId,
) -> Outbox {
  was = before.outbox_of(viewer)
  team = before.crews.get(crew_name) else return was
  former = team.member_with_key(guess) else {
    absent = team.owner_with_key(guess) else return was
    return @after_news(before, crew_name, :returned_from_away(absent.name), viewer)
  }

  if former.connection == viewer {
    return Outbox { ..was.plus(narrator.replaced), is_last: true }
  }

  heard = @after_news(before, crew_name, :reconnected(former.name), viewer)
  if viewer == actor { heard.caught_up(@sight(viewer, crew_name)) } else { heard }
}

// What should be in the viewer's outbox, now that the actor's order has been carried out.
spec fn Lobby.due_after_run(
  self,
  before: Lobby,
  actor: ConnectionId,
  order: Command,
  viewer: ConnectionId,
) -> Outbox {
  was = before.outbox_of(viewer)
  if order is :join(wanted, name) { return @after_joining(before, wanted, actor, name, viewer) }
  if order is :rejoin(wanted, guess) {
    return @after_rejoining(before, wanted, actor, guess, viewer)
  }

  if viewer == actor and order is :help { return was.plus(narrator.help()) }
  if viewer == actor and order is :quit {
    return Outbox { ..was.plus(narrator.goodbye), is_last: true }
  }

  crew_name = before.connections.get(actor)?.crew else return was
  team = before.crews.get(crew_name) else return was
  news: News = match order {
    :look if viewer == actor => return was.plus(screen(before.sight(viewer, crew_name)))
    :leave if viewer == actor => return was.plus(narrator.you_left)
    :leave | :quit => leaving(team, actor)
    :start(weather) => :started(weather)
    :retry => retrying(team)
    :stop => stopping(team, actor)
    :prop(wall) => propping(team, actor, wall)
    :signal(signal) => :signaled(team.name_of(actor), signal)
    :pump(pump) => pumping(team, actor, pump)
    :join(_, _) | :rejoin(_, _) | :look | :help => return was
  }

  @after_news(before, crew_name, news, viewer)
}

// The same, now that the actor's connection has ended.
spec fn Lobby.due_after_depart(
  self,
  before: Lobby,
  actor: ConnectionId,
  viewer: ConnectionId,
) -> Outbox {
  was = before.outbox_of(viewer)
  crew_name = before.connections.get(actor)?.crew else return was
  team = before.crews.get(crew_name) else return was
  news: News = if team.is_working() {
    :was_cut_off(team.name_of(actor))
  } else {
    leaving(team, actor)
  }

  @after_news(before, crew_name, news, viewer)
}

spec fn Lobby.is_member(self, id: ConnectionId, crew_name: Name) -> Bool {
  @crews.get(crew_name) is some(team) and any member in team.members { member.connection == id }
}

spec fn Lobby.outbox_of(self, id: ConnectionId) -> Outbox {
  @connections.get(id)?.outbox else Outbox {}
}

// The outbox with those lines added. It's opaque, so that proofs compare what was added, and don't
// work through the text or its limit.
spec fn Outbox.plus(self, lines: Str) -> Outbox {
  opaque
  var longer = self
  longer.add(lines)
  longer
}
