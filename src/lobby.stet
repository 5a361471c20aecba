// The state that all connections share: their outboxes and their crews. A change runs on a draft,
// so if it fails or panics, the state stays as it was.
part secrecy, refusals, unchanged

import random
import shared_state { SharedState, Table, Tx, Visitor }
import tasks
import ./command { Command }
import ./crew { ConnectionId, Crew, Departure, JobEnd, Member, Name, Refusal, Retry, RoundEnd }
import ./game { Propping, Pump, Report, Signal, View, WallName, Weather }
import ./key
import ./narrator

pub const max_outbox_size = 64 << 10  // A player who falls further behind is disconnected.
const output_added = tasks.Notify.new()

// What a connection has yet to be sent. If `is_last` is set, it ends after that.
pub data Outbox {
  text: Text = "",
  is_last: Bool = false,
  restarts_clock: Bool = false,  // whether the player's silent minutes start again
}

fn Outbox.add(edit self, lines: Str) {
  if @is_last { return }
  @is_last = @text.size + lines.size >= max_outbox_size
  @text.add("{if @is_last { narrator.fell_behind } else { lines }}\n")
}

type Connection {
  outbox: Outbox = Outbox {},
  crew: Name? = none,
  was_replaced: Bool = false,  // Its lines may still arrive before the connection has closed.
}

pub shared port Shared = SharedState<Lobby>

pub type Lobby {
  connections: Table<ConnectionId, Connection> = Table(),
  crews: Table<Name, Crew> = Table(),  // A crew goes when no member is still connected.
  arrivals: Int = 0,
}

fn Lobby.visit_tables(edit self, edit visitor: Visitor) {
  @connections.visit(edit visitor)
  @crews.visit(edit visitor)
}

pub fn new() -> SharedState<Lobby> { shared_state.new(Lobby {}, Lobby.visit_tables) }

// What a connection waits on for its outbox to fill.
pub fn output_for(id: ConnectionId) -> tasks.Notify { output_added.derive(Int(id)) }

pub fn Lobby.arrive(edit self, edit tx: Tx) -> ConnectionId {
  @arrivals += 1
  id = ConnectionId(@arrivals)
  @connections.put(id, Connection {})
  @tell(edit tx, id, narrator.welcome)
  id
}

// This runs as a cleanup, so it has to be safe to repeat.
pub fn Lobby.depart(edit self, edit tx: Tx, id: ConnectionId) {
  claim every other: ConnectionId {
    other == id or @outbox_of(other) == @due_after_depart(old self, id, other)
  }

  claim every name: Name {
    (old self).is_own_crew(id, name) or @has_same_crew(old self, name)
  }

  // It costs nobody a corner, and the crew keeps its hotel so long as anybody else is connected.
  claim every name: Name { @keeps_hotel(old self, name) }
  claim every name: Name { @keeps_owners(old self, name) }
  claim if (old @connections).get(id)?.crew is some(name) and (old @crews).get(name) is some(was) {
    @crews.has(name)
      == any member in was.members { member.connection is not none and member.connection != id }
  }

  // A job goes on just as it was, so long as anybody else is connected to it.
  claim if (old @connections).get(id)?.crew is some(name)
      and (old @crews).get(name) is some(was)
      and was.is_working() {
    @keeps_job(name, was)
      == any member in was.members { member.connection is not none and member.connection != id }
  }

  connection = @connections.get(id) else return
  if connection.crew is some(crew_name) {
    if @crews.at(crew_name).is_working() {
      @cut_off(edit tx, id, crew_name)
    } else {
      @leave(edit tx, id, crew_name)
    }
  }

  @connections.remove(id)
}

pub fn Lobby.run(edit self, edit tx: Tx, id: ConnectionId, order: Command) fails Refusal {
  // Each player is sent just what they're due, which is worked out from what they may know.
  claim if succeeds {
    every anyone: ConnectionId {
      @outbox_of(anyone) == @due_after_run(old self, id, order, anyone)
    }
  } by {
    cases order  // Without this, the proof takes the longer search.
  }

  // It's refused only for a reason that's no secret, and otherwise it's carried out.
  claim (old self).bar_to(id, order) == if fails why { some(why) } else { none }

  // A player moves only for themselves, and just as they asked.
  claim before Crew.start(_, weather, _) { order == :start(weather) }
  claim before Crew.retry(_) { order == :retry }
  claim before Crew.prop(_, mover, wall) { mover == id and order == :prop(wall) }
  claim before Crew.signal(_, mover, signal) { mover == id and order == :signal(signal) }
  claim before Crew.pump(_, mover, pump) { mover == id and order == :pump(pump) }

  claim before Crew.rejoin(_, taker, guess) {
    taker == id and order is :rejoin(_, typed) and typed == guess
  }

  // Coming back changes nothing in the job.
  claim if succeeds and order is :rejoin(name, _) {
    (old @crews).get(name) is some(was) and @keeps_job(name, was)
  }

  // Only a start replaces the hotel that a crew can retry.
  claim if succeeds and order is not :start(_) {
    every name: Name { @keeps_hotel(old self, name) }
  }

  // No way of leaving, or of ending a job, costs anybody a corner.
  claim if succeeds and order is not :start(_) | :join(_, _) | :rejoin(_, _) {
    every name: Name { @keeps_owners(old self, name) }
  }

  // An order changes no crew but the one that it's for, and looking or asking changes none.
  claim if succeeds {
    every name: Name {
      (old self).may_change(id, order, name) or @has_same_crew(old self, name)
    }
  }

  if @connections.at(id).was_replaced { fail Refusal.was_replaced }
  match order {
    :join(crew_name, name) => @join(edit tx, id, crew_name, name)
    :rejoin(crew_name, guess) => @rejoin(edit tx, id, crew_name, guess)
    :start(weather) => @start(edit tx, @crew_of(id), weather)
    :retry => @retry(edit tx, @crew_of(id))
    :stop => @stop(edit tx, id, @crew_of(id))
    :prop(wall) => @prop(edit tx, id, @crew_of(id), wall)
    :signal(signal) => @signal(edit tx, id, @crew_of(id), signal)
    :pump(pump) => @pump(edit tx, id, @crew_of(id), pump)
    :leave => {
      @leave(edit tx, id, @crew_of(id))
      @tell(edit tx, id, narrator.you_left)
    }
    :look => @show_situation(edit tx, id, @crew_of(id))
    :help => @tell(edit tx, id, narrator.help())
    :quit => {
      if @connections.at(id).crew is some(crew_name) { @leave(edit tx, id, crew_name) }
      @hang_up(edit tx, id, narrator.goodbye)
    }
  }
}

fn Lobby.crew_of(self, id: ConnectionId) -> Name {
  @connections.at(id).crew else fail Refusal.no_crew
}

fn Lobby.join(edit self, edit tx: Tx, id: ConnectionId, crew_name: Name, name: Name) {
  claim (old self).bar_to_join(id, crew_name, name) == if fails why { some(why) } else { none }
  claim if succeeds {
    every anyone: ConnectionId {
      @outbox_of(anyone) == @after_joining(old self, crew_name, id, name, anyone)
    }
  }

  // The seat has the name that was asked for, and a key that's drawn afresh.
  claim before Crew.join(_, newcomer) {
    last key.draw returned fresh and newcomer == Member { connection: id, name, key: fresh }
  }

  // The seat is taken once, in the stored crew if there is one, which is kept as that left it.
  claim if succeeds { Crew.join.calls.size == 1 }
  claim before Crew.join(team, _) {
    if (old @crews).get(crew_name) is some(was) { identical(team, was) }
  }

  claim if succeeds {
    every Crew.join(team, _) returned _ { identical(team, @crews.at(crew_name)) }
  }

  if @connections.at(id).crew is not none { fail Refusal.has_crew }
  member = Member { connection: id, name, key: key.draw() }

  // allow(slow-guard): a crew has six seats at most.
  @crews.get_or_insert(crew_name, Crew()).join(member)
  @connections.at_to_edit(id).crew = crew_name
  @tell(edit tx, id, narrator.your_key(crew_name, member.key))
  @tell_crew(edit tx, crew_name, narrator.joined(name))
  @show_everyone(edit tx, crew_name)
}

fn Lobby.rejoin(edit self, edit tx: Tx, id: ConnectionId, crew_name: Name, guess: Str) {
  claim (old self).bar_to_rejoin(id, crew_name, guess) == if fails why { some(why) } else { none }
  claim if succeeds {
    every anyone: ConnectionId {
      @outbox_of(anyone) == @after_rejoining(old self, crew_name, id, guess, anyone)
    }
  }

  // The seat's old connection is out of the crew, and marked so that it can give no more orders.
  claim if succeeds
      and (old @crews).at(crew_name).member_with_key(guess)?.connection is some(former) {
    @was_replaced(former) and not @is_member(former, crew_name)
  }

  // The seat is taken once, in the stored crew, which is kept as that left it.
  claim if succeeds { Crew.rejoin.calls.size == 1 }
  claim before Crew.rejoin(team, _, _) { identical(team, (old @crews).at(crew_name)) }
  claim if succeeds {
    every Crew.rejoin(team, _, _) returned _ { identical(team, @crews.at(crew_name)) }
  }

  if @connections.at(id).crew is not none { fail Refusal.has_crew }
  if not @crews.has(crew_name) { fail Refusal.no_such_key }

  // allow(slow-guard): a crew has six seats at most.
  comeback = @crews.at_to_edit(crew_name).rejoin(id, guess)
  @connections.at_to_edit(id).crew = crew_name
  @tell_crew(edit tx, crew_name, narrator.back(@crews.at(crew_name).name_of(id)))
  match comeback {
    :reconnected(replaced) => {
      @catch_up(edit tx, id, crew_name)
      if replaced is some(former) { @dismiss(edit tx, former) }
    }
    :was_away => @show_everyone(edit tx, crew_name)
  }
}

fn Lobby.catch_up(edit self, edit tx: Tx, id: ConnectionId, crew_name: Name) {
  claim identical(@crews, old @crews)
  claim @outbox_of(id) == (old self).outbox_of(id).caught_up((old self).sight(id, crew_name))
  claim @keeps_other_outboxes(old self, id)

  if @crews.at(crew_name).view(id)?.latest_report is some(report) {
    @tell(edit tx, id, narrator.round_report(@crews.at(crew_name).names(), report))
  }

  @show_situation(edit tx, id, crew_name)
}

// Ends a connection whose seat was taken up from another.
fn Lobby.dismiss(edit self, edit tx: Tx, id: ConnectionId) {
  claim identical(@crews, old @crews) and @was_replaced(id)
  claim @outbox_of(id)
    == Outbox { ..(old self).outbox_of(id).plus(narrator.replaced), is_last: true }
  claim @keeps_other_outboxes(old self, id)

  @hang_up(edit tx, id, narrator.replaced)
  edit connection = @connections.at_to_edit(id)
  connection.crew = none
  connection.was_replaced = true
}

fn Lobby.hang_up(edit self, edit tx: Tx, id: ConnectionId, last_words: Str) {
  @tell(edit tx, id, last_words)
  @connections.at_to_edit(id).outbox.is_last = true
}

fn Lobby.cut_off(edit self, edit tx: Tx, id: ConnectionId, crew_name: Name) {
  claim every anyone: ConnectionId {
    @outbox_of(anyone) == @after_news(
      old self,
      crew_name,
      :was_cut_off((old @crews).at(crew_name).name_of(id)),
      anyone,
    )
  }

  name = @crews.at_to_edit(crew_name).cut_off(id)
  if @crews.at(crew_name).ids().is_empty() { return @crews.remove(crew_name) }
  @tell_crew(edit tx, crew_name, narrator.is_cut_off(name))
}

fn Lobby.leave(edit self, edit tx: Tx, id: ConnectionId, crew_name: Name) {
  claim every anyone: ConnectionId {
    @outbox_of(anyone)
      == @after_news(old self, crew_name, leaving((old @crews).at(crew_name), id), anyone)
  }

  Departure { member, job_end } = @crews.at_to_edit(crew_name).leave(id)

  // Between jobs nobody is cut off, so no leaver goes unannounced.
  prove job_end is not none or cut_off_in((old @crews).at(crew_name)).size == 0
  @connections.at_to_edit(id).crew = none
  if @crews.at(crew_name).members.is_empty() { return @crews.remove(crew_name) }
  @tell_crew(edit tx, crew_name, narrator.left(member.name))
  @show_aftermath(edit tx, crew_name, job_end)
}

fn Lobby.start(edit self, edit tx: Tx, crew_name: Name, weather: Weather?) {
  claim (old @crews).at(crew_name).bar_to_start() == if fails why { some(why) } else { none }
  claim if succeeds {
    every anyone: ConnectionId {
      @outbox_of(anyone) == @after_news(old self, crew_name, :started(weather), anyone)
    }
  }

  // Whoever could guess the seed would know every gauge, so each job draws all 64 bits afresh.
  claim before random.new(seed) {
    last Random.bytes(8) returned drawn and seed == drawn.load_le64(0)
  }

  claim before Crew.start(_, _, dealer) {
    last random.new returned fresh and identical(dealer, fresh)
  }

  // The move is made once, on the stored crew, which is kept as the move left it.
  claim Crew.start.calls.size == 1
  claim before Crew.start(team, _, _) { identical(team, (old @crews).at(crew_name)) }
  claim if succeeds {
    every Crew.start(team, _, _) returned _ { identical(team, @crews.at(crew_name)) }
  }

  var rng = random.new(Random.bytes(8).load_le64(0))
  @crews.at_to_edit(crew_name).start(weather, edit rng)
  @announce_job(edit tx, crew_name, weather, attempt: 1)
}

fn Lobby.retry(edit self, edit tx: Tx, crew_name: Name) {
  claim (old @crews).at(crew_name).bar_to_retry() == if fails why { some(why) } else { none }
  claim if succeeds {
    every anyone: ConnectionId {
      @outbox_of(anyone)
        == @after_news(old self, crew_name, retrying((old @crews).at(crew_name)), anyone)
    }
  }

  // The move is made once, on the stored crew, which is kept as the move left it.
  claim Crew.retry.calls.size == 1
  claim before Crew.retry(team) { identical(team, (old @crews).at(crew_name)) }
  claim if succeeds {
    every Crew.retry(team) returned _ { identical(team, @crews.at(crew_name)) }
  }

  Retry { attempt, weather } = @crews.at_to_edit(crew_name).retry()
  @announce_job(edit tx, crew_name, weather, attempt)
}

fn Lobby.announce_job(edit self, edit tx: Tx, crew_name: Name, weather: Weather?, attempt: Int) {
  @tell_crew(edit tx, crew_name, narrator.opening(@crews.at(crew_name).names(), weather, attempt))
  @show_everyone(edit tx, crew_name)
  @restart_clocks(crew_name)
}

fn Lobby.stop(edit self, edit tx: Tx, id: ConnectionId, crew_name: Name) {
  claim (old @crews).at(crew_name).bar_to_stop() == if fails why { some(why) } else { none }
  claim if succeeds {
    every anyone: ConnectionId {
      @outbox_of(anyone)
        == @after_news(old self, crew_name, stopping((old @crews).at(crew_name), id), anyone)
    }
  }

  claim if succeeds { not @crews.at(crew_name).is_working() }

  name = @crews.at(crew_name).name_of(id)
  job_end = @crews.at_to_edit(crew_name).stop()
  @tell_crew(edit tx, crew_name, narrator.stopped(name))
  @show_aftermath(edit tx, crew_name, job_end)
}

fn Lobby.prop(edit self, edit tx: Tx, id: ConnectionId, crew_name: Name, wall: WallName?) {
  claim (old @crews).at(crew_name).bar_to_prop(id, wall) == if fails why { some(why) } else { none }
  claim if succeeds {
    every anyone: ConnectionId {
      @outbox_of(anyone)
        == @after_news(old self, crew_name, propping((old @crews).at(crew_name), id, wall), anyone)
    }
  }

  // The move is made once, on the stored crew, which is kept as the move left it.
  claim Crew.prop.calls.size == 1
  claim before Crew.prop(team, _, _) { identical(team, (old @crews).at(crew_name)) }
  claim if succeeds {
    every Crew.prop(team, _, _) returned _ { identical(team, @crews.at(crew_name)) }
  }

  names = @crews.at(crew_name).names()
  name = @crews.at(crew_name).name_of(id)
  news = @crews.at_to_edit(crew_name).prop(id, wall)
  @tell_crew(edit tx, crew_name, narrator.propped(names, name, news))
  @restart_clocks(crew_name)
}

fn Lobby.signal(edit self, edit tx: Tx, id: ConnectionId, crew_name: Name, signal: Signal) {
  claim (old @crews).at(crew_name).bar_to_signal(id) == if fails why { some(why) } else { none }
  claim if succeeds {
    every anyone: ConnectionId {
      @outbox_of(anyone) == @after_news(
        old self,
        crew_name,
        :signaled((old @crews).at(crew_name).name_of(id), signal),
        anyone,
      )
    }
  }

  // The move is made once, on the stored crew, which is kept as the move left it.
  claim Crew.signal.calls.size == 1
  claim before Crew.signal(team, _, _) { identical(team, (old @crews).at(crew_name)) }
  claim if succeeds {
    every Crew.signal(team, _, _) returned _ { identical(team, @crews.at(crew_name)) }
  }

  was_last = @crews.at_to_edit(crew_name).signal(id, signal)
  @tell_crew(edit tx, crew_name, narrator.signaled(@crews.at(crew_name).name_of(id), signal))
  if was_last { @tell_crew(edit tx, crew_name, narrator.time_to_pump) }
  @restart_clocks(crew_name)
}

fn Lobby.pump(edit self, edit tx: Tx, id: ConnectionId, crew_name: Name, pump: Pump) {
  claim (old @crews).at(crew_name).bar_to_pump(id) == if fails why { some(why) } else { none }
  claim if succeeds {
    every anyone: ConnectionId {
      @outbox_of(anyone)
        == @after_news(old self, crew_name, pumping((old @crews).at(crew_name), id, pump), anyone)
    }
  }

  // The move is made once, on the stored crew, which is kept as the move left it.
  claim Crew.pump.calls.size == 1
  claim before Crew.pump(team, _, _) { identical(team, (old @crews).at(crew_name)) }
  claim if succeeds {
    every Crew.pump(team, _, _) returned _ { identical(team, @crews.at(crew_name)) }
  }

  // If this ends the job the seats may shift, but the report names the walls as they were.
  names = @crews.at(crew_name).names()
  name = @crews.at(crew_name).name_of(id)
  ending = @crews.at_to_edit(crew_name).pump(id, pump)
  @tell_crew(edit tx, crew_name, narrator.ready(name))
  @restart_clocks(crew_name)
  RoundEnd { report, job_end } = ending else return
  @tell_crew(edit tx, crew_name, narrator.round_report(names, report))
  @show_aftermath(edit tx, crew_name, job_end)
}

// Tells the crew what follows from the end of its job, if it ended, and shows where things stand.
fn Lobby.show_aftermath(edit self, edit tx: Tx, crew_name: Name, job_end: JobEnd?) {
  claim identical(@crews, old @crews)
  claim every id: ConnectionId {
    was = (old self).outbox_of(id)
    @outbox_of(id)
      == if @is_member(id, crew_name) {
        was.plus_aftermath(job_end, @sight(id, crew_name))
      } else {
        was
      }
  }

  if job_end is some(JobEnd { was_called_off, leavers }) {
    if was_called_off { @tell_crew(edit tx, crew_name, narrator.called_off) }
    @announce_leavers(edit tx, crew_name, leavers)
  }

  @show_everyone(edit tx, crew_name)
}

fn Lobby.announce_leavers(edit self, edit tx: Tx, crew_name: Name, names: List<Name>) {
  claim identical(@crews, old @crews)
  claim every id: ConnectionId {
    was = (old self).outbox_of(id)
    @outbox_of(id) == if @is_member(id, crew_name) { was.plus_leavers(names) } else { was }
  }

  if not names.is_empty() { @tell_crew(edit tx, crew_name, narrator.all_left(names)) }
}

// Each connection learns of this along with the news of the move, which wakes it.
fn Lobby.restart_clocks(edit self, crew_name: Name) {
  claim identical(@crews, old @crews)
  claim every id: ConnectionId {
    was = (old self).outbox_of(id)
    @outbox_of(id) == if @is_member(id, crew_name) { was.restarted() } else { was }
  }

  ids = @crews.at(crew_name).ids()
  for done, id in ids {
    invariant every other: ConnectionId {
      was = (old self).outbox_of(other)
      @outbox_of(other) == if ids[..done].has(other) { was.restarted() } else { was }
    }

    @connections.at_to_edit(id).outbox.restarts_clock = true
  }
}

fn Lobby.show_everyone(edit self, edit tx: Tx, crew_name: Name) {
  claim identical(@crews, old @crews)
  claim every id: ConnectionId {
    was = (old self).outbox_of(id)
    @outbox_of(id)
      == if @is_member(id, crew_name) { was.plus(screen(@sight(id, crew_name))) } else { was }
  }

  ids = @crews.at(crew_name).ids()
  for done, id in ids {
    invariant every other: ConnectionId {
      was = (old self).outbox_of(other)
      @outbox_of(other)
        == if ids[..done].has(other) {
          was.plus(screen((old self).sight(other, crew_name)))
        } else {
          was
        }
    }

    @show_situation(edit tx, id, crew_name)
  }
}

// Gauges are sent only from here, and the id that picks the view also picks the outbox.
fn Lobby.show_situation(edit self, edit tx: Tx, id: ConnectionId, crew_name: Name) {
  claim identical(@crews, old @crews)
  claim @outbox_of(id) == (old self).outbox_of(id).plus(screen((old self).sight(id, crew_name)))
  claim @keeps_other_outboxes(old self, id)

  team = @crews.at(crew_name)
  lines = match team.view(id) {
    some(view) => narrator.situation(team.names(), team.cut_off_names(), view)
    none => narrator.roster(team.names())
  }

  @tell(edit tx, id, lines)
}

fn Lobby.tell_crew(edit self, edit tx: Tx, crew_name: Name, lines: Str) {
  claim identical(@crews, old @crews)
  claim every id: ConnectionId {
    was = (old self).outbox_of(id)
    @outbox_of(id) == if @is_member(id, crew_name) { was.plus(lines) } else { was }
  }

  ids = @crews.at(crew_name).ids()
  for done, id in ids {
    invariant every other: ConnectionId {
      was = (old self).outbox_of(other)
      @outbox_of(other) == if ids[..done].has(other) { was.plus(lines) } else { was }
    }

    @tell(edit tx, id, lines)
  }
}

pub fn Lobby.tell(edit self, edit tx: Tx, id: ConnectionId, lines: Str) {
  claim identical(@crews, old @crews)
  claim @outbox_of(id) == (old self).outbox_of(id).plus(lines)
  claim @keeps_other_outboxes(old self, id)

  @connections.at_to_edit(id).outbox.add(lines)
  tx.wake_all(output_for(id))
}

pub fn Lobby.has_output(self, id: ConnectionId) -> Bool { @connections.at(id).outbox.text != "" }

pub fn Lobby.take_outbox(edit self, id: ConnectionId) -> Outbox {
  claim result == (old self).outbox_of(id) and @outbox_of(id) == Outbox {}
  claim @keeps_other_outboxes(old self, id)

  replace(edit @connections.at_to_edit(id).outbox, Outbox {})
}
