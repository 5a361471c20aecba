// The players who work on one hotel together.
import random
import ./deal { CornerCount }
import ./game { CantProp, Game, OutOfTurn, Propping, Pump, Report, Signal, View, WallName, Weather }
import ./key { Key }

pub const min_size = 3
pub const max_size = 6

// Other players see a name, so it's one short word that can't pass for a message.
pub type Name = Text where 1 <= it.size <= 16 and it.bytes.all(is_name_byte)

fn is_name_byte(byte: u8) -> Bool { byte is 'a'..='z' | '0'..='9' | '-' | '_' }

// A player who comes back may do so on another connection, so it's their key that says who they
// are.
pub type ConnectionId = distinct Int

// A player who has a seat in the crew now.
pub data Member {
  connection: ConnectionId?,  // none while the seat's player is cut off
  name: Name,
  key: Key,
}

pub type Refusal =
  | no_crew
  | has_crew
  | crew_is_full
  | name_is_taken
  | no_such_key
  | was_replaced
  | too_few
  | job_under_way
  | no_job
  | no_hotel
  | players_away(List<Name>)
  | has_visitors(List<Name>)
  | out_of_turn(OutOfTurn)
  | cant_prop(CantProp)

// The two ways that a `rejoin` succeeds.
pub type Comeback =
  // Their seat was still there, with this connection if any.
  | reconnected(replaced: ConnectionId?)
  | was_away  // They had left the crew, and now come last in it.

// What everybody learns when a job ends. The leavers are those who were cut off, in seat order.
pub data JobEnd { was_called_off: Bool, leavers: List<Name> }

// These two have a `job_end` if they ended a job.
pub data Departure { member: Member, job_end: JobEnd? }
pub data RoundEnd { report: Report, job_end: JobEnd? }

// What everybody learns when a hotel is tried again.
pub data Retry { attempt: Int, weather: Weather? }

// The player that a corner of the kept hotel belongs to, whether they're in the crew or away.
pub data Owner {
  // It stays when they leave or are cut off, so that a `join` on it gets the corner back. It's
  // none only once that connection has taken up another corner.
  last_connection: ConnectionId?,
  name: Name,
  key: Key,
}

fn Member.to_owner(self) -> Owner {
  Owner { last_connection: @connection, name: @name, key: @key }
}

fn Owner.to_member(self, connection: ConnectionId?) -> Member {
  Member { connection, name: @name, key: @key }
}

// The hotel of a crew's latest job, kept for another try.
type KeptHotel {
  as_dealt: Frozen<Game>,  // Each move copies the crew, and needn't copy this.
  owners: List<Owner>,     // in the order of their corners
  attempts: Int = 1,
}
  claim @as_dealt.is_fresh() and @as_dealt.is_wearing_out() and @attempts >= 1
  claim @as_dealt.seats() == @owners.size and 3 <= @owners.size <= 6

  // No connection or key has two corners.
  claim every corner, owner in @owners {
    every other in @owners[..corner] {
      (other.last_connection is none or other.last_connection != owner.last_connection)
        and other.key != owner.key
    }
  }

pub type Crew {
  pub readonly members: List<Member> = [],
  job: Game? = none,
  kept_hotel: KeptHotel? = none,
}
  claim @members.size <= 6

  // No two seats have the same connection, name or key.
  claim every seat, member in @members {
    every other in @members[..seat] {
      (other.connection is none or other.connection != member.connection)
        and other.name != member.name
        and other.key != member.key
    }
  }

  // A seat is kept for a player who is cut off only while the job lasts.
  claim @job is not none or every member in @members { member.connection is not none }

  // A job has three to six players, with a corner each.
  claim if @job is some(job) { job.seats() == @members.size and @members.size >= 3 }

  // No job in weather goes past round 40.
  claim if @job is some(job) { job.is_wearing_out() and job.is_on_time() }

  // In any try, each owner is in the seat of their own corner.
  claim @job is none
    or @owners().size == @members.size
      and every seat, member in @members { member.key == @owners()[seat].key }

  // The hotel has the name and the connection of each owner who is in the crew.
  claim every member in @members {
    every owner in @owners() {
      if owner.key == member.key {
        owner.name == member.name
          and (member.connection is none or owner.last_connection == member.connection)
      }
    }
  }

  // Nothing that's done in a job or between jobs touches the hotel as it was dealt.
  claim every method except [start] { @has_same_hotel(old self) }

  // No way of leaving costs a player their corner, and only a retry counts as a try.
  claim every method except [start, join, rejoin] { @has_same_owners(old self) }
  claim every method except [start, retry] { @kept_hotel?.attempts == (old @kept_hotel)?.attempts }

pub fn Crew.new() -> Crew { Crew {} }

pub fn Crew.names(self) -> List<Name> { @members.map(member => member.name) }

pub fn Crew.cut_off_names(self) -> List<Name> { names_cut_off(@members) }

fn names_cut_off(members: [Member]) -> List<Name> {
  members.filter(member => member.connection is none).map(member => member.name)
}

// The connections of those who aren't cut off.
pub fn Crew.ids(self) -> List<ConnectionId> {
  claim every id: ConnectionId {
    result.has(id) == any member in @members { member.connection == id }
  }

  claim every at, id in result { not result[..at].has(id) }

  @members.filter_map(member => member.connection)
}

pub fn Crew.name_of(self, id: ConnectionId) -> Name {
  claim any member in @members { member.connection == id and member.name == result }

  @members[@seat_of(id)].name
}

fn Crew.seat_of(self, id: ConnectionId) -> Int {
  @members.find_where(member => member.connection == id) else panic("the player is in this crew")
}

pub fn Crew.is_working(self) -> Bool { @job is not none }

// What that member may know of the job, if there is one.
pub fn Crew.view(self, id: ConnectionId) -> View? {
  claim (result is none) == (@job is none)
  claim if result is some(view) and @job is some(job) {
    @is_seated(id, view.seat) and view == job.view(view.seat)
  }

  @job.map(job => job.view(@seat_of(id)))
}

pub fn Crew.join(edit self, newcomer: Member) fails Refusal {
  require newcomer.connection is not none
  require @members.all(
    member => member.connection != newcomer.connection and member.key != newcomer.key
  )
  require if @kept_hotel is some(kept) { kept.owners.all(owner => owner.key != newcomer.key) }
  claim (old self).bar_to_join(newcomer.name) == if fails why { some(why) } else { none }
  claim if fails {
    identical(self, old self)
  } else {
    @members == old @members + [newcomer] and @job is none
  }

  // The only corner that they get is the one that their connection had, and its old key is gone.
  claim if succeeds {
    @owners().size == (old self).owners().size and every corner, was in (old self).owners() {
      @owners()[corner]
        == if was.last_connection == newcomer.connection { owner_from(newcomer) } else { was }
    }
  }

  if @is_working() { fail Refusal.job_under_way }
  seat_last(edit @members, newcomer)
  edit kept = @kept_hotel else return
  if edit kept.owners.first_where(owner => owner.last_connection == newcomer.connection)
      is some(own) {
    own = newcomer.to_owner()
  }
}

fn seat_last(edit members: List<Member>, take newcomer: Member) {
  if members.size >= max_size { fail Refusal.crew_is_full }
  if members.any(member => member.name == newcomer.name) { fail Refusal.name_is_taken }
  members.push(newcomer)
}

// Makes the connection that key's player, who may have a seat in the crew or be away.
pub fn Crew.rejoin(edit self, id: ConnectionId, guess: Str) -> Comeback fails Refusal {
  require @members.all(member => member.connection != id)
  claim (old self).bar_to_rejoin(guess) == if fails why { some(why) } else { none }
  claim if fails { identical(self, old self) }
  claim identical(@job, old @job)

  // A seat that's still in the crew changes only its connection.
  claim if succeeds and (old self).member_with_key(guess) is some(former) {
    result == :reconnected(former.connection)
      and @members == (old @members).map(member => if member == former {
        Member { ..member, connection: id }
      } else {
        member
      })
  }

  // A player who was away comes last, with the name and key that they had.
  claim if succeeds and (old self).member_with_key(guess) is none {
    result == :was_away
      and @job is none
      and (old self).owner_with_key(guess) is some(owner)
      and @members == old @members + [Member { connection: id, name: owner.name, key: owner.key }]
  }

  // That key's corner is now this connection's alone, and it has no other.
  claim if succeeds and (old self).owner_with_key(guess) is some(own) {
    @owners().size == (old self).owners().size and every corner, was in (old self).owners() {
      @owners()[corner] == Owner {
        ..was,
        last_connection: if was == own {
          some(id)
        } else if was.last_connection == id {
          none
        } else {
          was.last_connection
        },
      }
    }
  } else {
    @has_same_owners(old self)
  }

  // It never stands in the way of a retry that would have been accepted.
  claim if (old self).bar_to_retry() is none { @bar_to_retry() is none }

  comeback: Comeback = match @members.find_where(member => key.matches(member.key, guess)) {
    some(seat) => :reconnected(replace(edit @members[seat].connection, id))
    none => {
      absent = @kept_hotel?.owners.first_where(owner => key.matches(owner.key, guess))
        else fail Refusal.no_such_key
      seat_last(edit @members, absent.to_member(id))
      :was_away
    }
  }

  if edit @kept_hotel is some(kept) { kept.hand_over(id, guess) }
  comeback
}

// Gives the connection that key's corner, if it has one, in place of any that the connection had.
fn KeptHotel.hand_over(edit self, id: ConnectionId, guess: Str) {
  corner = @owners.find_where(owner => key.matches(owner.key, guess)) else return
  if edit @owners.first_where(owner => owner.last_connection == id) is some(earlier) {
    earlier.last_connection = none
  }

  @owners[corner].last_connection = id
}

// Keeps the seat of a player whose connection has ended, and returns their name.
pub fn Crew.cut_off(edit self, id: ConnectionId) -> Name {
  require @is_working()
  claim identical(@job, old @job) and result == (old self).name_of(id)
  claim @members == (old @members).map(member => if member.connection == id {
    Member { ..member, connection: none }
  } else {
    member
  })

  edit member = @members[@seat_of(id)]
  member.connection = none
  member.name
}

// However a job ends, those who are cut off then leave. It takes fields and not the crew, since
// a crew's claims needn't hold of a game that's over.
fn end_job(edit job: Game?, edit members: List<Member>, was_called_off: Bool) -> JobEnd {
  claim job is none and members == (old members).filter(member => member.connection is not none)

  leavers = names_cut_off(members)
  job = none
  members.retain(member => member.connection is not none)
  JobEnd { was_called_off, leavers }
}

// Leaving calls the job off. The seats shift, and nobody may inherit another's gauges.
pub fn Crew.leave(edit self, id: ConnectionId) -> Departure {
  claim @job is none
  claim result.member.connection == id and result.member.name == (old self).name_of(id)
  claim result.job_end
    == if old @job is none { none } else { some((old self).job_end(was_called_off: true)) }
  claim @members == (old self).connected().filter(member => member.connection != id)
  claim (@members.size > 0)
    == any member in old @members { member.connection is not none and member.connection != id }

  // A leaver who has a corner can come straight back with their key, whatever the crew's size.
  claim if any owner in (old self).owners() { owner.key == result.member.key } {
    @bar_to_rejoin(Str(result.member.key)) is none
  }

  job_end = if @is_working() {
    some(end_job(edit @job, edit @members, was_called_off: true))
  } else {
    none
  }

  // Between jobs nobody is cut off, so this holds either way.
  prove @members == (old self).connected()
  Departure { member: @members.remove(@seat_of(id)), job_end }
}

pub fn Crew.start(edit self, weather: Weather?, edit rng: random.Rng) fails Refusal {
  claim (old self).bar_to_start() == if fails why { some(why) } else { none }
  claim @members == old @members
  claim if fails {
    identical(self, old self)
  } else {
    @job is some(job) and job.is_fresh() and job.weather == weather
  }

  // That job is try 1 of the hotel to retry, and nobody who is away has a corner of it.
  claim if succeeds {
    @is_as_dealt() and @kept_hotel?.attempts == 1 and @is_seated_as_owners()
  }

  // The hotel is dealt by the caller's generator, and not by one that's easier to guess.
  claim before deal.leaning_hotel(_, dealer) { identical(dealer, old rng) }

  if @is_working() { fail Refusal.job_under_way }
  corners = CornerCount.of(@members.size) else fail Refusal.too_few
  job = Game(deal.leaning_hotel(corners, edit rng), weather)
  @kept_hotel = KeptHotel {
    as_dealt: Frozen.of(job),
    owners: @members.map(member => member.to_owner()),
  }

  @job = job
}

pub fn Crew.retry(edit self) -> Retry fails Refusal {
  claim (old self).bar_to_retry() == if fails why { some(why) } else { none }
  claim if fails { identical(self, old self) } else { @is_as_dealt() and @is_seated_as_owners() }

  // Only the order changes, so nobody is dropped, and nobody who is away is sent a gauge.
  claim every member: Member { @members.has(member) == (old @members).has(member) }

  claim if succeeds {
    old @kept_hotel is some(was)
      and result.attempt == was.attempts + 1
      and @kept_hotel?.attempts == result.attempt
      and @job is some(job)
      and job.is_fresh()
      and job.weather == result.weather
  }

  if @is_working() { fail Refusal.job_under_way }
  edit kept = @kept_hotel else fail Refusal.no_hotel

  away = kept.owners.filter(owner => @members.all(member => member.key != owner.key))
  if not away.is_empty() { fail Refusal.players_away(away.map(owner => owner.name)) }
  visitors = @members.filter(member => kept.owners.all(owner => owner.key != member.key))
  if not visitors.is_empty() {
    fail Refusal.has_visitors(visitors.map(member => member.name))
  }

  // In any other seating, somebody would get gauges that another player has read.
  @members = kept.owners.map(owner => owner.to_member(owner.last_connection))
  kept.attempts += 1
  @job = kept.as_dealt.value
  Retry { attempt: kept.attempts, weather: kept.as_dealt.weather }
}

pub fn Crew.stop(edit self) -> JobEnd fails Refusal {
  claim (old self).bar_to_stop() == if fails why { some(why) } else { none }
  claim if fails {
    identical(self, old self)
  } else {
    @job is none
      and @members == (old self).connected()
      and result == (old self).job_end(was_called_off: true)
  }

  if not @is_working() { fail Refusal.no_job }
  end_job(edit @job, edit @members, was_called_off: true)
}

pub fn Crew.prop(edit self, id: ConnectionId, wall: WallName?) -> Propping fails Refusal {
  claim @members == old @members

  // A player props the wall that they named, from their own seat, and the news is the game's.
  claim before Game.prop(_, seat, named) { (old self).is_seated(id, seat) and named == wall }
  claim Game.prop.calls.size == if old @job is none { 0 } else { 1 }
  claim (old self).bar_to_prop(id, wall) == if fails why { some(why) } else { none }
  claim if succeeds { last Game.prop returned propping and result == propping }

  // The move is made in the crew's own game, which is kept as the move left it.
  claim before Game.prop(game, _, _) { identical(old @job, some(game)) }
  claim if succeeds {
    every Game.prop(game, _, _) returned _ { identical(@job, some(game)) }
  }

  seat = @seat_of(id)
  edit job = @job else fail Refusal.no_job
  job.prop(seat, wall) catch why { fail Refusal.cant_prop(why) }
}

// Returns true if that was the round's last signal.
pub fn Crew.signal(edit self, id: ConnectionId, signal: Signal) -> Bool fails Refusal {
  claim @members == old @members

  // A player passes their own signal, for their own seat.
  claim before Game.signal(_, seat, passed) { (old self).is_seated(id, seat) and passed == signal }
  claim Game.signal.calls.size == if old @job is none { 0 } else { 1 }
  claim (old self).bar_to_signal(id) == if fails why { some(why) } else { none }
  claim if succeeds { result == @has_all_signals() }

  // The move is made in the crew's own game, which is kept as the move left it.
  claim before Game.signal(game, _, _) { identical(old @job, some(game)) }
  claim if succeeds {
    every Game.signal(game, _, _) returned _ { identical(@job, some(game)) }
  }

  seat = @seat_of(id)
  edit job = @job else fail Refusal.no_job
  job.signal(seat, signal) catch why { fail Refusal.out_of_turn(why) }
}

// Returns none unless that was the round's last pump.
pub fn Crew.pump(edit self, id: ConnectionId, pump: Pump) -> RoundEnd? fails Refusal {
  claim @members == if succeeds and @job is none { (old self).connected() } else { old @members }

  // A player works their own jacks, and the report is the game's.
  claim before Game.pump(_, seat, chosen) { (old self).is_seated(id, seat) and chosen == pump }
  claim Game.pump.calls.size == if old @job is none { 0 } else { 1 }
  claim (old self).bar_to_pump(id) == if fails why { some(why) } else { none }
  claim if succeeds { last Game.pump returned report and result?.report == report }

  // The move is made in the crew's own game, which is kept as the move left it, unless it's over.
  claim before Game.pump(game, _, _) { identical(old @job, some(game)) }
  claim if succeeds {
    every Game.pump(game, _, _) returned _ { @job is none or identical(@job, some(game)) }
  }

  // The job ends exactly when a report says that it was won or lost.
  claim if succeeds { (@job is none) == (result?.report.outcome is not none) }

  claim if succeeds and result is some(ending) {
    ending.job_end
      == if @job is none { some((old self).job_end(was_called_off: false)) } else { none }
  }

  seat = @seat_of(id)
  edit job = @job else fail Refusal.no_job
  report = try (job.pump(seat, pump) catch why { fail Refusal.out_of_turn(why) })
  if report.outcome is none { return RoundEnd { report, job_end: none } }
  RoundEnd { report, job_end: end_job(edit @job, edit @members, was_called_off: false) }
}

// Why each move is refused, if it is. None of these looks at a gauge or a stroke.
pub spec fn Crew.bar_to_join(self, name: Name) -> Refusal? {
  if @job is not none { return :job_under_way }
  if @members.size == 6 { return :crew_is_full }
  if any member in @members { member.name == name } { :name_is_taken } else { none }
}

pub spec fn Crew.bar_to_rejoin(self, guess: Str) -> Refusal? {
  if @member_with_key(guess) is not none { return none }
  absent = @owner_with_key(guess) else return :no_such_key
  @bar_to_join(absent.name)
}

pub spec fn Crew.bar_to_start(self) -> Refusal? {
  if @job is not none { :job_under_way } else if @members.size < 3 { :too_few } else { none }
}

pub spec fn Crew.bar_to_retry(self) -> Refusal? {
  claim (result is none) == (@job is none and @kept_hotel is not none and @has_just_the_owners())

  if @job is not none { return :job_under_way }
  kept = @kept_hotel else return :no_hotel
  away = kept.owners.filter(owner => not any member in @members { member.key == owner.key })
  if away.size > 0 { return :players_away(away.map(owner => owner.name)) }
  visitors = @members.filter(member => not any owner in kept.owners { owner.key == member.key })
  if visitors.size > 0 { :has_visitors(visitors.map(member => member.name)) } else { none }
}

// Every owner is in the crew, in any order, and nobody else is.
spec fn Crew.has_just_the_owners(self) -> Bool {
  every owner in @owners() {
    any member in @members { member.key == owner.key }
  }
    and every member in @members {
      any owner in @owners() { owner.key == member.key }
    }
}

pub spec fn Crew.bar_to_stop(self) -> Refusal? {
  if @job is none { :no_job } else { none }
}

pub spec fn Crew.bar_to_prop(self, id: ConnectionId, wall: WallName?) -> Refusal? {
  job = @job else return :no_job
  seat = try @members.find_where(member => member.connection == id)
  :cant_prop(try job.bar_to_prop(seat, wall))
}

pub spec fn Crew.bar_to_signal(self, id: ConnectionId) -> Refusal? {
  job = @job else return :no_job
  seat = try @members.find_where(member => member.connection == id)
  :out_of_turn(try job.bar_to_signal(seat))
}

pub spec fn Crew.bar_to_pump(self, id: ConnectionId) -> Refusal? {
  job = @job else return :no_job
  seat = try @members.find_where(member => member.connection == id)
  :out_of_turn(try job.bar_to_pump(seat))
}

pub spec fn Crew.has_same_job(self, before: Crew) -> Bool { identical(@job, before.job) }

pub spec fn Crew.has_same_hotel(self, before: Crew) -> Bool {
  identical(@kept_hotel?.as_dealt, before.kept_hotel?.as_dealt)
}

pub spec fn Crew.has_same_owners(self, before: Crew) -> Bool {
  @kept_hotel?.owners == before.kept_hotel?.owners
}

spec fn Crew.owners(self) -> [Owner] {
  if @kept_hotel is some(kept) { kept.owners } else { [] }
}

// Seat for seat, the members are the owners, with the same connections, names and keys.
spec fn Crew.is_seated_as_owners(self) -> Bool {
  @owners().size == @members.size
    and every seat, member in @members { @owners()[seat] == owner_from(member) }
}

// The code has its own version of this, so that a slip in one can't change both.
spec fn owner_from(member: Member) -> Owner {
  Owner { last_connection: member.connection, name: member.name, key: member.key }
}

pub spec fn Crew.has_no_hotel(self) -> Bool { @kept_hotel is none }

spec fn Crew.is_as_dealt(self) -> Bool {
  @job is some(job) and @kept_hotel is some(kept) and identical(job, kept.as_dealt.value)
}

spec fn Crew.connected(self) -> [Member] {
  @members.filter(member => member.connection is not none)
}

// What the crew would learn if its job ended now.
spec fn Crew.job_end(self, was_called_off: Bool) -> JobEnd {
  leavers = @members.filter(member => member.connection is none)
  JobEnd { was_called_off, leavers: leavers.map(member => member.name) }
}

// Who has that key among those with a seat now, even if they're cut off or have no corner.
pub spec fn Crew.member_with_key(self, guess: Str) -> Member? {
  @members[try @members.find_where(member => Str(member.key).bytes == guess.bytes)]
}

// Who has that key among those with a corner of the kept hotel, even if they're away.
pub spec fn Crew.owner_with_key(self, guess: Str) -> Owner? {
  @owners()[try @owners().find_where(owner => Str(owner.key).bytes == guess.bytes)]
}

pub spec fn Crew.has_all_signals(self) -> Bool { @job is some(job) and job.has_all_signals() }

spec fn Crew.is_seated(self, id: ConnectionId, seat: Int) -> Bool {
  0 <= seat < @members.size and @members[seat].connection == id
}
