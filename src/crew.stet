// The players who work on one hotel together.

pub const max_size = 6

// Other players see a name, so it's one short word that can't pass for a message.
pub type Name = Text where 1 <= it.size <= 16 and it.bytes.all(is_name_byte)

fn is_name_byte(byte: u8) -> Bool { byte is 'a'..='z' | '0'..='9' | '-' | '_' }

pub type PlayerId = distinct Int
pub data Member { id: PlayerId, name: Name }
pub type Refusal = no_crew | has_crew | crew_is_full | name_is_taken

pub type Crew { pub readonly members: List<Member> = [] }
  claim @members.size <= 6

pub fn Crew.new() -> Crew { Crew {} }

pub fn Crew.names(self) -> List<Name> { @members.map(member => member.name) }

pub fn Crew.seat_of(self, id: PlayerId) -> Int {
  @members.find_where(member => member.id == id) else panic("the player is in this crew")
}

pub fn Crew.join(edit self, take newcomer: Member) fails Refusal {
  if @members.size >= max_size { fail Refusal.crew_is_full }
  if @members.any(member => member.name == newcomer.name) { fail Refusal.name_is_taken }
  @members.push(newcomer)
}

pub fn Crew.leave(edit self, id: PlayerId) -> Member { @members.remove(@seat_of(id)) }
