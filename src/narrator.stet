// All the words that players read. Each text here is whole lines, without the last line ending.
import ./command { Typo }
import ./crew { Name, Refusal }

pub const welcome = """
  LEVEL THE OLD HOTEL
  The hotel is sinking, and it takes three to six people to jack it level.
  Type join CREW NAME to meet your friends, as in: join ritz ann. Or type help.
  """

pub const help = """
  Commands:
    join CREW NAME    join a crew, or found it
    look              see where things stand
    leave             leave your crew
    help              show this page
    quit              hang up
  """

pub const goodbye = "Goodbye."
pub const fell_behind = "You fell too far behind in reading. Goodbye."

pub fn typo(mistake: Typo) -> Text {
  reason = match mistake {
    :unknown_command => "that isn't a command. Type help for the list."
    :too_long => "that line is too long."
    :bad_join => "type join CREW NAME. Each is 1 to 16 letters, digits, - or _."
  }

  "Sorry, {reason}"
}

pub fn refusal(why: Refusal) -> Text {
  reason = match why {
    :no_crew => "you aren't in a crew. Type join CREW NAME."
    :has_crew => "you're in a crew already. Type leave first."
    :crew_is_full => "that crew is full."
    :name_is_taken => "somebody in that crew has that name."
  }

  "Sorry, {reason}"
}

pub const you_left = "You left the crew."

pub fn joined(name: Name) -> Text { "{name} joins the crew." }

pub fn left(name: Name) -> Text { "{name} leaves the crew." }

pub fn roster(names: [Name]) -> Text { "Crew: {names.join(", ")}." }
