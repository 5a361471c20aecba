// All the words that players read. Each text here is whole lines, without the last line ending.
import ./command { Typo }

pub const welcome = """
  LEVEL THE OLD HOTEL
  The hotel is sinking, and it takes three to six people to jack it level.
  Type help to begin.
  """

pub const help = """
  Commands:
    help              show this page
    quit              hang up
  """

pub const goodbye = "Goodbye."
pub const fell_behind = "You fell too far behind in reading. Goodbye."

pub fn typo(mistake: Typo) -> Text {
  reason = match mistake {
    :unknown_command => "that isn't a command. Type help for the list."
    :too_long => "that line is too long."
  }

  "Sorry, {reason}"
}
