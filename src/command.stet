// Reads the lines that players type.

pub type Command = help | quit

// What's wrong with a line. It never holds the line, so nothing that was typed is sent back.
pub type Typo = unknown_command | too_long

pub fn parse(line: [u8]) -> Command fails Typo {
  text = line.utf8_lossy().lower_ascii()
  match text.words().list() {
    ["help"] => :help
    ["quit"] => :quit
    else => fail Typo.unknown_command
  }
}

expect parse("  HELP ") == :help
expect parse("help me") fails :unknown_command
expect parse([0xff, 0]) fails :unknown_command
