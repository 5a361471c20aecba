// Reads the lines that players type.
import ./crew { Name }

pub type Command = join(crew: Name, name: Name) | start | leave | look | help | quit

// What's wrong with a line. It never holds the line, so nothing that was typed is sent back.
pub type Typo = unknown_command | too_long | bad_join

pub fn parse(line: [u8]) -> Command fails Typo {
  text = line.utf8_lossy().lower_ascii()
  match text.words().list() {
    ["join", crew_name, name] => :join(parse_name(crew_name), parse_name(name))
    ["join", ..] => fail Typo.bad_join
    ["start"] => :start
    ["leave"] => :leave
    ["look"] => :look
    ["help"] => :help
    ["quit"] => :quit
    else => fail Typo.unknown_command
  }
}

fn parse_name(word: Str) -> Name { Name.of(word) else fail Typo.bad_join }

expect parse("join Ritz Ann_2") == :join("ritz", "ann_2")
expect parse("join ritz {"a".repeat(16)}") is :join(_, _)
expect parse("join ritz {each("", "a b", "é", "a:", "a\u{1b}", "a".repeat(17))}") fails :bad_join
expect parse("  HELP ") == :help
expect parse("help me") fails :unknown_command
expect parse([0xff, 0]) fails :unknown_command
