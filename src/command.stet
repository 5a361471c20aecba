// Reads the lines that players type.
import ./crew { Name }
import ./game { Pump, Signal, WallName, Weather }
import ./hotel { Stroke }

pub type Command =
  | join(crew: Name, name: Name)
  | rejoin(crew: Name, key: Text)  // Any word will do for a key, though it may fit no seat.
  | start(Weather?)
  | retry
  | stop
  | prop(WallName?)  // A word that names no wall is refused only after other reasons.
  | signal(Signal)
  | pump(Pump)
  | leave
  | look
  | help
  | quit

// What's wrong with a line. It never holds the line, so nothing that was typed is sent back.
pub type Typo =
  | unknown_command
  | too_long
  | bad_join
  | bad_rejoin
  | bad_start
  | bad_retry
  | bad_prop
  | bad_signal
  | bad_pump

pub fn parse(line: [u8]) -> Command fails Typo {
  text = line.utf8_lossy().lower_ascii()
  match text.words().list() {
    ["join", crew_name, name] => :join(parse_name(crew_name), parse_name(name))
    ["join", ..] => fail Typo.bad_join
    ["rejoin", crew_name, word] => :rejoin(Name.of(crew_name) else fail Typo.bad_rejoin, word)
    ["rejoin", ..] => fail Typo.bad_rejoin
    ["start"] => :start(none)
    ["start", word] => :start(parse_weather(word))
    ["start", ..] => fail Typo.bad_start
    ["retry"] => :retry
    ["retry", ..] => fail Typo.bad_retry
    ["stop"] => :stop
    ["prop", word] => :prop(parse_wall(word))
    ["prop", ..] => fail Typo.bad_prop
    ["signal", word] => :signal(Signal.from_name(word) else fail Typo.bad_signal)
    ["signal", ..] => fail Typo.bad_signal
    ["pump", left, right] => :pump(Pump { left: parse_stroke(left), right: parse_stroke(right) })
    ["pump", ..] => fail Typo.bad_pump
    ["leave"] => :leave
    ["look"] => :look
    ["help"] => :help
    ["quit"] => :quit
    else => fail Typo.unknown_command
  }
}

fn parse_name(word: Str) -> Name { Name.of(word) else fail Typo.bad_join }

fn parse_weather(word: Str) -> Weather { Weather.from_name(word) else fail Typo.bad_start }

// It has to be written just as a screen would write it, so `01-2` names no wall.
fn parse_wall(word: Str) -> WallName? {
  (first, rest) = word.cut('-')
  name = WallName { from: try first.to_int(), to: try (try rest).to_int() }
  if word == "{name.from}-{name.to}" { name } else { none }
}

fn parse_stroke(word: Str) -> Stroke {
  number = word.parse_digits(10) else fail Typo.bad_pump
  Stroke.of(number) else fail Typo.bad_pump
}

expect parse("start") == :start(none)
expect parse("START Gale") == :start(Weather.gale)
expect parse("start {each("calm", "storm now", "storm gale", "none")}") fails :bad_start
expect parse(" RETRY ") == :retry
expect parse("retry {each("storm", "2", "retry", "a b")}") fails :bad_retry
expect parse("PROP 12-1") == :prop(WallName { from: 12, to: 1 })
expect parse("prop {each("01-2", "1-02", "+1-2", "1-", "12", "1-2-3", "left")}") == :prop(none)
expect parse("prop {each("", "1 2", "1-2 (ann)")}") fails :bad_prop
expect parse("signal Low") == :signal(:low)
expect parse("signal {each("", "412", "low low", "lo")}") fails :bad_signal
expect parse("pump 0 9") == :pump(Pump { left: 0, right: 9 })

expect parse(
  "pump {each("", "1", "1 2 3", "10 0", "0 -1", "1 x", "1 {"9".repeat(30)}")}"
) fails :bad_pump

expect parse("join Ritz Ann_2") == :join("ritz", "ann_2")
expect parse("join ritz {"a".repeat(16)}") is :join(_, _)
expect parse("join ritz {each("", "a b", "é", "a:", "a\u{1b}", "a".repeat(17))}") fails :bad_join
expect parse("REJOIN Ritz 0123456789AB") == :rejoin("ritz", "0123456789ab")
expect parse("rejoin ritz é?") == :rejoin("ritz", "é?")
expect parse("rejoin {each("", "ritz", "ritz a b", "é a", "{"a".repeat(17)} a")}") fails :bad_rejoin
expect parse("  HELP ") == :help
expect parse("help me") fails :unknown_command
expect parse([0xff, 0]) fails :unknown_command
