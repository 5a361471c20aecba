// What the scenes share for acting as players. A connection is known by a name of the test's own,
// and opens when it's first used.
import tasks
import server/scenarios { write_bytes }
import ../referee { readings }

// Sends text on the named connection, which stays open, and returns what arrives within a second.
pub fn send(connection: Str, text: Str) -> Text {
  write_bytes(connection, text, 1s).bytes().utf8_lossy()
}

pub fn receive(connection: Str) -> Text { send(connection, "") }

// Opens a new connection, and returns the reply to its first line.
pub fn call_in(connection: Str, line: Str) -> Text {
  _ = receive(connection)
  send(connection, "{line}\n")
}

// Throws away whatever those connections have been sent and haven't read.
pub fn discard_news(names: [Text]) {
  for name in names { _ = receive(name) }
}

// The key that the reply to a `join` gives.
pub fn key_in(reply: Str, crew_name: Str = "ritz") -> Text {
  key = reply.cut_text("type: rejoin {crew_name} ").1?.cut('\n').0 else panic("no key was sent")
  expect key.size == 12 and key.bytes.all(byte => byte is 'a'..='z' | '0'..='9')
  key
}

// The numbers of the jacks whose gauges are in the text.
pub fn jacks_in(text: Str) -> List<Int> {
  text.lines().filter_map(line => (try line.strip_prefix("  JACK ")).cut(' ').0.to_int())
}

// Has each player join the crew, on a connection of their name, and discards all that they were
// sent. Returns their keys.
pub fn gather(names: [Text], crew_name: Str = "ritz") -> List<Text> {
  keys = names.map(name => key_in(send(name, "join {crew_name} {name}\n"), crew_name))
  discard_news(names)
  keys
}

// Sends one player's line, and returns what each of the crew was sent for it. Those who are cut off
// get nothing, since reading for them would open a new connection.
pub fn move(names: [Text], seat: Int, line: Str, cut_off_names: [Text] = []) -> List<Text> {
  own = send(names[seat], "{line}\n")
  names.map(name => {
    if name == names[seat] { own } else if cut_off_names.has(name) { "" } else { receive(name) }
  })
}

// `strokes` has an item for each jack.
pub fn pump_line(strokes: [Int], seat: Int) -> Text {
  "pump {strokes[2 * seat]} {strokes[2 * seat + 1]}"
}

// The strokes that bring each jack as near to the highest as they can.
pub fn toward_top(heights: [Int]) -> List<Int> {
  top = heights.max() else panic("no gauges")
  heights.map(height => min(top - height, 9))
}

// Most scenes have this crew, in this order.
pub const trio: List<Text> = ["ann", "bob", "cy"]

// Sends each of the trio's lines in turn, where an empty one is no move. Returns all that each has
// been sent since they last read, so it includes any earlier news.
pub fn play(lines: [Text]) -> List<Text> {
  var heard = List.filled_by(3, seat => send(trio[seat], "{lines[seat]}\n"))
  for seat, edit text in heard { text.add(receive(trio[seat])) }
  heard
}

pub fn all_type(line: Str) -> List<Text> { play([line, line, line]) }

// What `play` returns if the trio all hear just that.
pub fn to_all(line: Str) -> List<Text> { List.filled(3, Text("{line}\n")) }

// Like `play`, but the lines are sent at once, and the test is run with them in many orders.
pub fn race(lines: [Text]) -> List<Text> {
  simulate(only: [], () => tasks.map_index(3, seat => {
    line: Text = if lines[seat] == "" { "" } else { "{lines[seat]}\n" }
    send(trio[seat], line) + receive(trio[seat])
  }))
}

// The trio join ritz, and ann starts a job by that line. Returns their keys, and their first
// screens.
pub fn start_trio(line: Str = "start") -> (List<Text>, List<Text>) {
  keys = gather(trio)
  (keys, play([line, "", ""]))
}

// The trio start a job and stop it. Returns their keys, and their first screens.
pub fn after_a_job() -> (List<Text>, List<Text>) {
  dealt = start_trio()
  _ = play(["stop", "", ""])
  dealt
}

// The trio play a round that pumps each jack toward the highest. Returns what the last pump set
// off.
pub fn level_up(screens: [Text]) -> List<Text> {
  strokes = toward_top(readings(screens, "height"))
  _ = all_type("signal low")
  heard = play(List.filled_by(3, seat => pump_line(strokes, seat)))
  all_ready = "ann is ready.\nbob is ready.\ncy is ready.\n"
  heard.map(text => Text(text.strip_prefix(all_ready) else panic("they didn't all pump")))
}
