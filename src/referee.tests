// A referee who stands behind all the players, and works out each word that they should be sent.
// It's written from SPEC.md and NOTES.md. Keep it apart from the game's code, and import none.

// Ground is soft, and bears 70 to 95 t, or else it never settles.
const bearings: List<Int> = List.filled_by(26, i => 70 + i) + [1_000_000]

// No gauge shows what the ground bears, so `may_bear` has all that fits how it has sunk so far.
data Jack { height: Int, share: Int = 0, sank: Int = 0, may_bear: List<Int> = bearings }

pub type Referee {
  names: List<Text>,
  jacks: List<Jack>,
  weather: Text,  // empty in a plain job
  limits: List<Int>,
  propped: Set<Int> = Set(),
  noises: Text = "",  // what the walls did in the latest round
  cracks: List<Int>,
  round: Int = 1,
  cut_off: Set<Int> = Set(),  // by seat
}

fn number_after(line: Str, label: Str) -> Int? {
  (try line.cut_text("{label} ").1).cut(' ').0.to_int()
}

// The number after `label` on each gauge in the screens, or 0 if a gauge doesn't have it.
pub fn readings(screens: [Text], label: Str) -> List<Int> {
  lines = screens.flat_map(screen => screen.lines().filter(line => line.starts_with("  JACK ")))
  lines.map(line => number_after(line, label) else 0)
}

// Learns the hotel from the first screen that each player was sent.
pub fn Referee.new(names: [Text], screens: [Text], weather: Str = "") -> Referee {
  var referee = Referee {
    names: copy names,
    weather,
    jacks: readings(screens, "height").map(height => Jack { height }),
    limits: screens.flat_map(
      screen => copy screen.lines().filter_map(line => number_after(line, "limit"))[1..]
    ),
    cracks: List.filled(2 * names.size, 0),
  }

  for at, load in readings(screens, "load") { referee.jacks[at].share = load - referee.load(at) }
  expect referee.jacks.all(jack => 94 <= jack.share <= 106)
  expect referee.limits.all(limit => 10 <= limit <= 12)
  for wall, limit in referee.limits { expect referee.gap(wall) <= limit }
  expect not referee.is_over()
  referee
}

pub fn Referee.heights(self) -> List<Int> { @jacks.map(jack => jack.height) }

fn Referee.height(self, at: Int) -> Int { @jacks[at.floor_mod(@jacks.size)].height }

fn Referee.gap(self, wall: Int) -> Int { (@height(wall) - @height(wall + 1)).abs() }

fn Referee.load(self, at: Int) -> Int {
  taken = [at - 1, at + 1].sum(other => (4 * (@height(at) - @height(other))).clamp(-45, 45))
  @jacks[at].share + taken
}

pub fn Referee.is_lost(self) -> Bool { @cracks.has(3) }

pub fn Referee.is_over(self) -> Bool {
  heights = @heights().sorted()
  @is_lost() or heights[heights.size - 1] - heights[0] <= 3
}

fn sinking(load: Int, bearing: Int) -> Int { (max(load - bearing, 0) + 19) / 20 }

// Ends a round, and checks all that each player was sent for it. `gauges` has a screen for each
// seat, even of those who were cut off, or no gauge at all if the job is over.
pub fn Referee.judge(edit self, strokes: [Int], screens: [Text], gauges: [Text]) {
  shown = readings(gauges, "sank")

  // The last round shows no gauges, so there the referee tries each way that the ground could sink.
  guesses = if shown.is_empty() { @possible_sinkings() } else { [shown] }
  endings = guesses.map(sank => @after_round(strokes, sank))
  witness = screens.find_where(screen => screen != "") else panic("nobody heard the round")
  self = copy endings.first_where(ending => ending.round_screen(witness) == screens[witness])
    else endings[0]

  expect @jacks.all(jack => not jack.may_bear.is_empty())
  for seat, screen in screens {
    expect screen == if @is_cut_off(seat) { "" } else { @round_screen(seat) }
  }
}

fn Referee.possible_sinkings(self) -> List<List<Int>> {
  var guesses: List<List<Int>> = [[]]
  for at, jack in @jacks {
    depths = Set.of(jack.may_bear.map(bearing => sinking(@load(at), bearing))).keys()
    guesses = guesses.flat_map(guess => depths.map(depth => guess + [depth]))
  }

  guesses
}

fn Referee.after_round(self, strokes: [Int], sank: [Int]) -> Referee {
  var next = Referee { ..self, round: @round + 1, noises: "" }
  for at, edit jack in next.jacks {
    jack.height += strokes[at] - sank[at]
    jack.sank = sank[at]
    jack.may_bear.retain(bearing => sinking(@load(at), bearing) == sank[at])
    for edit bearing in jack.may_bear { bearing += 2 * sank[at] }
  }

  for wall, limit in @limits {
    if next.gap(wall) > limit {
      next.noises.add("CRACK! Wall {@wall_name(wall)} {damage[@cracks[wall]]}\n")
      next.cracks[wall] += 1
    } else if next.gap(wall) > limit * 2 / 3 {
      next.noises.add("Wall {@wall_name(wall)} creaks.\n")
    }
  }

  next.limits = @limits.map(limit => max(limit - @loss(), 0))
  next
}

fn Referee.loss(self) -> Int {
  if @weather == "gale" { 2 } else if @weather == "storm" { 1 } else { 0 }
}

fn Referee.stock(self) -> Text {
  left = @names.size - @propped.size
  if left == 1 { "1 prop" } else { "{left} props" }
}

// How a player would type that wall.
pub fn Referee.wall_word(self, wall: Int) -> Text { @wall_name(wall).cut(' ').0 }

// Returns what each seat hears when a player asks for a prop.
pub fn Referee.prop(edit self, seat: Int, wall: Int, has_signaled: Bool) -> List<Text> {
  refusal = if @weather == "" {
    "there are props only in a storm or a gale"
  } else if has_signaled {
    "props go in before your signal"
  } else if not @corner(seat).contains("wall {@wall_name(wall)}") {
    "that isn't one of your walls"
  } else if @propped.has(wall) {
    "that wall is propped already"
  } else if @propped.size == @names.size {
    "the crew has no props left"
  } else {
    @propped.add(wall)
    @limits[wall] += 4
    return @names.map(
      _ => "{@names[seat]} props wall {@wall_name(wall)}. The crew has {@stock()} left.\n"
    )
  }

  List.filled_by(@names.size, at => if at == seat { "Sorry, {refusal}.\n" } else { "" })
}

fn Referee.wall_name(self, wall: Int) -> Text {
  far_end = (wall + 1) % @jacks.size
  (near, far) = (@names[wall / 2], @names[far_end / 2])
  "{wall + 1}-{far_end + 1} ({if near == far { near } else { "{near} to {far}" }})"
}

const damage: List<Text> = [
  "splits, and plaster patters down.",
  "splits again. One more and it goes.",
  "gives way!",
]

// All that a player is sent when a round ends.
fn Referee.round_screen(self, seat: Int) -> Text {
  if not @is_over() {
    return @report() + @corner(seat) + @cut_off_line() + signal_prompt
  }

  leavers = @cut_off_names().map(name => "{name} leaves the crew.\n")
  @report() + leavers.join("") + @roster()
}

// What everybody heard of the latest round, if one has ended.
pub fn Referee.report(self) -> Text {
  if @round == 1 { return "" }
  heard = "\nHeave!\n{if @noises == "" { "The walls are quiet.\n" } else { @noises }}"
  if not @is_over() {
    return heard + @in_weather("The {@weather} weakens the walls.\n")
  }

  rounds = (@round - 1).with_noun("round", "rounds")
  ending = if @is_lost() {
    "THE HOTEL IS LOST, after {rounds}. You scramble out, just ahead of the piano."
  } else {
    cracks = @cracks.sum().with_noun("crack", "cracks")
    "THE FLOOR IS LEVEL! Upstairs, the piano rolls to a stop.\nYou did it in {rounds}, with {cracks}."
      + @in_weather("\nYou beat the {@weather}, with {@stock()} to spare.")
  }

  "{heard}{ending}\n\n"
}

fn Referee.in_weather(self, words: Str) -> Text {
  if @weather == "" { "" } else { words }
}

pub const signal_prompt = "Type signal and one of: low, high, even, lift, easy, sinking, quiet.\n"

// `returned` has those who left as the job ended, in the order that they came back.
pub fn Referee.roster(self, returned: List<Text> = []) -> Text {
  names = @names_where(cut_off: false) + returned
  advice = if names.size < 3 {
    "You need {3 - names.size} more."
  } else {
    "Type start when all are here."
  }

  "Crew: {names.join(", ")}. {advice}\n"
}

pub fn Referee.set_cut_off(edit self, seat: Int, is_cut_off: Bool) {
  if is_cut_off { @cut_off.add(seat) } else { @cut_off.swap_remove(seat) }
}

pub fn Referee.is_cut_off(self, seat: Int) -> Bool { @cut_off.has(seat) }

pub fn Referee.cut_off_names(self) -> List<Text> { @names_where(cut_off: true) }

fn Referee.names_where(self, cut_off: Bool) -> List<Text> {
  seats = List.filled_by(@names.size, seat => seat)
  seats.filter(seat => @is_cut_off(seat) == cut_off).map(seat => @names[seat])
}

pub fn Referee.cut_off_line(self) -> Text {
  if @cut_off.is_empty() { "" } else { "Cut off: {@cut_off_names().join(", ")}.\n" }
}

// All that a player is sent when the job starts.
pub fn Referee.first_screen(self, seat: Int) -> Text {
  "\nYou crawl in under the old hotel. Somewhere overhead, a piano rolls across the ballroom.\n"
    + @briefing(seat)
}

// The same for a retry, from a referee who has seen no move yet.
pub fn Referee.retry_screen(self, seat: Int, attempt: Int) -> Text {
  "\nYou crawl back under the same hotel, for try {attempt}.\n{@briefing(seat)}"
}

fn Referee.briefing(self, seat: Int) -> Text {
  ring = List.filled_by(@names.size, at => "{@names[at]} {2 * at + 1}-{2 * at + 2}")
  warning = @in_weather(
    "A {@weather} is blowing. After each round, every wall's limit falls by {@loss()} mm.\n"
  )
  """
    The jacks stand in a ring: {ring.join(", ")}.
    Bring them all within 3 mm of each other before a wall gives way.
    {warning}{@corner(seat)}{signal_prompt}
    """
}

pub fn Referee.corner(self, seat: Int) -> Text {
  left = 2 * seat
  """

    Round {@round}{@in_weather(", in a {@weather}, with {@stock()} left")}. Your corner:
        | {@wall((left - 1).floor_mod(@jacks.size))}
      JACK {left + 1} (left): {@gauge(left)}
        | {@wall(left)}
      JACK {left + 2} (right): {@gauge(left + 1)}
        | {@wall(left + 1)}

    """
}

fn Referee.gauge(self, at: Int) -> Text {
  jack = @jacks[at]
  sank = if jack.sank == 0 { "" } else { ", the ground sank {jack.sank} mm" }
  "height {jack.height} mm, load {@load(at)} t{sank}"
}

fn Referee.wall(self, at: Int) -> Text {
  cracks = ["", ", 1 crack", ", 2 cracks"][@cracks[at]]
  "wall {@wall_name(at)}: limit {@limits[at]} mm{cracks}{if @propped.has(at) { ", propped" } else { "" }}"
}
