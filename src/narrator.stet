// All the words that players read. Each text here is whole lines, without the last line ending.
import ./command { Typo }
import ./crew { Name, Refusal }
import ./game { View }
import ./hotel { Gauge, Wall }

pub const welcome = """
  LEVEL THE OLD HOTEL
  The hotel is sinking, and it takes three to six people to jack it level.
  Type join CREW NAME to meet your friends, as in: join ritz ann. Or type help.
  """

pub const help = """
  Commands:
    join CREW NAME    join a crew, or found it
    start             start the job, once your crew has three to six
    look              see where things stand
    leave             leave your crew, which calls off its job
    help              show this page
    quit              hang up
  """

pub const goodbye = "Goodbye."
pub const fell_behind = "You fell too far behind in reading. Goodbye."

pub fn typo(mistake: Typo) -> Text {
  reason = match mistake {
    :unknown_command => "that isn't a command. Type help for the list."
    :too_long => "that line is too long."
    :bad_join => "type join CREW NAME. Each is 1 to 16 letters, digits, - or _."
  }

  "Sorry, {reason}"
}

pub fn refusal(why: Refusal) -> Text {
  reason = match why {
    :no_crew => "you aren't in a crew. Type join CREW NAME."
    :has_crew => "you're in a crew already. Type leave first."
    :crew_is_full => "that crew is full."
    :name_is_taken => "somebody in that crew has that name."
    :too_few => "it takes at least {crew.min_size} to work the jacks."
    :job_under_way => "that crew is in the middle of a job."
  }

  "Sorry, {reason}"
}

pub const you_left = "You left the crew."
pub const called_off = "The job is called off."

pub fn joined(name: Name) -> Text { "{name} joins the crew." }

pub fn left(name: Name) -> Text { "{name} leaves the crew." }

pub fn roster(names: [Name]) -> Text {
  missing = crew.min_size - names.size
  advice = if missing > 0 { "You need {missing} more." } else { "Type start when all are here." }
  "Crew: {names.join(", ")}. {advice}"
}

pub fn opening(names: [Name]) -> Text {
  places = List.filled_by(names.size, seat => "{names[seat]} {2 * seat + 1}-{2 * seat + 2}")
  """

    You crawl in under the old hotel. Somewhere overhead, a piano rolls across the ballroom.
    The jacks stand in a ring: {places.join(", ")}.
    Bring them all within {hotel.level_tolerance} mm of each other before a wall gives way.
    """
}

// Shows a player their own corner, in order around the ring.
pub fn situation(names: [Name], view: View) -> Text {
  corner = view.corner
  left = 2 * view.seat
  lines = [
    "",
    "Round {view.round}. Your corner:",
    wall_line(names, (left - 1).floor_mod(2 * names.size), corner.left_wall),
    gauge_line(left, corner.left),
    wall_line(names, left, corner.middle_wall),
    gauge_line(left + 1, corner.right),
    wall_line(names, left + 1, corner.right_wall),
  ]

  lines.join("\n")
}

fn gauge_line(at: Int, gauge: Gauge) -> Text {
  sinking = if gauge.settled > 0 { ", the ground sank {gauge.settled} mm" } else { "" }
  "  JACK {at + 1}: height {gauge.height} mm, load {gauge.load} t{sinking}"
}

fn wall_line(names: [Name], at: Int, wall: Wall) -> Text {
  damage = if wall.cracks > 0 { ", {wall.cracks.with_noun("crack", "cracks")}" } else { "" }
  "    | wall {wall_name(names, at)}: limit {wall.limit} mm{damage}"
}

// Players count the jacks from 1.
fn wall_name(names: [Name], at: Int) -> Text {
  far_end = (at + 1) % (2 * names.size)
  owners = if at % 2 == 0 { names[at / 2] } else { "{names[at / 2]} to {names[far_end / 2]}" }
  "{at + 1}-{far_end + 1} ({owners})"
}
