// Every number in these cases is different, so that none can stand in for another.
import ./hotel { Corner, Outcome, Sound }

const names: List<Name> = ["ann", "bob", "cy"]

fn view_from(seat: Int, signals: List<Signal?>, has_pumped: List<Bool>) -> View {
  corner = Corner {
    left: Gauge { height: 676, load: 41, settled: 3 },
    right: Gauge { height: 684, load: 112, settled: 0 },
    left_wall: Wall { limit: 10, cracks: 2 },
    middle_wall: Wall { limit: 11 },
    right_wall: Wall { limit: 12, cracks: 1 },
  }

  View { seat, round: 7, corner, signals, has_pumped, latest_report: none }
}

test "a corner is shown in order around the ring, with every reading" {
  expect situation(names, [], view_from(0, [none, none, none], [false, false, false])) == """

    Round 7. Your corner:
        | wall 6-1 (cy to ann): limit 10 mm, 2 cracks
      JACK 1 (left): height 676 mm, load 41 t, the ground sank 3 mm
        | wall 1-2 (ann): limit 11 mm
      JACK 2 (right): height 684 mm, load 112 t
        | wall 2-3 (ann to bob): limit 12 mm, 1 crack
    Type signal and one of: low, high, even, lift, easy, sinking, quiet.
    """
}

test "the last corner closes the ring, and the round's signals follow it" {
  expect situation(names, [], view_from(2, [:high, none, :sinking], [false, false, false])) == """

    Round 7. Your corner:
        | wall 4-5 (bob to cy): limit 10 mm, 2 cracks
      JACK 5 (left): height 676 mm, load 41 t, the ground sank 3 mm
        | wall 5-6 (cy): limit 11 mm
      JACK 6 (right): height 684 mm, load 112 t
        | wall 6-1 (cy to ann): limit 12 mm, 1 crack
    ann signals high: "I think I'm high, so I'm waiting for you."
    cy signals sinking: "My ground is giving way."
    Waiting for bob.
    """
}

test "once the signals are in, a player is asked to pump, or told who hasn't" {
  (seat, last_line) = each(
    (0, "The signals are in. Now type pump LEFT RIGHT, each from 0 to 9 mm."),
    (1, "Waiting for ann, cy."),
  )
  view = view_from(seat, [:low, :low, :low], [false, true, false])
  expect situation(names, [], view).ends_with("so I'm coming up.\"\n{last_line}")
}

test "those who are cut off are named after the signals, just before the last line" {
  view = view_from(1, [none, :quiet, none], [false, false, false])
  expect situation(names, ["ann", "cy"], view)
    .ends_with("nothing to say.\"\nCut off: ann, cy.\nWaiting for ann, cy.")
}

test "in weather a corner gives the stock, and marks a propped wall after its cracks" {
  (props_left, stock) = each((0, "0 props"), (1, "1 prop"), (4, "4 props"))
  var view = view_from(0, [none, none, none], [false, false, false])
  view.weather = :storm
  view.props_left = props_left
  view.corner.middle_wall = Wall { limit: 15, is_propped: true }
  view.corner.right_wall = Wall { limit: 14, cracks: 1, is_propped: true }
  expect situation(names, [], view) == """

    Round 7, in a storm, with {stock} left. Your corner:
        | wall 6-1 (cy to ann): limit 10 mm, 2 cracks
      JACK 1 (left): height 676 mm, load 41 t, the ground sank 3 mm
        | wall 1-2 (ann): limit 15 mm, propped
      JACK 2 (right): height 684 mm, load 112 t
        | wall 2-3 (ann to bob): limit 14 mm, 1 crack, propped
    Type signal and one of: low, high, even, lift, easy, sinking, quiet.
    """
}

test "a single millimeter of settling is shown" {
  expect gauge_line(3, Gauge { height: 200, load: 99, settled: 1 })
    == "  JACK 4 (right): height 200 mm, load 99 t, the ground sank 1 mm"
}

test "a report names each wall that creaked or cracked, and no other" {
  report = Report {
    round: 4,
    sounds: [:silence, :creak, :crack, :silence, :crack, :creak],
    cracks: [1, 0, 1, 2, 2, 1],
    outcome: none,
  }

  expect round_report(names, report) == """

    Heave!
    Wall 2-3 (ann to bob) creaks.
    CRACK! Wall 3-4 (bob) splits, and plaster patters down.
    CRACK! Wall 5-6 (cy) splits again. One more and it goes.
    Wall 6-1 (cy to ann) creaks.
    """
}

test "a report says how the job ended" {
  won = Report {
    round: 9,
    sounds: List.filled(6, Sound.silence),
    cracks: [1, 0, 0, 2, 0, 1],
    outcome: Outcome.level,
  }

  expect round_report(names, won) == """

    Heave!
    The walls are quiet.
    THE FLOOR IS LEVEL! Upstairs, the piano rolls to a stop.
    You did it in 9 rounds, with 4 cracks.

    """

  lost = Report {
    round: 5,
    sounds: [:silence, :silence, :silence, :crack, :silence, :silence],
    cracks: [1, 0, 0, 3, 0, 0],
    outcome: Outcome.collapsed,
  }

  expect round_report(names, lost) == """

    Heave!
    CRACK! Wall 4-5 (bob to cy) gives way!
    THE HOTEL IS LOST, after 5 rounds. You scramble out, just ahead of the piano.

    """
}

test "the opening says whose jacks are whose, and what counts as level" {
  expect opening(names, none) == """

    You crawl in under the old hotel. Somewhere overhead, a piano rolls across the ballroom.
    The jacks stand in a ring: ann 1-2, bob 3-4, cy 5-6.
    Bring them all within 3 mm of each other before a wall gives way.
    """
}

test "in weather, the opening gains a line" {
  expect opening(names, :storm)
    == opening(names, none)
      + "\nA storm is blowing. After each round, every wall's limit falls by 1 mm."
}

test "a report ends with the weakening only if the job goes on" {
  quiet = Report { round: 4, sounds: [:silence], cracks: [0], outcome: none, weather: :gale }
  expect round_report(names, quiet) == "\nHeave!\nThe walls are quiet.\nThe gale weakens the walls."

  last = Report { ..quiet, outcome: each(Outcome.all) }
  expect not round_report(names, last).contains("weakens")
}

test "a win in weather says how many props were to spare, and a loss doesn't" {
  won = Report {
    round: 9,
    sounds: [:silence],
    cracks: [2],
    outcome: :level,
    weather: :gale,
    props_left: 1,
  }

  expect round_report(names, won)
    .ends_with("You did it in 9 rounds, with 2 cracks.\nYou beat the gale, with 1 prop to spare.\n")
  expect round_report(names, Report { ..won, outcome: :collapsed }).ends_with("of the piano.\n")
}

test "help explains weather and props" {
  expect help().contains(
    each(
      "\n  start storm ",
      "\n  start gale ",
      "\n  prop WALL ",
      "1 mm in a storm",
      "2 mm in a gale",
      "adds 4 mm",
    )
  )
}

test "help explains retry" {
  expect help().contains(
    each(
      "\n  retry ",
      "just as it was dealt",
      "the same players",
      "back in their seat",
      "rejoin with your key",
    )
  )
}

test "help gives the game's real numbers" {
  expect help().contains(each("within 3 mm", "takes 4 t", "at 3 cracks", "by 0 to 9 mm"))
}

test "help gives the commands for a player who is cut off, and for their crew" {
  expect help().contains(each("\n  rejoin CREW KEY ", "\n  stop "))
}

expect roster(names[..1]) == "Crew: ann. You need 2 more."
expect roster(names[..2]) == "Crew: ann, bob. You need 1 more."
expect roster(names) == "Crew: ann, bob, cy. Type start when all are here."

expect typo(:bad_join) == "Sorry, type join CREW NAME. Each is 1 to 16 letters, digits, - or _."
expect typo(:bad_pump) == "Sorry, type pump LEFT RIGHT, each from 0 to 9 mm."
expect typo(:bad_signal) == "Sorry, the signals are: low, high, even, lift, easy, sinking, quiet."
