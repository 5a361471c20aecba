// Storms, gales and props.
import server/scenarios { close }
import ../main { with_server }
import ../referee { Referee, readings, signal_prompt }
import ./players { all_type, call_in, gather, level_up, play, race, send, start_trio, to_all, trio }
import ./replies { already_propped, mid_job, no_crew, no_job }

const bad_start = "Sorry, type start, start storm or start gale.\n"

// The limits of the three walls on a screen.
fn limits_in(screen: Str) -> List<Int> {
  screen.lines().filter_map(line => (try line.cut_text(": limit ").1).cut(' ').0.to_int())
}

// Starts jobs by that line until one has a silent first round. Returns the first screens, and what
// that round set off.
fn start_quietly(line: Str) -> (List<Text>, List<Text>) {
  for _ in 0..100 {
    screens = play([line, "", ""])
    heard = level_up(screens)
    if heard[0].contains("The walls are quiet.") { return (screens, heard) }
    _ = play(["stop", "", ""])
  }

  panic("every hotel creaked")
}

test "start takes a storm or a gale, and is refused first for anything else" with scenarios {
  with_server(() => {
    expect call_in("di", "start calm") == bad_start
    expect send("di", "start storm\n") == no_crew
    _ = gather(trio)
    for line in ["start calm", "start storm now"] {
      expect play([line, "", ""]) == [bad_start, "", ""]
    }

    _ = play(["start storm", "", ""])
    expect play(["start calm", "", ""]) == [bad_start, "", ""]
    expect play(["start gale", "", ""]) == [mid_job, "", ""]
  })
}

test "a gale is announced, and takes 2 mm from every limit after a round" with scenarios {
  with_server(() => {
    _ = gather(trio)
    (screens, reports) = start_quietly("START Gale")
    for seat, heard in reports {
      expect screens[seat].contains(
        "gives way.\nA gale is blowing. After each round, every wall's limit falls by 2 mm.\n\nRound 1"
      )
      expect screens[seat].contains("\nRound 1, in a gale, with 3 props left. Your corner:\n")
      limits = limits_in(screens[seat])
      expect limits.size == 3 and limits.all(limit => 10 <= limit <= 12)
      expect heard.starts_with(
        "\nHeave!\nThe walls are quiet.\nThe gale weakens the walls.\n\nRound 2"
      )
      expect limits_in(heard) == limits.map(limit => limit - 2)
    }
  })
}

test "a refused prop is told to that player alone, and changes nothing" with scenarios {
  with_server(() => {
    usage = "Sorry, type prop WALL, as in: prop 1-2.\n"
    expect call_in("di", "prop") == usage
    expect send("di", "prop left\n") == no_crew
    _ = gather(trio)
    expect play(["prop 1-2", "", ""]) == [no_job, "", ""]

    _ = play(["start storm", "", ""])
    before = all_type("look")
    for line in ["prop", "prop 1 2"] { expect play([line, "", ""]) == [usage, "", ""] }
    for word in ["3-4", "2-1", "01-2", "left"] {
      expect play(["prop {word}", "", ""]) == ["Sorry, that isn't one of your walls.\n", "", ""]
    }

    expect all_type("look") == before
    _ = play(["signal low", "", ""])
    for line in ["prop 1-2", "prop 3-4"] {
      expect play([line, "", ""]) == ["Sorry, props go in before your signal.\n", "", ""]
    }
  })
}

test "of two who want the last prop at once, one gets it" with scenarios {
  with_server(() => {
    _ = start_trio("start storm")
    expect play(["prop 6-1", "", ""])
      == to_all("ann props wall 6-1 (cy to ann). The crew has 2 props left.")
    expect play(["prop 1-2", "", ""])
      == to_all("ann props wall 1-2 (ann). The crew has 1 prop left.")

    heard = race(["", "prop 3-4", "prop 5-6"])
    (loser, wall) = if heard[0].starts_with("bob") { (2, "3-4 (bob)") } else { (1, "5-6 (cy)") }
    news = "{trio[3 - loser]} props wall {wall}. The crew has 0 props left.\n"
    for seat, text in heard {
      expect text == news + if seat == loser { "Sorry, the crew has no props left.\n" } else { "" }
    }

    expect send("cy", "prop 6-1\n") == already_propped
  })
}

test "a prop after another's signal shows on both sides of the wall, and moves nothing"
    with scenarios {
  with_server(() => {
    _ = gather(trio)
    (_, before) = start_quietly("start storm")
    _ = play(["signal low", "", ""])
    expect play(["", "prop 2-3", ""])
      == to_all("bob props wall 2-3 (ann to bob). The crew has 2 props left.")

    after = all_type("look")
    wall = "    | wall 2-3 (ann to bob): limit {limits_in(before[0])[2] + 4} mm, propped\n"
    expect after.map(screen => screen.contains(wall)) == [true, true, false]
    expect after[0].starts_with("\nRound 2, in a storm, with 2 props left. Your corner:\n")
    expect after[0].ends_with("Waiting for bob, cy.\n") and after[1].ends_with(signal_prompt)
    for label in ["height", "load"] { expect readings(after, label) == readings(before, label) }
  })
}

test "a crew that has used every prop beats the storm with none to spare" with scenarios {
  with_server(() => {
    var screens = start_trio("start storm").1
    _ = play(["prop 6-1\nprop 1-2", "prop 3-4", ""])
    while not readings(screens, "height").is_empty() { screens = level_up(screens) }

    for screen in screens {
      ending = screen.cut_text("You did it").1 else panic("they lost")
      expect ending.lines()[1..] == [
        "You beat the storm, with 0 props to spare.",
        "",
        "Crew: ann, bob, cy. Type start when all are here.",
      ]
      expect not screen.contains("weakens")
    }
  })
}

test "a player who comes back finds the props as they stand, and the report as it was told"
    with scenarios {
  with_server(() => {
    keys = gather(trio)
    (_, heard) = start_quietly("start storm")
    report = heard[1].cut_text("\nRound 2").0
    expect report.ends_with("The storm weakens the walls.\n")
    _ = send("ann", "prop 1-2\n")
    close("ann")

    reply = call_in("ann 2", "rejoin ritz {keys[0]}")
    expect reply.starts_with("ann is back.\n{report}\nRound 2, in a storm, with 2 props left.")
    expect reply.contains("wall 1-2 (ann): limit {limits_in(heard[0])[1] + 4} mm, propped\n")
  })
}

test "neither weather nor props carry over to the next job" with scenarios {
  with_server(() => {
    _ = start_trio("start storm")
    _ = play(["prop 1-2", "stop", ""])
    (screens, heard) = start_quietly("start")
    for seat, screen in screens {
      expect screen == Referee(trio, screens).first_screen(seat)
      expect heard[seat].starts_with("\nHeave!\nThe walls are quiet.\n\nRound 2. Your corner:\n")
      expect limits_in(heard[seat]) == limits_in(screen)
    }

    expect play(["prop 1-2", "", ""])
      == ["Sorry, there are props only in a storm or a gale.\n", "", ""]
    expect send("bob", "stop\nstart storm\n").contains("with 3 props left")
    _ = send("bob", "stop\n")
    _ = gather(["di"])
    expect send("di", "start storm\n").contains("with 4 props left")
  })
}
