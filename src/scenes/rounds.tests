// The rounds of a plain job, and the ways that it ends.
import tasks
import server/scenarios
import ../main { with_server }
import ../referee { readings }
import ./players { all_type, jacks_in, level_up, play, race, receive, send, start_trio, trio }
import ./replies {
  already_pumped, already_signaled, no_crew, no_job, pump_prompt, signals_come_first, stopped_by,
}

const called_off = "The job is called off.\nCrew: bob, cy. You need 1 more.\n"

test "a round is a signal each, and then strokes that nobody else hears" with scenarios {
  with_server(() => {
    _ = start_trio()
    expect send("ann", "pump 1 1\n") == signals_come_first
    expect send("ann", "signal 412\n").starts_with("Sorry, the signals are: low, high,")
    expect send("ann", "signal easy\n") == "ann signals easy: \"Go easy, everybody.\"\n"
    expect send("ann", "signal low\n") == already_signaled
    expect send("ann", "look\n").ends_with("Waiting for bob, cy.\n")
    expect receive("bob") == "ann signals easy: \"Go easy, everybody.\"\n"
    for heard in play(["", "signal quiet", "signal low"]) { expect heard.ends_with(pump_prompt) }

    before = send("bob", "look\n")
    expect play(["pump 2 1", "", ""]) == List.filled(3, Text("ann is ready.\n"))
    expect send("ann", "pump 0 0\n") == already_pumped
    expect send("bob", "look\n") == before
    for seat, heard in play(["", "pump 0 0", "pump 0 0"]) {
      expect heard.contains("Heave!") and heard.contains("Round 2.")
      expect jacks_in(heard) == [2 * seat + 1, 2 * seat + 2]
    }
  })
}

test "a stroke may have leading zeros and any spacing, but no sign" with scenarios {
  with_server(() => {
    _ = start_trio()
    _ = all_type("signal low")
    expect send("ann", "pump +5 0\n") == "Sorry, type pump LEFT RIGHT, each from 0 to 9 mm.\n"
    expect send("ann", "pump\t05   00\n") == "ann is ready.\n"
    heard = play(["", "pump 0 0", "pump 0 0"])
    expect heard.all(text => text.contains("Heave!") and text.contains("Round 2."))

    _ = play(["stop", "retry", ""])
    _ = all_type("signal low")
    expect send("ann", "pump 5 0\n") == "ann is ready.\n"
    expect play(["", "pump 0 0", "pump 0 0"]) == heard
  })
}

test "players who all move at once play exactly one round" with scenarios {
  with_server(() => {
    _ = start_trio()
    heard = simulate(only: [], () => {
      _ = tasks.map(trio, name => send(name, "signal quiet\n"))
      tasks.map(trio, name => send(name, "pump 1 1\n") + receive(name))
    })

    for seat, text in heard {
      expect text.count("is ready.") == 3 and text.count("Heave!") == 1
      expect jacks_in(text) == [2 * seat + 1, 2 * seat + 2]
    }
  })
}

test "a player who goes in mid-round calls the job off, and no stroke is applied" with scenarios {
  with_server(() => {
    _ = start_trio()
    _ = all_type("signal low")
    _ = play(["", "pump 9 0", "pump 9 0"])
    _ = send("ann", each("leave\n", "quit\n"))
    expect receive("bob") == "ann leaves the crew.\n{called_off}"
    expect send("bob", "pump 1 1\n") == no_job
  })
}

test "any member may stop the job, and the crew stays together" with scenarios {
  with_server(() => {
    expect send("di", "stop\n").ends_with(no_crew)
    _ = start_trio()
    _ = all_type("signal low")
    _ = play(["pump 9 0", "", "pump 9 0"])
    roster = "Crew: ann, bob, cy. Type start when all are here.\n"
    for heard in play(["", "stop", ""]) { expect heard == stopped_by("bob") + roster }

    expect play(["", "stop", ""]) == ["", no_job, ""]
    expect send("cy", "start\n").contains("Round 1.")
  })
}

test "if a player leaves as another pumps last, the whole crew hears the same order"
    with scenarios {
  with_server(() => {
    _ = start_trio()
    _ = all_type("signal low")
    _ = play(["pump 0 0", "pump 0 0", ""])
    heard = race(["leave", "", "pump 0 0"])
    was_played = heard[0].contains("Heave!")
    for seat, text in heard {
      expect text.count("Heave!") == Int(was_played)
      expect jacks_in(text) == if was_played { [2 * seat + 1, 2 * seat + 2] } else { List<Int>() }
    }

    expect heard[1].ends_with(called_off)
    expect heard[2].ends_with(if was_played { called_off } else { no_job })
  })
}

test "a reckless crew brings a wall down, and can start again" with scenarios {
  with_server(() => {
    _ = start_trio()
    var story = ""
    for _ in 0..6 {
      _ = play(["signal lift", "signal easy", "signal easy"])
      story.add(play(["pump 9 0", "pump 0 0", "pump 0 0"])[2])
      if story.contains("THE HOTEL IS LOST") { break }
    }

    expect story.contains("CRACK! Wall 1-2 (ann) splits, and")
    expect story.contains("gives way!\n")
    expect jacks_in(story.cut_text("THE HOTEL IS LOST").1 else panic("it stands")).is_empty()
    expect send("cy", "signal low\n") == no_job
    expect send("cy", "start\n").contains("Round 1.")
  })
}

test "a crew that compares gauges levels the floor, and its loads always add up" with scenarios {
  with_server(() => {
    _ = start_trio()
    var screens = all_type("look")
    weight = readings(screens, "load").sum()
    for _ in 0..20 {
      expect readings(screens, "load").sum() == weight
      screens = level_up(screens)
      if screens[0].contains("THE FLOOR IS LEVEL!") { break }
    }

    for screen in screens {
      expect screen.contains("THE FLOOR IS LEVEL!") and jacks_in(screen).is_empty()
    }
  })
}
