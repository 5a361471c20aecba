// These tests run the real main on a simulated network and clock.
import tasks
import server/scenarios { checkpoint, close, send_sigterm, start, wait, write_bytes }
import ./referee { readings }
import ./scenes/players {
  all_type, gather, jacks_in, key_in, level_up, play, race, receive, send, start_trio, trio,
}
import ./scenes/replies {
  already_pumped, already_signaled, crew_is_full, has_crew, key_line, mid_job, name_is_taken,
  no_crew, no_job, pump_prompt, signals_come_first, stopped_by, too_few, too_long, unknown_command,
  you_left,
}

pub fn with_server(scenario: fn()) {
  scenarios.run(main, settings: ["--listen", "127.0.0.1:8090"], scenario)
}

test "a player is greeted, gets help and quits" with scenarios {
  with_server(() => {
    expect receive("ann").starts_with("LEVEL THE OLD HOTEL\n")
    help = send("ann", "Help\r\n")
    expect help.contains("Commands:\n") and help.contains("  sinking           My ground is")

    reply = write_bytes("ann", "quit\nhelp\n", 1s)
    expect reply.bytes() == "Goodbye.\n"
    expect reply.is_closed()
  })
}

test "a typo doesn't cost a player the connection" with scenarios {
  with_server(() => {
    _ = receive("ann")
    expect send("ann", "\n \n") == ""
    expect send("ann", "hlep\n") == unknown_command
    expect send("ann", "{"x".repeat(5000)}\nquit\n") == "{too_long}Goodbye.\n"
  })
}

test "a line may have 256 bytes, and no more" with scenarios {
  with_server(() => {
    _ = receive("ann")
    expect send("ann", "{"help".pad_end(256)}\n").contains("Commands:\n")
    expect send("ann", "{"help".pad_end(257)}\n") == too_long
  })
}

test "a web page's request is hung up on" with scenarios {
  with_server(() => {
    reply = write_bytes("browser", "POST / HTTP/1.1\r\nHost: x\r\n\r\nhelp\n", 1s)
    expect not reply.bytes().contains("Commands:")
    expect reply.is_closed()
  })
}

test "a shutdown tells idle players, and doesn't wait for them" with scenarios {
  with_server(() => {
    _ = receive("ann")
    since = checkpoint()
    send_sigterm()
    expect since.exit_codes() == [0]
    expect receive("ann") == "The server is shutting down. Goodbye.\n"
  })
}

test "a crew hears who comes and goes, and another crew doesn't" with scenarios {
  with_server(() => {
    _ = gather(["ann", "bob"])
    _ = gather(["zed"], crew_name: "savoy")
    expect send("cy", "join ritz cy\n").contains("cy joins the crew.\nCrew: ann, bob, cy.")
    expect receive("ann").starts_with("cy joins the crew.\n")

    expect send("bob", "leave\n").ends_with(you_left)
    expect receive("ann").starts_with("bob leaves the crew.\nCrew: ann, cy.")
    close("cy")
    expect receive("ann").starts_with("cy leaves the crew.\nCrew: ann.")
    expect send("ann", "look\n").starts_with("Crew: ann.")
    expect receive("bob") == ""
    expect receive("zed") == ""
  })
}

test "a player has one crew, and a name of their own in it" with scenarios {
  with_server(() => {
    _ = gather(["ann"])
    expect send("ann", "join savoy ann\n") == has_crew
    expect send("bob", "join ritz ANN\n").ends_with(name_is_taken)
    expect send("bob", each("leave\n", "look\n")) == no_crew
    expect receive("ann") == ""

    close("ann")
    wait(1s)
    reply = send("bob", "join ritz ann\n")
    expect reply == key_line(key_in(reply)) + "ann joins the crew.\nCrew: ann. You need 2 more.\n"
  })
}

test "of three who want the last place at once, one gets it" with scenarios {
  with_server(() => {
    _ = gather(["a", "b", "c", "d", "e"])
    replies = simulate(only: [], () => tasks.map_index(3, i => send("p{i}", "join ritz p{i}\n")))
    expect replies.count(reply => reply.contains("joins the crew")) == 1
    expect replies.count(reply => reply.contains(crew_is_full)) == 2
  })
}

test "a job starts with three to six, and each sees only their own jacks" with scenarios {
  names = List.filled_by(each(3..=6), i => "p{i}")
  with_server(() => {
    _ = gather(names)
    expect jacks_in(send("p0", "start\n")) == [1, 2]
    for seat in 1..names.size {
      expect jacks_in(receive(names[seat])) == [2 * seat + 1, 2 * seat + 2]
      expect jacks_in(send(names[seat], "look\n")) == [2 * seat + 1, 2 * seat + 2]
    }

    expect receive("p0") == ""
  })
}

test "two can't start, and a job under way can't be joined or restarted" with scenarios {
  with_server(() => {
    _ = gather(["ann", "bob"])
    expect send("ann", "start\n") == too_few
    _ = gather(["cy"])
    expect send("cy", "pump 1 1\n") == no_job
    _ = send("ann", "start\n")
    expect send("ann", "start\n") == mid_job
    expect send("di", "join ritz di\n").ends_with(mid_job)
  })
}

test "a round is a signal each, and then strokes that nobody else hears" with scenarios {
  with_server(() => {
    _ = start_trio()
    expect send("ann", "pump 1 1\n") == signals_come_first
    expect send("ann", "signal 412\n").starts_with("Sorry, the signals are: low, high,")
    expect send("ann", "signal easy\n") == "ann signals easy: \"Go easy, everybody.\"\n"
    expect send("ann", "signal low\n") == already_signaled
    expect send("ann", "look\n").ends_with("Waiting for bob, cy.\n")
    expect receive("bob") == "ann signals easy: \"Go easy, everybody.\"\n"
    for heard in play(["", "signal quiet", "signal low"]) { expect heard.ends_with(pump_prompt) }

    before = send("bob", "look\n")
    expect play(["pump 2 1", "", ""]) == List.filled(3, Text("ann is ready.\n"))
    expect send("ann", "pump 0 0\n") == already_pumped
    expect send("bob", "look\n") == before
    for seat, heard in play(["", "pump 0 0", "pump 0 0"]) {
      expect heard.contains("Heave!") and heard.contains("Round 2.")
      expect jacks_in(heard) == [2 * seat + 1, 2 * seat + 2]
    }
  })
}

test "news reaches a player who is halfway through a line, and the line still counts"
    with scenarios {
  with_server(() => {
    _ = start_trio()
    expect send("ann", "signal ea") == ""
    news = send("bob", "signal quiet\n")
    expect receive("ann") == news
    expect send("ann", "sy\n") == "ann signals easy: \"Go easy, everybody.\"\n"
  })
}

test "news reaches a player who is halfway through a line that's too long" with scenarios {
  with_server(() => {
    _ = start_trio()
    expect send("ann", "x".repeat(300)) == ""
    news = send("bob", "signal quiet\n")
    expect receive("ann") == news
    expect send("ann", "quit\n") == too_long
  })
}

type SpaceCount = Int where 0 <= it <= 600
type NearLimit = Int where 255 <= it <= 258
type Typing = spaces(SpaceCount) | pad_to(NearLimit) | look | carriage_return | enter

// The reply to a line of those keys, from a player who is alone in a crew.
fn reply_to(typed: Str) -> Text {
  line = typed.trim_suffix("\r")
  if line.size > 256 { return too_long }
  match line.trim() {
    "" => ""
    "look" => "Crew: ann. You need 2 more.\n"
    else => unknown_command
  }
}

test "whatever a player is typing, news reaches them at once, and a line counts only as a whole" (
  steps: [Typing; 12],
) with scenarios {
  with_server(() => {
    _ = gather(["ann"])
    var line = ""
    for step in steps {
      keys: Text = match step {
        :spaces(count) => " ".repeat(count)
        :pad_to(size) => " ".repeat(max(size - line.size, 0))
        :look => "look"
        :carriage_return => "\r"
        :enter => "\n"
      }

      expect send("ann", keys) == if step is :enter { reply_to(line) } else { "" }
      if step is :enter { line.clear() } else { line.add(keys) }

      _ = send("bob", "join ritz bob\nleave\n")
      expect receive("ann").ends_with("bob leaves the crew.\nCrew: ann. You need 2 more.\n")
    }
  })
}

const called_off = "The job is called off.\nCrew: bob, cy. You need 1 more.\n"

test "a player who goes in mid-round calls the job off, and no stroke is applied" with scenarios {
  with_server(() => {
    _ = start_trio()
    _ = all_type("signal low")
    _ = play(["", "pump 9 0", "pump 9 0"])
    _ = send("ann", each("leave\n", "quit\n"))
    expect receive("bob") == "ann leaves the crew.\n{called_off}"
    expect send("bob", "pump 1 1\n") == no_job
  })
}

test "any member may stop the job, and the crew stays together" with scenarios {
  with_server(() => {
    expect send("di", "stop\n").ends_with(no_crew)
    _ = start_trio()
    _ = all_type("signal low")
    _ = play(["pump 9 0", "", "pump 9 0"])
    roster = "Crew: ann, bob, cy. Type start when all are here.\n"
    for heard in play(["", "stop", ""]) { expect heard == stopped_by("bob") + roster }

    expect play(["", "stop", ""]) == ["", no_job, ""]
    expect send("cy", "start\n").contains("Round 1.")
  })
}

test "if a player leaves as another pumps last, the whole crew hears the same order"
    with scenarios {
  with_server(() => {
    _ = start_trio()
    _ = all_type("signal low")
    _ = play(["pump 0 0", "pump 0 0", ""])
    heard = race(["leave", "", "pump 0 0"])
    was_played = heard[0].contains("Heave!")
    for seat, text in heard {
      expect text.count("Heave!") == Int(was_played)
      expect jacks_in(text) == if was_played { [2 * seat + 1, 2 * seat + 2] } else { List<Int>() }
    }

    expect heard[1].ends_with(called_off)
    expect heard[2].ends_with(if was_played { called_off } else { no_job })
  })
}

test "players who all move at once play exactly one round" with scenarios {
  with_server(() => {
    _ = start_trio()
    heard = simulate(only: [], () => {
      _ = tasks.map(trio, name => send(name, "signal quiet\n"))
      tasks.map(trio, name => send(name, "pump 1 1\n") + receive(name))
    })

    for seat, text in heard {
      expect text.count("is ready.") == 3 and text.count("Heave!") == 1
      expect jacks_in(text) == [2 * seat + 1, 2 * seat + 2]
    }
  })
}

test "a reckless crew brings a wall down, and can start again" with scenarios {
  with_server(() => {
    _ = start_trio()
    var story = ""
    for _ in 0..6 {
      _ = play(["signal lift", "signal easy", "signal easy"])
      story.add(play(["pump 9 0", "pump 0 0", "pump 0 0"])[2])
      if story.contains("THE HOTEL IS LOST") { break }
    }

    expect story.contains("CRACK! Wall 1-2 (ann) splits, and")
    expect story.contains("gives way!\n")
    expect jacks_in(story.cut_text("THE HOTEL IS LOST").1 else panic("it stands")).is_empty()
    expect send("cy", "signal low\n") == no_job
    expect send("cy", "start\n").contains("Round 1.")
  })
}

test "start never deals a crew the same hotel again, even after a restart" with scenarios {
  with_server(() => {
    var deals = Set<List<Int>>()
    for _ in 0..2 {
      _ = gather(trio)
      for _ in 0..10 {
        expect deals.add(readings(play(["start", "", ""]), "height"))
        _ = play(["", "", "leave\njoin ritz cy"])
      }

      for name in trio { close(name) }
      send_sigterm()
      start(["--listen", "127.0.0.1:8090"])
    }
  })
}

test "a crew that compares gauges levels the floor, and its loads always add up" with scenarios {
  with_server(() => {
    _ = start_trio()
    var screens = all_type("look")
    weight = readings(screens, "load").sum()
    for _ in 0..20 {
      expect readings(screens, "load").sum() == weight
      screens = level_up(screens)
      if screens[0].contains("THE FLOOR IS LEVEL!") { break }
    }

    for screen in screens {
      expect screen.contains("THE FLOOR IS LEVEL!") and jacks_in(screen).is_empty()
    }
  })
}

test "stop, leave, look and quit do nothing with a word after them" with scenarios {
  with_server(() => {
    _ = start_trio()
    before = send("ann", "look\n")
    for line in ["stop now", "leave ritz", "look around", "quit now"] {
      expect play([line, "", ""]) == [unknown_command, "", ""]
      expect send("ann", "look\n") == before
    }
  })
}

test "a stroke may have leading zeros and any spacing, but no sign" with scenarios {
  with_server(() => {
    _ = start_trio()
    _ = all_type("signal low")
    expect send("ann", "pump +5 0\n") == "Sorry, type pump LEFT RIGHT, each from 0 to 9 mm.\n"
    expect send("ann", "pump\t05   00\n") == "ann is ready.\n"
    heard = play(["", "pump 0 0", "pump 0 0"])
    expect heard.all(text => text.contains("Heave!") and text.contains("Round 2."))

    _ = play(["stop", "retry", ""])
    _ = all_type("signal low")
    expect send("ann", "pump 5 0\n") == "ann is ready.\n"
    expect play(["", "pump 0 0", "pump 0 0"]) == heard
  })
}
