// Keys, being cut off in a job, and coming back to a seat that's still in the crew.
import tasks
import server/scenarios { close, wait, write_bytes }
import ../main { with_server }
import ../referee { Referee, signal_prompt }
import ./players {
  all_type, call_in, discard_news, gather, jacks_in, key_in, play, receive, send, start_trio, trio,
}
import ./replies {
  already_pumped, already_signaled, cut_off, has_crew, key_line, mid_job, name_is_taken, no_hotel,
  no_job, no_such_key, pump_prompt, replaced, signals_come_first, stopped_by,
}

test "each join gives a new key, to that player alone" with scenarios {
  with_server(() => {
    _ = gather(["ann"])
    _ = receive("bob")
    news = "bob joins the crew.\nCrew: ann, bob. You need 1 more.\n"
    var keys = Set<Text>()
    for _ in 0..5 {
      reply = send("bob", "join Ritz bob\n")
      expect reply == key_line(key_in(reply)) + news
      expect keys.add(key_in(reply))
      expect receive("ann") == news
      expect send("bob", "join ritz bob\n") == has_crew
      _ = send("bob", "leave\n") + receive("ann")
    }
  })
}

test "a key is no good once its player has left a crew that has had no job" with scenarios {
  how = each("leave", "quit", "hang up")
  with_server(() => {
    keys = gather(trio)
    if how == "hang up" { close("ann") } else { _ = send("ann", "{how}\n") }
    expect receive("bob") == "ann leaves the crew.\nCrew: bob, cy. You need 1 more.\n"
    expect receive("cy") == "ann leaves the crew.\nCrew: bob, cy. You need 1 more.\n"
    expect call_in("ann 2", "rejoin ritz {keys[0]}") == no_such_key
    expect send("bob", "retry\n") == no_hotel
  })
}

test "a key takes the seat from a connection that's still open, with no second move"
    with scenarios {
  with_server(() => {
    (keys, screens) = start_trio()
    signal = play(["signal low", "", ""])[0]
    expect call_in("ann 2", "REJOIN Ritz {keys[0].upper_ascii()}")
      == "ann is back.\n{Referee(trio, screens).corner(0)}{signal}Waiting for bob, cy.\n"

    farewell = write_bytes("ann", "", 1s)
    expect farewell.bytes() == replaced and farewell.is_closed()
    wait(10s)
    expect receive("bob") == "ann is back.\n"
    expect send("ann 2", "signal high\n") == already_signaled

    _ = send("bob", "signal low\n") + send("cy", "signal low\n") + send("ann 2", "pump 1 1\n")
    expect call_in("ann 3", "rejoin ritz {keys[0]}").ends_with("Waiting for bob, cy.\n")
    expect send("ann 3", "pump 9 9\n") == already_pumped
  })
}

test "a player who comes back gets the latest report of this job, and of no other" with scenarios {
  with_server(() => {
    (keys, _) = start_trio()
    var heard = ""
    for _ in 0..2 {
      _ = all_type("signal low")
      heard = play(["pump 9 0", "pump 0 0", "pump 0 0"])[1]
    }

    expect call_in("bob 2", "rejoin ritz {keys[1]}")
      == "bob is back.\n{heard.cut_text("cy is ready.\n").1 else panic("cy didn't pump")}"

    _ = send("ann", "stop\n")
    expect call_in("bob 3", "rejoin ritz {keys[1]}")
      == "bob is back.\nCrew: ann, bob, cy. Type start when all are here.\n"
    expect receive("bob 2").ends_with(replaced)

    _ = send("ann", "start\n")
    expect call_in("bob 4", "rejoin ritz {keys[1]}").starts_with("bob is back.\n\nRound 1.")
  })
}

test "of three who use one key at once, just one is left in the seat" with scenarios {
  with_server(() => {
    (keys, _) = start_trio()
    line = "rejoin ritz {keys[0]}\nsignal low\n"
    heard = simulate(only: [], () => tasks.map_index(3, i => send("p{i}", line)))
    stories = List.filled_by(3, i => if heard[i].ends_with(replaced) {
      heard[i]
    } else {
      heard[i] + receive("p{i}")
    })

    expect stories.count(story => story.ends_with(replaced)) == 2
    expect receive("ann").ends_with(replaced)
    wait(10s)
    news = receive("bob")
    expect news.count("ann is back.\n") == 3 and news.count("ann signals low") == 1
    expect news.lines().size == 4
  })
}

test "nobody inherits the gauges of a dropped connection" with scenarios {
  with_server(() => {
    _ = gather(["ann", "bob", "cy", "di"])
    _ = send("bob", "start\n")
    close("ann")
    roster = "Crew: bob, cy, di. Type start when all are here.\n"
    expect receive("bob") == cut_off("ann")
    expect jacks_in(send("bob", "look\n")) == [3, 4]
    expect send("bob", "stop\n") == "{stopped_by("bob")}ann leaves the crew.\n{roster}"
    expect send("bob", "look\n") == roster
    expect jacks_in(send("bob", "start\n")) == [1, 2]
  })
}

test "the game waits for a cut-off player's move" with scenarios {
  with_server(() => {
    (keys, _) = start_trio()
    close("ann")
    _ = send("bob", "signal low\n") + send("cy", "signal low\n")
    expect send("cy", "look\n").ends_with("Cut off: ann.\nWaiting for ann.\n")
    expect send("cy", "pump 1 1\n") == signals_come_first
    expect call_in("ann 2", "rejoin ritz {keys[0]}").ends_with(signal_prompt)
    expect send("ann 2", "signal low\n").ends_with(pump_prompt)
  })
}

test "a cut-off player's strokes stand, and they come back to the round that followed"
    with scenarios {
  with_server(() => {
    (keys, screens) = start_trio()
    var referee = Referee(trio, screens)
    _ = all_type("signal low")
    _ = play(["pump 3 0", "", ""])
    close("ann")
    for name in trio[1..] { expect receive(name) == cut_off("ann") }

    _ = send("bob", "pump 0 0\n") + receive("cy")
    heard = [send("cy", "pump 0 0\n"), receive("bob")]
    for text in heard { expect text.ends_with("Cut off: ann.\n{signal_prompt}") }

    reply = call_in("ann 2", "rejoin ritz {keys[0]}")
    for name in trio[1..] { expect receive(name) == "ann is back.\n" }
    expect reply.starts_with("ann is back.\n")
    others = heard.map(text => text.trim_prefix("cy is ready.\n").replace("Cut off: ann.\n", ""))
    all_three: List<Text> = [reply.trim_prefix("ann is back.\n"), others[1], others[0]]
    referee.judge([3, 0, 0, 0, 0, 0], all_three, all_three)
  })
}

test "a cut-off player's seat is kept from all who come without its key" with scenarios {
  with_server(() => {
    (keys, _) = start_trio()
    _ = gather(["zed"], crew_name: "plaza")
    close("ann")
    discard_news(["bob", "cy"])
    expect call_in("di", "join ritz ann") == mid_job
    key = keys[0]
    for words in [
      "ritz ann",
      "ritz 000000000000",
      "savoy {key}",
      "plaza {key}",
      "ritz {key[..11]}",
      "ritz {key}0",
    ] {
      expect send("di", "rejoin {words}\n") == no_such_key
    }

    for name in ["di", "bob"] {
      expect send(name, "rejoin ritz\n") == "Sorry, type rejoin CREW KEY.\n"
    }

    for words in ["ritz {key}", "savoy x"] { expect send("bob", "rejoin {words}\n") == has_crew }

    for name in ["bob", "cy", "zed"] { expect receive(name) == "" }
  })
}

test "when the job is stopped, a cut-off player leaves and their name is free" with scenarios {
  with_server(() => {
    (keys, _) = start_trio()
    close("ann")
    discard_news(["bob", "cy"])
    news = "{stopped_by("bob")}ann leaves the crew.\nCrew: bob, cy. You need 1 more.\n"
    expect send("bob", "stop\n") == news and receive("cy") == news
    expect send("bob", "stop\n") == no_job
    expect key_in(call_in("ann", "join ritz ann")) != keys[0]
    expect call_in("di", "rejoin ritz {keys[0]}") == name_is_taken
  })
}

test "when a player leaves a job, those who are cut off follow in seat order" with scenarios {
  with_server(() => {
    _ = gather(["ann", "bob", "cy", "di"])
    _ = send("bob", "start\n")
    close("cy")
    expect receive("bob") == cut_off("cy")
    close("ann")
    expect receive("bob") == cut_off("ann")
    expect send("bob", "look\n").ends_with("Cut off: ann, cy.\n{signal_prompt}")
    _ = send("di", each("leave\n", "quit\n"))
    expect receive("bob") == """
      di leaves the crew.
      The job is called off.
      ann leaves the crew.
      cy leaves the crew.
      Crew: bob. You need 2 more.

      """
  })
}

test "when no member is still connected, the crew and its job are gone" with scenarios {
  last_line = each("", "leave\n", "quit\n")
  with_server(() => {
    (keys, _) = start_trio()
    for name in trio[..2] { close(name) }
    _ = receive("cy") + send("cy", last_line)
    close("cy")
    for key in keys { expect call_in("di", "rejoin ritz {key}") == no_such_key }
    reply = send("di", "join ritz di\n")
    expect reply == key_line(key_in(reply)) + "di joins the crew.\nCrew: di. You need 2 more.\n"
  })
}
