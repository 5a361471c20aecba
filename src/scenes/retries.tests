// Trying a hotel again.
import server/scenarios { close }
import ../main { with_server }
import ../referee { Referee, readings, signal_prompt }
import ./players {
  after_a_job, all_type, call_in, discard_news, gather, level_up, play, race, receive, send,
  start_trio, trio,
}
import ./replies { cut_off, mid_job, no_crew, no_hotel, on_try, too_few, waits_for, you_left }

// Only ann pumps, until the hotel is lost. Returns all that each was sent, move by move.
fn wreck() -> List<List<Text>> {
  var story = List<List<Text>>()
  for _ in 0..40 {
    story.push(all_type("signal quiet"))
    heard = play(["pump 9 0", "pump 0 0", "pump 0 0"])
    story.push(heard)
    if heard[0].contains("THE HOTEL IS LOST") { return story }
  }

  panic("it stands")
}

test "a retry gives each player the first screen that they had at the start" with scenarios {
  with_server(() => {
    (_, screens) = start_trio()
    _ = level_up(screens)
    _ = play(["", "stop", ""])
    again = play(["", "", "RETRY"])
    expect again == on_try(2, screens)
    for heard in again {
      expect not heard.contains("sank")
        and heard.lines()[..4] == [
          "",
          "You crawl back under the same hotel, for try 2.",
          "The jacks stand in a ring: ann 1-2, bob 3-4, cy 5-6.",
          "Bring them all within 3 mm of each other before a wall gives way.",
        ]
    }
  })
}

test "a lost gale is retried with every prop, and the same moves lose it the same way"
    with scenarios {
  with_server(() => {
    (_, screens) = start_trio("start gale")
    story = [play(["prop 1-2", "", ""])] + wreck()
    again = play(["", "retry", ""])
    expect again == on_try(2, screens)
    for heard in again {
      expect heard.contains(
        "limit falls by 2 mm.\n\nRound 1, in a gale, with 3 props left. Your corner:\n"
      )
      expect not heard.contains("crack") and not heard.contains("propped")
    }

    expect [play(["prop 1-2", "", ""])] + wreck() == story
  })
}

test "each retry adds a try, and a start deals the next hotel to retry" with scenarios {
  with_server(() => {
    (_, plain) = start_trio()
    var screens = copy plain
    while not readings(screens, "height").is_empty() { screens = level_up(screens) }
    expect screens[0].contains("THE FLOOR IS LEVEL!")
    for attempt in 2..=3 {
      expect play(["retry", "", ""]) == on_try(attempt, plain)
      _ = play(["stop", "", ""])
    }

    storm = play(["start storm", "", ""])
    expect storm[0] == Referee(trio, storm, "storm").first_screen(0)
    expect readings(storm, "height") != readings(plain, "height")
    _ = play(["stop", "", ""])
    expect play(["retry", "", ""]) == on_try(2, storm)
    _ = play(["stop", "", ""])
    calm = play(["start", "", ""])
    expect calm[0] == Referee(trio, calm).first_screen(0)
  })
}

test "a refused retry is told to that player alone, and changes nothing" with scenarios {
  with_server(() => {
    usage = "Sorry, type retry by itself.\n"
    _ = gather(trio)
    expect play(["retry", "", ""]) == [no_hotel, "", ""]
    expect play(["retry storm", "", ""]) == [usage, "", ""]

    screens = play(["start", "", ""])
    _ = play(["signal low", "", ""])
    before = all_type("look")
    expect play(["retry", "", ""]) == [mid_job, "", ""]
    expect play(["retry storm", "", ""]) == [usage, "", ""]
    expect call_in("di", "retry") == no_crew
    expect send("di", "retry storm\n") == usage
    expect all_type("look") == before
    _ = play(["stop", "", ""])
    expect play(["retry", "", ""]) == on_try(2, screens)
  })
}

test "a refused start leaves the hotel to retry as it was" with scenarios {
  with_server(() => {
    (keys, screens) = after_a_job()
    close("ann")
    discard_news(["bob", "cy"])
    expect send("bob", "start gale\n") == too_few
    expect receive("cy") == ""
    expect call_in("ann", "rejoin ritz {keys[0]}")
      == "ann is back.\nCrew: bob, cy, ann. Type start when all are here.\n"
    discard_news(trio)
    expect play(["retry", "", ""]) == on_try(2, screens)
  })
}

test "a retry takes just as many players as the hotel has corners" with scenarios {
  with_server(() => {
    (_, screens) = start_trio()
    _ = wreck()
    _ = gather(["di"])
    discard_news(trio)
    expect play(["retry", "", ""]) == [waits_for("di to leave"), "", ""]
    expect send("di", "leave\n") == you_left
    discard_news(trio)
    expect play(["retry", "", ""]) == on_try(2, screens)

    _ = play(["", "stop", "leave"])
    expect play(["retry", "", ""]) == [waits_for("cy to rejoin"), "", ""]
  })
}

test "a newcomer can't retry in a leaver's seat, even under their name" with scenarios {
  with_server(() => {
    _ = start_trio()
    _ = play(["", "", each("leave", "stop\nleave")])
    _ = call_in("di", "join ritz {each("di", "cy")}")
    discard_news(trio)
    expect send("di", "retry\n") == waits_for("cy to rejoin")
    expect play(["retry", "", ""]) == [waits_for("cy to rejoin"), "", ""]
  })
}

test "the same players can retry in any order, and each is put back in their own seat"
    with scenarios {
  with_server(() => {
    (_, screens) = start_trio()
    for earlier, name in trio {
      _ = send(name, "leave\njoin ritz {name}\n")
      discard_news(trio)
      expect play(["retry", "", ""]) == on_try(2 + earlier, screens)
    }
  })
}

test "a hotel is its own crew's, and goes when the crew does" with scenarios {
  with_server(() => {
    (_, screens) = start_trio()
    _ = play(["stop", "", ""])
    _ = gather(["di", "ed", "flo"], crew_name: "savoy")
    expect send("di", "retry\n") == no_hotel
    expect send("di", "start\n").contains("You crawl in")
    expect play(["retry", "", ""]) == on_try(2, screens)

    _ = all_type("leave")
    _ = gather(trio)
    expect play(["retry", "", ""]) == [no_hotel, "", ""]
  })
}

test "after a rejoin, two who retry at once start one job, which has no report yet" with scenarios {
  with_server(() => {
    (keys, screens) = start_trio()
    _ = level_up(screens)
    close("ann")
    expect receive("bob") == cut_off("ann")
    _ = call_in("ann", "rejoin ritz {keys[0]}")
    _ = play(["", "stop", ""])

    heard = race(["", "retry", "retry"])
    loser = if heard[1].ends_with(mid_job) { 1 } else { 2 }
    for seat, opening in on_try(2, screens) {
      expect heard[seat] == opening + if seat == loser { mid_job } else { "" }
    }

    close("ann")
    expect receive("bob") == cut_off("ann")
    expect call_in("ann", "rejoin ritz {keys[0]}")
      == "ann is back.\n{Referee(trio, screens).corner(0)}{signal_prompt}"
  })
}
