// Players who have left a crew that keeps their hotel, and who gets their corners.
import tasks
import server/scenarios { close, wait, write_bytes }
import ../main { with_server }
import ../referee { signal_prompt }
import ./players {
  after_a_job, all_type, call_in, discard_news, gather, jacks_in, key_in, move, play, receive, send,
  start_trio, to_all, trio,
}
import ./replies {
  crew_is_full, cut_off, name_is_taken, no_such_key, on_try, stopped_by, waits_for, you_left,
}

test "however a player left, their key brings them back for a retry" with scenarios {
  last_line = each("", "leave\n", "quit\n")
  is_mid_job = each(true, false)
  with_server(() => {
    (keys, screens) = if is_mid_job { start_trio() } else { after_a_job() }
    _ = send("cy", last_line)
    close("cy")
    _ = receive("bob") + send("bob", "stop\n") + receive("ann") + receive("cy")
    expect play(["", "", "rejoin ritz {keys[2]}"])
      == to_all("cy is back.\nCrew: ann, bob, cy. Type start when all are here.")
    expect play(["retry", "", ""]) == on_try(2, screens)
  })
}

test "a retry waits for a player who dropped out, and then puts them back in their seat"
    with scenarios {
  with_server(() => {
    (keys, screens) = after_a_job()
    close("ann")
    for name in trio[1..] {
      expect receive(name) == "ann leaves the crew.\nCrew: bob, cy. You need 1 more.\n"
    }

    expect send("bob", "retry\n") == waits_for("ann to rejoin")
    expect receive("cy") == ""
    _ = receive("ann")
    expect play(["rejoin ritz {keys[0]}", "", ""])
      == to_all("ann is back.\nCrew: bob, cy, ann. Type start when all are here.")
    expect play(["", "retry", ""]) == on_try(2, screens)
    expect play(["", "stop", ""])
      == to_all("{stopped_by("bob")}Crew: ann, bob, cy. Type start when all are here.")
  })
}

test "a player who was cut off as a gale was lost, and one who quit, come back for a retry"
    with scenarios {
  with_server(() => {
    (keys, screens) = start_trio("start gale")
    var heard = ""
    loop {
      _ = all_type("signal quiet")
      _ = play(["pump 9 0", "", ""])
      close("ann")
      expect receive("bob") == cut_off("ann")
      _ = send("bob", "pump 0 0\n") + receive("cy")
      heard = send("cy", "pump 0 0\n")
      if not heard.ends_with(signal_prompt) { break }
      _ = call_in("ann", "rejoin ritz {keys[0]}")
    }

    expect heard.contains("THE HOTEL IS LOST") and receive("bob") == heard
    expect heard.ends_with("ann leaves the crew.\nCrew: bob, cy. You need 1 more.\n")
    _ = send("cy", "quit\n") + receive("bob")
    close("cy")
    expect send("bob", "retry\n") == waits_for("ann, cy to rejoin")
    expect call_in("cy", "rejoin ritz {keys[2]}")
      == "cy is back.\nCrew: bob, cy. You need 1 more.\n"
    expect call_in("ann", "rejoin ritz {keys[0]}")
      == "ann is back.\nCrew: bob, cy, ann. Type start when all are here.\n"
    discard_news(trio)
    expect play(["retry", "", ""]) == on_try(2, screens)
  })
}

test "a player who was cut off when the job ended can't claim their corner by name" with scenarios {
  with_server(() => {
    _ = start_trio()
    close("cy")
    expect receive("bob") == cut_off("cy")
    _ = send("bob", "stop\n") + call_in("cy", "join ritz cy")
    expect send("cy", "retry\n") == waits_for("cy to rejoin")
  })
}

test "a player who joins again keeps their corner, under their new name and key" with scenarios {
  with_server(() => {
    (keys, screens) = after_a_job()
    new_key = key_in(send("ann", "leave\njoin ritz anna\n"))
    expect call_in("di", "rejoin ritz {keys[0]}") == no_such_key
    close("ann")
    _ = receive("bob")
    expect send("di", "rejoin ritz {keys[0]}\n") == no_such_key
    expect send("bob", "retry\n") == waits_for("anna to rejoin")
    _ = play(["rejoin ritz {new_key}", "", ""])
    expect play(["retry", "", ""])
      == on_try(2, screens).map(screen => screen.replace("ann", "anna"))
  })
}

test "a player's corner follows a rejoin between jobs, and a newcomer's rejoin gets none"
    with scenarios {
  with_server(() => {
    (_, screens) = start_trio()
    _ = play(["", "stop", "leave"])
    newcomer = key_in(call_in("di", "join ritz di"))
    own = key_in(send("cy", "join ritz cy\n"))
    _ = call_in("di 2", "rejoin ritz {newcomer}") + call_in("cy 2", "rejoin ritz {own}")
    _ = send("cy 2", "leave\n")
    expect send("di 2", "retry\n").ends_with(waits_for("cy to rejoin"))

    _ = send("di 2", "leave\n") + send("cy 2", "join ritz cy\n")
    expect send("cy 2", "retry\n") == on_try(2, screens)[2]
  })
}

test "once its key is used elsewhere, the connection that a player left on is a newcomer"
    with scenarios {
  with_server(() => {
    (keys, _) = after_a_job()
    _ = send("ann", "leave\n")
    expect call_in("ann 2", "rejoin ritz {keys[0]}").starts_with("ann is back.\n")
    heard = write_bytes("ann", "", 1s)
    expect heard.bytes() == "" and not heard.is_closed()
    _ = send("ann", "join ritz al\n")
    expect send("ann", "retry\n") == waits_for("al to leave")
  })
}

test "if a leaver joins as two others use their key, just one of the three has the corner"
    with scenarios {
  with_server(() => {
    (keys, screens) = after_a_job()
    _ = send("ann", "leave\n")
    rivals: List<Text> = ["ann", "p1", "p2"]
    _ = simulate(only: [], () => tasks.map(rivals, name => {
      send(name, if name == "ann" { "join ritz ann\n" } else { "rejoin ritz {keys[0]}\n" })
    }))

    _ = receive("bob")
    expect send("bob", "retry\n") == on_try(2, screens)[1]
    expect rivals.flat_map(name => jacks_in(receive(name))) == [1, 2]
  })
}

test "a leaver who takes up a visitor's seat is that visitor, and their own key stays good"
    with scenarios {
  with_server(() => {
    (keys, screens) = after_a_job()
    visitor = key_in(call_in("zed", "join ritz zed"))
    _ = send("cy", "leave\nrejoin ritz {visitor}\n")
    expect send("cy", "retry\n") == waits_for("cy to rejoin")
    _ = call_in("zed 2", "rejoin ritz {visitor}")
    expect send("zed 2", "retry\n") == waits_for("cy to rejoin")

    _ = send("zed 2", "leave\n") + call_in("cy 2", "rejoin ritz {keys[2]}")
    expect send("cy 2", "retry\n") == on_try(2, screens)[2]
  })
}

test "a connection that has been two players keeps only the later one's corner" with scenarios {
  with_server(() => {
    (keys, screens) = after_a_job()
    _ = send("bob", each("", "leave\n"))
    _ = send("ann", "leave\nrejoin ritz {keys[1]}\nleave\njoin ritz bob\n")
    expect send("ann", "retry\n") == waits_for("ann to rejoin")
    _ = call_in("ann 2", "rejoin ritz {keys[0]}") + receive("ann")
    expect send("ann", "retry\n") == on_try(2, screens)[1]
    expect receive("ann 2") == on_try(2, screens)[0]
  })
}

test "a leaver's key is good while they play in another crew, and leaves that job alone"
    with scenarios {
  with_server(() => {
    (keys, screens) = after_a_job()
    _ = gather(["di", "ed"], crew_name: "savoy")
    _ = send("ann", "leave\njoin savoy ann\nstart\n")
    before = send("ann", "look\n")
    expect call_in("ann 2", "rejoin savoy {keys[0]}") == no_such_key
    _ = send("ann 2", "rejoin ritz {keys[0]}\n")
    expect send("ann 2", "retry\n") == on_try(2, screens)[0]
    expect send("ann", "look\n") == before
  })
}

test "an absent player needs room and their name, and a retry waits for visitors to go"
    with scenarios {
  with_server(() => {
    (keys, screens) = after_a_job()
    close("ann")
    wait(1s)
    for name in ["zed", "ann", "di"] { _ = call_in("new {name}", "join ritz {name}") }
    expect send("new di", "retry\n") == waits_for("ann to rejoin")

    rejoin = "rejoin ritz {keys[0]}"
    expect call_in("ann", rejoin) == name_is_taken  // Five don't fill a crew.
    _ = call_in("ed", "join ritz ed")
    expect send("ann", "{rejoin}\n") == crew_is_full
    _ = send("ed", "leave\n") + send("new zed", "leave\n")
    expect send("ann", "{rejoin}\n") == name_is_taken
    _ = send("new ann", "leave\n")
    expect send("ann", "{rejoin}\n")
      == "ann is back.\nCrew: bob, cy, di, ann. Type start when all are here.\n"

    _ = send("new zed", "join ritz zed\n")
    expect send("new zed", "retry\n") == waits_for("di, zed to leave")
    _ = send("new di", "leave\n") + send("new zed", "leave\n")
    discard_news(trio)
    expect play(["retry", "", ""]) == on_try(2, screens)
  })
}

test "a crew of six gets its player back once a visitor makes room" with scenarios {
  names = trio + ["di", "ed", "flo"]
  with_server(() => {
    keys = gather(names)
    screens = move(names, 0, "start")
    _ = move(names, 0, "stop")
    close("ann")
    wait(1s)
    _ = gather(["zed"])
    discard_news(names[1..])
    expect call_in("ann", "rejoin ritz {keys[0]}") == crew_is_full
    for name in names[1..] { expect receive(name) == "" }
    expect send("zed", "leave\n") == you_left

    expect send("ann", "rejoin ritz {keys[0]}\n")
      == "ann is back.\nCrew: bob, cy, di, ed, flo, ann. Type start when all are here.\n"
    discard_news(names[1..])
    expect move(names, 0, "retry") == on_try(2, screens)
  })
}

test "a visitor keeps the crew and its hotel while all of its players are away" with scenarios {
  with_server(() => {
    (keys, screens) = after_a_job()
    _ = gather(["zed"])
    for name in trio.reversed() {
      close(name)
      expect receive("zed").starts_with("{name} leaves the crew.\n")
    }

    expect send("zed", "retry\n") == waits_for("ann, bob, cy to rejoin")
    for seat in [2, 1] { _ = call_in(trio[seat], "rejoin ritz {keys[seat]}") }
    expect call_in("ann", "rejoin ritz {keys[0]}")
      == "ann is back.\nCrew: zed, cy, bob, ann. Type start when all are here.\n"
    _ = send("zed", "leave\n")
    discard_news(trio)
    expect play(["retry", "", ""]) == on_try(2, screens)
  })
}

test "a visitor's key is no good once they have left" with scenarios {
  with_server(() => {
    _ = after_a_job()
    key = key_in(send("zed", "join ritz zed\nleave\n"))
    discard_news(trio)
    expect send("zed", "rejoin ritz {key}\n") == no_such_key
    expect call_in("zed 2", "rejoin ritz {key}") == no_such_key
    for name in trio { expect receive(name) == "" }
  })
}

test "an absent player's key is no good once a new hotel is dealt" with scenarios {
  with_server(() => {
    (keys, _) = after_a_job()
    close("ann")
    _ = gather(["di"])
    for line in ["start", "stop"] {
      expect not send("di", "{line}\n").contains("Sorry")
      expect call_in("ann", "rejoin ritz {keys[0]}") == no_such_key
    }
  })
}

test "an absent player's key is no good in a new crew of the same name" with scenarios {
  with_server(() => {
    (keys, _) = after_a_job()
    for name in trio { close(name) }
    wait(1s)
    _ = gather(["di"])
    for key in keys { expect call_in("ann", "rejoin ritz {key}") == no_such_key }
  })
}
