// Joining a crew, and starting its job.
import tasks
import server/scenarios { close, send_sigterm, start, wait }
import ../main { with_server }
import ../referee { readings }
import ./players { gather, jacks_in, key_in, play, receive, send, trio }
import ./replies {
  crew_is_full, has_crew, key_line, mid_job, name_is_taken, no_crew, no_job, too_few, you_left,
}

test "a crew hears who comes and goes, and another crew doesn't" with scenarios {
  with_server(() => {
    _ = gather(["ann", "bob"])
    _ = gather(["zed"], crew_name: "savoy")
    expect send("cy", "join ritz cy\n").contains("cy joins the crew.\nCrew: ann, bob, cy.")
    expect receive("ann").starts_with("cy joins the crew.\n")

    expect send("bob", "leave\n").ends_with(you_left)
    expect receive("ann").starts_with("bob leaves the crew.\nCrew: ann, cy.")
    close("cy")
    expect receive("ann").starts_with("cy leaves the crew.\nCrew: ann.")
    expect send("ann", "look\n").starts_with("Crew: ann.")
    expect receive("bob") == ""
    expect receive("zed") == ""
  })
}

test "a player has one crew, and a name of their own in it" with scenarios {
  with_server(() => {
    _ = gather(["ann"])
    expect send("ann", "join savoy ann\n") == has_crew
    expect send("bob", "join ritz ANN\n").ends_with(name_is_taken)
    expect send("bob", each("leave\n", "look\n")) == no_crew
    expect receive("ann") == ""

    close("ann")
    wait(1s)
    reply = send("bob", "join ritz ann\n")
    expect reply == key_line(key_in(reply)) + "ann joins the crew.\nCrew: ann. You need 2 more.\n"
  })
}

test "of three who want the last place at once, one gets it" with scenarios {
  with_server(() => {
    _ = gather(["a", "b", "c", "d", "e"])
    replies = simulate(only: [], () => tasks.map_index(3, i => send("p{i}", "join ritz p{i}\n")))
    expect replies.count(reply => reply.contains("joins the crew")) == 1
    expect replies.count(reply => reply.contains(crew_is_full)) == 2
  })
}

test "a job starts with three to six, and each sees only their own jacks" with scenarios {
  names = List.filled_by(each(3..=6), i => "p{i}")
  with_server(() => {
    _ = gather(names)
    expect jacks_in(send("p0", "start\n")) == [1, 2]
    for seat in 1..names.size {
      expect jacks_in(receive(names[seat])) == [2 * seat + 1, 2 * seat + 2]
      expect jacks_in(send(names[seat], "look\n")) == [2 * seat + 1, 2 * seat + 2]
    }

    expect receive("p0") == ""
  })
}

test "two can't start, and a job under way can't be joined or restarted" with scenarios {
  with_server(() => {
    _ = gather(["ann", "bob"])
    expect send("ann", "start\n") == too_few
    _ = gather(["cy"])
    expect send("cy", "pump 1 1\n") == no_job
    _ = send("ann", "start\n")
    expect send("ann", "start\n") == mid_job
    expect send("di", "join ritz di\n").ends_with(mid_job)
  })
}

test "start never deals a crew the same hotel again, even after a restart" with scenarios {
  with_server(() => {
    var deals = Set<List<Int>>()
    for _ in 0..2 {
      _ = gather(trio)
      for _ in 0..10 {
        expect deals.add(readings(play(["start", "", ""]), "height"))
        _ = play(["", "", "leave\njoin ritz cy"])
      }

      for name in trio { close(name) }
      send_sigterm()
      start(["--listen", "127.0.0.1:8090"])
    }
  })
}
