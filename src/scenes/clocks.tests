// When a silent connection is closed, and what starts its clock again.
import server/scenarios { close, wait, write_bytes }
import ../main { with_server }
import ./players { all_type, call_in, gather, play, receive, send, start_trio, trio }
import ./replies { already_propped, cut_off, mid_job, timed_out }

type EarlySecond = Int where 1 <= it <= 118

fn wait_until(time: MonotonicTime) { wait(time - Clock.monotonic(), jumps: 5) }

// The connection is open and quiet a second before that time, and is told and closed at it.
fn expect_timeout_at(connection: Str, time: MonotonicTime) {
  wait_until(time - 1s)
  early = write_bytes(connection, "", 500ms)
  expect early.bytes() == "" and not early.is_closed()
  late = write_bytes(connection, "", 1s)
  expect late.bytes().utf8_lossy() == timed_out and late.is_closed()
}

// The trio are all still connected a minute before that. Then ann alone is dropped from their job.
fn expect_ann_to_time_out_in(time: Duration) {
  wait(time - 1m, jumps: 5)
  for name in trio { expect not write_bytes(name, "", 1s).is_closed() }
  wait(1m, jumps: 5)
  expect receive("ann") == timed_out
  for name in trio[1..] { expect receive(name) == cut_off("ann") }
}

test "a player may be silent for half an hour" with scenarios {
  with_server(() => {
    _ = send("ann", "\n")
    wait(29m, jumps: 5)
    expect receive("ann") == ""
    wait(2m, jumps: 5)
    expect receive("ann") == timed_out
  })
}

test "part of a line restarts a player's clock too" with scenarios {
  with_server(() => {
    _ = send("ann", "\n")
    for keys in ["he", "l", "x".repeat(300), "x"] {
      wait(29m, jumps: 5)
      expect send("ann", keys) == ""
    }

    wait(31m, jumps: 5)
    expect receive("ann") == timed_out
  })
}

test "a connection has two minutes for its first byte, and half an hour from then" with scenarios {
  with_server(() => {
    _ = gather(trio)
    opened = Clock.monotonic()
    _ = receive("mute") + receive("slow")
    wait_until(opened + 1m)
    expect send("slow", "jo") == ""
    expect_timeout_at("mute", opened + 2m)
    expect_timeout_at("slow", opened + 31m)
  })
}

test "any byte earns a connection its half hour, and nothing that others do does" (
  first: u8?,
  second: EarlySecond,
) with scenarios {
  with_server(() => {
    _ = gather(trio)
    opened = Clock.monotonic()
    _ = receive("di")
    _ = send("ann", "start\n")
    typed = opened + Duration.from_seconds(second)
    wait_until(typed)
    byte = first else return expect_timeout_at("di", opened + 2m)
    _ = write_bytes("di", [byte], 1s)
    expect_timeout_at("di", typed + 30m)
  })
}

test "a silent player is dropped after half an hour, however much other news they get"
    with scenarios {
  with_server(() => {
    (keys, _) = start_trio()
    _ = send("ann", each("", "signal lo", "signal low\n", "x".repeat(300)))
    wait(20m, jumps: 5)

    // Moves that are refused don't count.
    _ = send("bob", "pump 1 1\nstart\n") + send("cy", "look\n")
    _ = call_in("cy 2", "rejoin ritz {keys[2]}")
    close("cy 2")
    _ = receive("bob")
    wait(9m, jumps: 5)
    expect receive("bob") == ""
    wait(2m, jumps: 5)
    expect receive("bob") == cut_off("ann")
  })
}

test "a player who waits for the others has half an hour from the crew's last move" with scenarios {
  with_server(() => {
    _ = start_trio()
    _ = send("ann", each("signal low\n", "signal low\npum", "signal low\n{"x".repeat(300)}"))
    wait(20m, jumps: 5)
    _ = send("bob", "signal low\n")
    wait(5m, jumps: 5)
    _ = send("cy", "signal low\n")
    wait(15m, jumps: 5)
    _ = send("bob", "look\n") + send("cy", "look\n")
    expect_ann_to_time_out_in(15m)
  })
}

test "a start, a signal or a pump restarts the clocks of its own crew, and nothing else does"
    with scenarios {
  (earlier, line, restarts) = each(
    (0, "start", true),
    (1, "signal low", true),
    (2, "pump 0 0", true),
    (1, "stop", false),
    (1, "leave", false),
    (0, "leave\njoin ritz bob", false),
  )
  with_server(() => {
    _ = gather(["zed"], crew_name: "savoy")
    _ = gather(trio)
    if earlier >= 1 { _ = play(["start", "", ""]) }
    if earlier >= 2 { _ = all_type("signal low") }
    wait(20m, jumps: 5)
    _ = send("bob", "{line}\n")
    wait(11m, jumps: 5)
    expect receive("zed") == timed_out
    expect receive("ann").ends_with(timed_out) == not restarts
    if restarts {
      wait(18m, jumps: 5)
      expect receive("ann") == ""
      wait(2m, jumps: 5)
      expect receive("ann").ends_with(timed_out)
    }
  })
}

test "an accepted prop restarts the crew's clocks, and a refused one doesn't" with scenarios {
  with_server(() => {
    _ = start_trio("start storm")
    wait(20m, jumps: 5)
    _ = send("bob", "prop 3-4\n")
    wait(20m, jumps: 5)
    expect send("bob", "prop 3-4\n") == already_propped
    _ = send("cy", "look\n")
    expect_ann_to_time_out_in(10m)
  })
}

test "an accepted retry restarts the crew's clocks, and a refused one doesn't" with scenarios {
  with_server(() => {
    _ = start_trio()
    _ = play(["stop", "", ""])
    wait(20m, jumps: 5)
    expect send("bob", "retry\n").contains("for try 2.")
    wait(20m, jumps: 5)
    expect send("bob", "retry\n") == mid_job
    _ = send("cy", "look\n")
    expect_ann_to_time_out_in(10m)
  })
}
