// These tests run the real main on a simulated network and clock.
import server/scenarios { checkpoint, send_sigterm, wait, write_bytes }

fn with_server(scenario: fn()) {
  scenarios.run(main, settings: ["--listen", "127.0.0.1:8090"], scenario)
}

// Sends text on the named connection, which stays open, and returns what arrives within a second.
fn send(connection: Str, text: Str) -> Text {
  write_bytes(connection, text, 1s).bytes().utf8_lossy()
}

fn receive(connection: Str) -> Text { send(connection, "") }

test "a player is greeted, gets help and quits" with scenarios {
  with_server(() => {
    expect receive("ann").starts_with("LEVEL THE OLD HOTEL\n")
    expect send("ann", "Help\r\n").contains("Commands:\n")

    reply = write_bytes("ann", "quit\nhelp\n", 1s)
    expect reply.bytes() == "Goodbye.\n"
    expect reply.is_closed()
  })
}

test "a typo doesn't cost a player the connection" with scenarios {
  with_server(() => {
    _ = receive("ann")
    expect send("ann", "\n \n") == ""
    expect send("ann", "hlep\n") == "Sorry, that isn't a command. Type help for the list.\n"
    expect send("ann", "{"x".repeat(5000)}\nquit\n") == "Sorry, that line is too long.\nGoodbye.\n"
  })
}

test "a web page's request is hung up on" with scenarios {
  with_server(() => {
    reply = write_bytes("browser", "POST / HTTP/1.1\r\nHost: x\r\n\r\nhelp\n", 1s)
    expect not reply.bytes().contains("Commands:")
    expect reply.is_closed()
  })
}

test "a player may be silent for half an hour" with scenarios {
  with_server(() => {
    _ = receive("ann")
    wait(29m, jumps: 5)
    expect receive("ann") == ""
    wait(2m, jumps: 5)
    expect receive("ann") == "You have been silent for too long. Goodbye.\n"
  })
}

test "a shutdown tells idle players, and doesn't wait for them" with scenarios {
  with_server(() => {
    _ = receive("ann")
    since = checkpoint()
    send_sigterm()
    expect since.exit_codes() == [0]
    expect receive("ann") == "The server is shutting down. Goodbye.\n"
  })
}
