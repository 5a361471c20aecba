// Scenes run the real main on a simulated network and clock. These are about one connection and
// the lines that it types, and scenes/ has a file for each other subject.
import server/scenarios { checkpoint, send_sigterm, write_bytes }
import ./scenes/players { gather, play, receive, send, start_trio }
import ./scenes/replies { too_long, unknown_command }

pub fn with_server(scenario: fn()) {
  scenarios.run(main, settings: ["--listen", "127.0.0.1:8090"], scenario)
}

type SpaceCount = Int where 0 <= it <= 600
type NearLimit = Int where 255 <= it <= 258
type Typing = spaces(SpaceCount) | pad_to(NearLimit) | look | carriage_return | enter

// The reply to a line of those keys, from a player who is alone in a crew.
fn reply_to(typed: Str) -> Text {
  line = typed.trim_suffix("\r")
  if line.size > 256 { return too_long }
  match line.trim() {
    "" => ""
    "look" => "Crew: ann. You need 2 more.\n"
    else => unknown_command
  }
}

test "a player is greeted, gets help and quits" with scenarios {
  with_server(() => {
    expect receive("ann").starts_with("LEVEL THE OLD HOTEL\n")
    help = send("ann", "Help\r\n")
    expect help.contains("Commands:\n") and help.contains("  sinking           My ground is")

    reply = write_bytes("ann", "quit\nhelp\n", 1s)
    expect reply.bytes() == "Goodbye.\n"
    expect reply.is_closed()
  })
}

test "a typo doesn't cost a player the connection" with scenarios {
  with_server(() => {
    _ = receive("ann")
    expect send("ann", "\n \n") == ""
    expect send("ann", "hlep\n") == unknown_command
    expect send("ann", "{"x".repeat(5000)}\nquit\n") == "{too_long}Goodbye.\n"
  })
}

test "stop, leave, look and quit do nothing with a word after them" with scenarios {
  with_server(() => {
    _ = start_trio()
    before = send("ann", "look\n")
    for line in ["stop now", "leave ritz", "look around", "quit now"] {
      expect play([line, "", ""]) == [unknown_command, "", ""]
      expect send("ann", "look\n") == before
    }
  })
}

test "a line may have 256 bytes, and no more" with scenarios {
  with_server(() => {
    _ = receive("ann")
    expect send("ann", "{"help".pad_end(256)}\n").contains("Commands:\n")
    expect send("ann", "{"help".pad_end(257)}\n") == too_long
  })
}

test "a web page's request is hung up on" with scenarios {
  with_server(() => {
    reply = write_bytes("browser", "POST / HTTP/1.1\r\nHost: x\r\n\r\nhelp\n", 1s)
    expect not reply.bytes().contains("Commands:")
    expect reply.is_closed()
  })
}

test "news reaches a player who is halfway through a line, and the line still counts"
    with scenarios {
  with_server(() => {
    _ = start_trio()
    expect send("ann", "signal ea") == ""
    news = send("bob", "signal quiet\n")
    expect receive("ann") == news
    expect send("ann", "sy\n") == "ann signals easy: \"Go easy, everybody.\"\n"
  })
}

test "news reaches a player who is halfway through a line that's too long" with scenarios {
  with_server(() => {
    _ = start_trio()
    expect send("ann", "x".repeat(300)) == ""
    news = send("bob", "signal quiet\n")
    expect receive("ann") == news
    expect send("ann", "quit\n") == too_long
  })
}

test "whatever a player is typing, news reaches them at once, and a line counts only as a whole" (
  steps: [Typing; 12],
) with scenarios {
  with_server(() => {
    _ = gather(["ann"])
    var line = ""
    for step in steps {
      keys: Text = match step {
        :spaces(count) => " ".repeat(count)
        :pad_to(size) => " ".repeat(max(size - line.size, 0))
        :look => "look"
        :carriage_return => "\r"
        :enter => "\n"
      }

      expect send("ann", keys) == if step is :enter { reply_to(line) } else { "" }
      if step is :enter { line.clear() } else { line.add(keys) }

      _ = send("bob", "join ritz bob\nleave\n")
      expect receive("ann").ends_with("bob leaves the crew.\nCrew: ann. You need 2 more.\n")
    }
  })
}

test "a shutdown tells idle players, and doesn't wait for them" with scenarios {
  with_server(() => {
    _ = receive("ann")
    since = checkpoint()
    send_sigterm()
    expect since.exit_codes() == [0]
    expect receive("ann") == "The server is shutting down. Goodbye.\n"
  })
}
