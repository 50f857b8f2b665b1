// These tests run the real main on a simulated network and clock. The rules that need neither are
// tested in dialogues/.
import random
import tasks
import server/fakes
import server/scenarios { checkpoint, send_sigterm, wait, write_bytes, write_bytes_until }
import ./director { Director }
import ./rehearsal { Repertoire }
import ./reply
import ./samples { women_and_men }

fn with_server(scenario: fn()) {
  scenarios.run(main, settings: ["--listen", "127.0.0.1:8090"], scenario)
}

// Sends text on the named connection, which stays open, and returns what arrives within a second.
fn send(connection: Str, text: Str) -> Text {
  write_bytes(connection, text, 1s).bytes().utf8_lossy()
}

fn connect(connection: Str) { expect send(connection, "") == reply.greeting }

test "a line may end in CR LF, a blank one gets no reply, and nothing after QUIT is answered"
    with scenarios {
  with_server(() => {
    connect("a")
    expect send("a", "VOICE Soprano C4 G5\r\n") == "OK soprano C4-G5\n"
    expect send("a", "\n voice bass  G2 C4\n") == "OK soprano C4-G5, bass G2-C4\n"

    goodbye = write_bytes("a", "QUIT\nHELP\n", 1s)
    expect goodbye.bytes() == "OK goodbye\n"
    expect goodbye.is_closed()
  })
}

test "a line that's refused doesn't close the connection" with scenarios {
  with_server(() => {
    connect("a")
    _ = send("a", "VOICE alto G3 C5\n")
    expect send("a", "sing\n") == "ERR that isn't a command, and HELP lists them\n"
    expect send("a", "DROP tenor\n") == "ERR there's no voice called tenor\n"
    expect write_bytes("a", [0xff, '\n'], 1s).bytes() == "ERR send plain text, in UTF-8\n"
    expect send("a", "x".repeat(20_000) + "\n") == "ERR that line is too long\n"
    expect send("a", "VOICE bass G2 C4\n") == "OK alto G3-C5, bass G2-C4\n"
  })
}

test "finishing prints a line for each section, and ends the dialogue" with scenarios {
  with_server(() => {
    connect("a")
    _ = send("a", women_and_men)
    expect send("a", "ARRANGE\n") == """
               1   2   3
               C   Bb  Eb
        women  E4  F4  G4
        men    C3  D3  Eb3
      OK arranged

      """

    parts = write_bytes("a", "FINISH\n", 1s)
    expect parts.bytes() == "  women: E4 F4 G4\n  men: C3 D3 Eb3\nOK finished\n"
    expect parts.is_closed()
  })
}

test "PARTS keeps the connection" with scenarios {
  with_server(() => {
    _ = send("a", women_and_men + "METER 2\nARRANGE\n")
    parts = write_bytes("a", "PARTS\n", 1s)
    expect parts.bytes() == "  women: E4 F4 | G4\n  men: C3 D3 | Eb3\nOK parts\n"
    expect not parts.is_closed()
  })
}

test "directors who talk at once each have their own choir" with scenarios {
  with_server(() => {
    for i in 0..3 { connect("{i}") }
    replies = simulate(only: [], () => tasks.map_index(3, i => send("{i}", "VOICE v{i} C3 C5\n")))
    expect replies == ["OK v0 C3-C5\n", "OK v1 C3-C5\n", "OK v2 C3-C5\n"]
  })
}

test "directors who revise at once each get their own key and pins" with scenarios {
  with_server(() => {
    scripts = ["PIN men 1 G3\n", "KEY 2\nAGREE\n", "KEY 2\nARRANGE\n"]
    replies = simulate(only: [], () => tasks.map_index(3, i => {
      write_bytes_until(
        "{i}",
        "{women_and_men}ARRANGE\n{scripts[i]}FINISH\n",
        10s,
        got => got.is_closed(),
      )
        .bytes()
        .utf8_lossy()
    }))

    expect replies[0].ends_with("women: E4 F4 G4\n  men: G3 D3 Eb3\nOK finished\n")
    expect replies[1].ends_with("women: F#4 G4 A4\n  men: D3 E3 F3\nOK finished\n")
    expect replies[2].ends_with("women: E4 F4 G4\n  men: C3 D3 Eb3\nOK finished\n")
  })
}

fn rehearse(connection: Str, seed: u64, repertoire: Repertoire) {
  var rng = random.new(seed), leader = Director {}
  connect(connection)
  for _ in 0..30 {
    order = rehearsal.next_order(edit rng, leader, repertoire)
    leader.hear(order, send(connection, "{order.line()}\n"))
  }

  leader.hear(:finish, send(connection, "FINISH\n"))
}

test "directors who use the same names at once are each answered as if alone" (seed: u64)
    with scenarios {
  set_time_limit(120s)
  repertoire = each(Repertoire.all)
  with_server(() => {
    _ = tasks.map_index(3, i => rehearse("{i}", seed +% u64(i), repertoire))
  })
}

test "a director who hangs up leaves nothing for the next" with scenarios {
  with_server(() => {
    connect("a")
    fresh = send("a", women_and_men + "ARRANGE\n")
    _ = send("a", "FORBID thirds\nPIN men 1 G3\nKEY 2\nAGREE\nPIN men 2")
    scenarios.close("a")
    connect("a")
    expect send("a", women_and_men + "ARRANGE\n") == fresh
  })
}

test "no part of a line that's too long is carried out" with scenarios {
  with_server(() => {
    connect("a")
    _ = send("a", women_and_men + "ARRANGE\n")
    before = send("a", "PIN men 1 G3\n")
    for line in [
      "DROP men".pad_end(16_385),
      " ".repeat(16_385) + "DROP men",
      "DROP men".pad_start(100_000),
    ] {
      expect send("a", "{line}\n") == "ERR that line is too long\n"
    }

    expect send("a", "ARRANGE".pad_end(16_384) + "\n") == before
  })
}

test "a line that can't be read changes nothing, at any stage" with scenarios {
  (opening, next) =
    each(("", "ARRANGE"), ("ARRANGE\nPIN men 1 G3\n", "FINISH"), ("ARRANGE\nKEY 2\n", "AGREE"))
  with_server(() => {
    for connection in ["careful", "careless"] {
      connect(connection)
      _ = send(connection, women_and_men + opening)
    }

    expect send("careless", "x".repeat(20_000) + "\n\u{1b}[A\n\n").count("ERR ") == 2
    expect send("careless", "{next}\n") == send("careful", "{next}\n")
  })
}

test "a director may think for up to an hour" with scenarios {
  with_server(() => {
    connect("a")
    wait(59m)
    expect send("a", "HELP\n").starts_with("  VOICE name low high")
    wait(61m)
    expect send("a", "") == "BYE you were silent for too long\n"
  })
}

test "a director may stop to think in the middle of a line" with scenarios {
  with_server(() => {
    connect("a")
    _ = send("a", women_and_men + "ARRANGE\nPIN men 2 ")
    wait(2m)
    expect send("a", "Bb3\n").ends_with("men    C4  Bb3*  Eb3\nOK arranged\n")
  })
}

// Sends a dialogue's last lines, and returns all that the server has still to say.
fn hear_out(connection: Str, text: Str) -> Text {
  write_bytes_until(connection, text, 10s, got => got.is_closed()).bytes().utf8_lossy()
}

test "a pause of under an hour changes nothing, wherever in the dialogue it comes" (seed: u64)
    with scenarios {
  set_time_limit(120s)
  var rng = random.new(seed)
  dialogue = "{women_and_men}ARRANGE\nPIN men 1 G3\n{"x".repeat(20_000)}\nKEY 2\nAGREE\nFINISH\n"

  // It's cut among the first commands, in the line that's too long, or among the last commands.
  cut = [0, 17_000, dialogue.size - 100][rng.below(3)] + rng.below(100)
  pause = Duration.from_seconds(rng.below(59 * 60))
  with_server(() => {
    start = send("slow", dialogue[..cut])
    wait(pause)
    expect start + hear_out("slow", dialogue[cut..]) == hear_out("quick", dialogue)
  })
}

test "a pause of under an hour in reading the replies loses none of them" with scenarios {
  pause = each(2m, 59m)

  // The replies are more than a socket holds.
  requests = "{women_and_men}ARRANGE\n{"HELP\n".repeat(200)}"
  with_server(() => {
    start = write_bytes("slow", requests, 0s).bytes().utf8_lossy()
    wait(pause)
    expect start + hear_out("slow", "FINISH\n") == hear_out("quick", "{requests}FINISH\n")
  })
}

test "a director who stops for over an hour is let go, even in the middle of a line"
    with scenarios {
  with_server(() => {
    _ = send("a", women_and_men + "ARRA")
    wait(61m)
    expect send("a", "") == "BYE you were silent for too long\n"
  })
}

// Sends text on a new connection, closes the sending side, and returns all that comes back.
fn send_file(text: Str) -> Text {
  fakes.send_request(scenarios.port, text, half_close: true, read_delay_ms: 0).0
}

test "a file that ends in FINISH with no newline gets its parts" with scenarios {
  with_server(() => {
    expect send_file("VOICE s C4 G5\nVOICE a G3 C5\nMELODY E4:C D4:G\nARRANGE\nFINISH")
      .ends_with("\n  s: E4 D4\n  a: C4 G3\nOK finished\n")
  })
}

fn check_last_line(file: Str) { expect send_file(file) == send_file(file + "\n") }

test "wherever a file is cut, it's answered as if it ended in a newline" (seed: u64)
    with scenarios {
  set_time_limit(120s)
  var rng = random.new(seed), file = "{women_and_men}ARRANGE\n"
  for _ in 0..3 {
    file.add(rehearsal.next_order(edit rng, Director { stage: :revising }, :plain).line())
    file.add(["\n", "\r\n", " \n\n"][rng.below(3)])
  }

  with_server(() => check_last_line(file[..rng.below(file.size + 1)]))
}

test "a last line needs no newline even if it's blank, isn't text, or is around the longest allowed"
    with scenarios {
  set_time_limit(120s)
  lines = ["", " ", "\u{1b}[A", "CLEAR\r"]
    + [5, 16_383, 16_384, 16_385, 100_000].map(size => "CLEAR".pad_end(size))
  with_server(() => {
    for line in lines {
      check_last_line("VOICE s C4 G5\n{line}")
      check_last_line("VOICE s C4 G5\n{line}\r")
    }
  })
}

// The listener reports this as it does a close, though there's more than a last line left to read.
test "nothing in a web browser's request is answered" with scenarios {
  path = "a".repeat(each(0, 20_000))
  with_server(() => {
    expect send_file("POST /{path} HTTP/1.1\r\nHost: x\r\n\r\nHELP") == reply.greeting
  })
}

test "a shutdown doesn't end a line" with scenarios {
  with_server(() => {
    _ = send("a", "CLEAR")
    send_sigterm()
    expect not send("a", "").contains("OK")
  })
}

test "a shutdown doesn't wait for an idle director" with scenarios {
  with_server(() => {
    connect("a")
    since = checkpoint()
    send_sigterm()
    expect since.exit_codes() == [0]
    expect checkpoint().at - since.at < 1000
    expect send("a", "") == "BYE the server is stopping\n"
  })
}
