// These tests run the real main on a simulated network and clock.
import random
import tasks
import server/fakes
import server/scenarios { checkpoint, send_sigterm, wait, write_bytes, write_bytes_until }
import ./director { Director, Order }
import ./rehearsal
import ./reply
import ./tables

fn with_server(scenario: fn()) {
  scenarios.run(main, settings: ["--listen", "127.0.0.1:8090"], scenario)
}

// Sends text on the named connection, which stays open, and returns what arrives within a second.
fn send(connection: Str, text: Str) -> Text {
  write_bytes(connection, text, 1s).bytes().utf8_lossy()
}

fn connect(connection: Str) { expect send(connection, "") == reply.greeting }

test "a director declares, changes and drops voices" with scenarios {
  with_server(() => {
    connect("a")
    expect send("a", "VOICE Soprano C4 G5\r\n") == "OK soprano C4-G5\n"
    expect send("a", "\n voice bass  G2 C4\n") == "OK soprano C4-G5, bass G2-C4\n"
    expect send("a", "VOICE soprano D4 Eb5\n") == "OK soprano D4-Eb5, bass G2-C4\n"
    expect send("a", "DROP soprano\n") == "OK bass G2-C4\n"

    goodbye = write_bytes("a", "QUIT\nHELP\n", 1s)
    expect goodbye.bytes() == "OK goodbye\n"
    expect goodbye.is_closed()
  })
}

test "a bad line is refused, and the dialogue goes on" with scenarios {
  with_server(() => {
    connect("a")
    _ = send("a", "VOICE alto G3 C5\n")
    for (line, why) in [
      ("sing", "that isn't a command, and HELP lists them"),
      ("DROP", "write DROP name"),
      ("DROP tenor", "there's no voice called tenor"),
      ("VOICE alto C5 G3", "give the lowest note first"),
      ("VOICE alto G3 H5", "H5 isn't a note like C4, F#3 or Bb2"),
      ("VOICE alto: G3 C5", "a voice's name is up to 24 letters from a to z, digits and hyphens"),
      ("VOICE alto G3 \u{1b}[2J", "send plain text, in UTF-8"),
    ] {
      expect send("a", "{line}\n") == "ERR {why}\n"
    }

    expect write_bytes("a", [0xff, '\n'], 1s).bytes() == "ERR send plain text, in UTF-8\n"
    expect send("a", "x".repeat(20_000) + "\n") == "ERR that line is too long\n"
    expect send("a", "VOICE bass G2 C4\n") == "OK alto G3-C5, bass G2-C4\n"
  })
}

test "a choir has at most eight voices" with scenarios {
  with_server(() => {
    connect("a")
    for i in 0..8 { expect send("a", "VOICE v{i} C3 C5\n").starts_with("OK") }
    expect send("a", "VOICE v8 C3 C5\n") == "ERR a choir can have at most 8 voices\n"
    expect send("a", "VOICE v7 C3 C4\n").ends_with("v7 C3-C4\n")
  })
}

test "a melody is submitted a phrase at a time, and a bad phrase adds nothing" with scenarios {
  with_server(() => {
    connect("a")
    expect send("a", "MELODY E4 D4:G\n") == "ERR the first note needs a chord, as in E4:C\n"
    expect send("a", "MELODY E4:C D4:G7\n") == "OK 2 notes, ending on D4:G7\n"
    expect send("a", "MELODY E4:C D4:Gx\n")
      == "ERR D4:Gx has no chord like C, F#m, Bb7 or G/B after its colon\n"
    expect send("a", "MELODY F4\n") == "OK 3 notes, ending on F4:G7\n"
    expect send("a", "MELODY{" C4".repeat(998)}\n") == "ERR a melody can have at most 1,000 notes\n"
    expect send("a", "MELODY{" C4".repeat(997)}\n") == "OK 1,000 notes, ending on C4:G7\n"
    expect send("a", "CLEAR\n") == "OK no melody\n"
  })
}

const duet = "VOICE women C4 G5\nVOICE men A2 C4\nMELODY E4:C F4:Bb G4:Eb\n"

test "finishing prints a line for each section, and ends the dialogue" with scenarios {
  with_server(() => {
    connect("a")
    _ = send("a", duet)
    expect send("a", "ARRANGE\n") == """
               1   2   3
               C   Bb  Eb
        women  E4  F4  G4
        men    C3  D3  Eb3
      OK arranged

      """

    parts = write_bytes("a", "FINISH\n", 1s)
    expect parts.bytes() == "  women: E4 F4 G4\n  men: C3 D3 Eb3\nOK finished\n"
    expect parts.is_closed()
  })
}

test "PARTS keeps the connection" with scenarios {
  with_server(() => {
    _ = send("a", duet + "METER 2\nARRANGE\n")
    parts = write_bytes("a", "PARTS\n", 1s)
    expect parts.bytes() == "  women: E4 F4 | G4\n  men: C3 D3 | Eb3\nOK parts\n"
    expect not parts.is_closed()
  })
}

test "HELP covers rhythm and verses" with scenarios {
  with_server(() => {
    help = send("a", "HELP\n")
    for topic in [
      "METER beats [PICKUP",
      " HOLD chord",
      "UNHOLD",
      "HOLD passing",
      "PARTS",
      "=1/2",
      "R=",
      "VERSES number",
      "||",
    ] {
      expect help.contains(topic)
    }
  })
}

test "a long piece goes on in another table, and its parts are printed to the end" with scenarios {
  with_server(() => {
    connect("a")
    _ = send("a", "VOICE women C4 G5\nVOICE men C3 D3\nMELODY E4:C{" E4".repeat(11)} F4:Bb G4:C\n")
    expect send("a", "ARRANGE\n") == """
               1   2   3   4   5   6   7   8   9   10  11  12
               C   C   C   C   C   C   C   C   C   C   C   C
        women  E4  E4  E4  E4  E4  E4  E4  E4  E4  E4  E4  E4
        men    C3  C3  C3  C3  C3  C3  C3  C3  C3  C3  C3  C3
      {"  "}
               13  14
               Bb  C
        women  F4  G4
        men    D3  C3
      OK arranged

      """
    expect send("a", "FINISH\n")
      == "  women:{" E4".repeat(12)} F4 G4\n  men:{" C3".repeat(12)} D3 C3\nOK finished\n"
  })
}

test "a range can be changed during revision, but the melody can't" with scenarios {
  with_server(() => {
    connect("a")
    _ = send("a", duet + "ARRANGE\n")
    expect send("a", "MELODY C4\nCLEAR\n") == "ERR the melody was settled by ARRANGE\n".repeat(2)
    expect send("a", "DROP women\n") == "ERR women has the melody\n"
    expect send("a", "VOICE men C3 C3\n").contains("men    C3  .   .\nIMPOSSIBLE at chord 2 (Bb)")
    expect send("a", "FINISH\n")
      == "ERR there are no parts to print while chord 2 can't be reached\n"
    expect send("a", "DROP men\nFINISH\n").ends_with("\n  women: E4 F4 G4\nOK finished\n")
  })
}

test "forbidden parallels and leaps are set while drafting, and changed while revising"
    with scenarios {
  with_server(() => {
    connect("a")
    _ = send("a", duet)
    expect send("a", "FORBID octaves Thirds octaves\n") == "OK no parallel thirds or octaves\n"
    expect send("a", "FORBID ninths\n").starts_with("ERR ninths isn't one of seconds, thirds,")
    expect send("a", "VOICE men A2 C4 leap 1\n") == "OK women C4-G5, men A2-C4 leap 1\n"
    expect send("a", "VOICE men A2 C4 leap -1\n").starts_with("ERR write VOICE")
    _ = send("a", "VOICE men C3 Eb3\n")
    expect send("a", "ARRANGE\n").contains("IMPOSSIBLE at chord 2 (Bb)")
    expect send("a", "FORBID none\n")
      .ends_with("men    C3  D3  Eb3\n  Now allowed: parallel thirds or octaves\nOK arranged\n")
  })
}

test "a pin is sung, and the other notes make way for it" with scenarios {
  with_server(() => {
    connect("a")
    _ = send("a", duet + "ARRANGE\n")
    expect send("a", "PIN men 2 Bb3\n").ends_with("men    C4  Bb3*  Eb3\nOK arranged\n")
    expect send("a", "PIN men 1 G3\nFINISH\n").ends_with("men: G3 Bb3 Eb3\nOK finished\n")
  })
}

test "pins that can't be sung name the first unreachable chord, until they're removed"
    with scenarios {
  with_server(() => {
    connect("a")
    _ = send("a", duet + "VOICE men A2 C4 LEAP 4\nARRANGE\nPIN men 1 C4\n")
    expect send("a", "PIN men 3 Bb2\n") == """
               1    2    3
               C    Bb   Eb
        women  E4   F4   G4
        men    C4*  Bb3  Bb2*
      IMPOSSIBLE at chord 3 (Eb): every way from chord 2 has too wide a leap

      """
    expect send("a", "PIN men 2 E3\n")
      .ends_with("chord 2 (Bb): the pin E3 in men isn't in the chord\n")
    expect send("a", "UNPIN men 2\n").contains("IMPOSSIBLE at chord 3")
    expect send("a", "UNPIN men 1\n").ends_with("OK arranged\n")
  })
}

test "only a lower part's note can be pinned, and a dropped voice takes its pins with it"
    with scenarios {
  with_server(() => {
    connect("a")
    _ = send("a", duet)
    expect send("a", "PIN men 1 C3\n") == "ERR ARRANGE the piece first\n"
    before = send("a", "ARRANGE\n")
    expect send("a", "PIN women 1 G4\n") == "ERR women has the melody\n"
    expect send("a", "PIN tenor 1 G3\n") == "ERR there's no voice called tenor\n"
    expect send("a", "PIN men 4 G3\n") == "ERR the last chord is number 3\n"
    for number in ["0", "-1", "x", "9223372036854775807", "99999999999999999999"] {
      expect send("a", "PIN men {number} G3\n") == "ERR write PIN name chord-number note\n"
    }

    expect send("a", "UNPIN men 1\n") == "ERR that note isn't pinned\n"
    _ = send("a", "PIN men 1 G3\nDROP men\n")
    expect send("a", "VOICE men A2 C4\n") == before
  })
}

const soprano_and_alto = "VOICE soprano C4 G5\nVOICE alto G3 C5\n"
const tune = "MELODY G4:G G4 F#4:D E4:Em D4:Bm G4:Em A4:D B4:G\n"

test "a tenor who turns up late sings above the bass, which keeps its pin" with scenarios {
  with_server(() => {
    _ = send("a", soprano_and_alto + "VOICE bass F2 C4\nFORBID fifths octaves\n{tune}")
    _ = send("a", "ARRANGE\nPIN bass 1 G2\n")
    answer = send("a", "VOICE tenor C3 G4\n")
    expect tables.in_reply(answer).voices == ["soprano", "alto", "tenor", "bass"]
    expect not answer.contains("Now allowed")
    expect answer.contains("\n  bass     G2* ") and answer.ends_with("\nOK arranged\n")
    expect send("a", "FINISH\n") == """
        soprano: G4 G4 F#4 E4 D4 G4 A4 B4
        alto: D4 D4 D4 B3 B3 B3 D4 D4
        tenor: B3 B3 A3 G3 F#3 G3 F#3 G3
        bass: G2 G2 D3 E3 B2 E3 D3 G2
      OK finished

      """
  })
}

test "a choir that's listed from the bass up gives the soprano the melody" with scenarios {
  with_server(() => {
    _ = send("a", "VOICE bass F2 C4\nVOICE tenor C3 G4\nVOICE alto G3 C5\n")
    expect send("a", "VOICE soprano C4 G5\n")
      == "OK soprano C4-G5, alto G3-C5, tenor C3-G4, bass F2-C4\n"
    expect send("a", tune + "ARRANGE\n").ends_with("\nOK arranged\n")
    expect send("a", "FINISH\n").starts_with("  soprano: G4 G4 F#4 E4 D4 G4 A4 B4\n")
  })
}

test "a new voice goes below one with the same middle, and a known one keeps its place"
    with scenarios {
  with_server(() => {
    _ = send("a", soprano_and_alto)
    expect send("a", "VOICE second A3 Bb4\n") == "OK soprano C4-G5, alto G3-C5, second A3-Bb4\n"
    expect send("a", "VOICE mezzo G3 C#5\n")
      == "OK soprano C4-G5, mezzo G3-C#5, alto G3-C5, second A3-Bb4\n"
    expect send("a", "VOICE second C4 A5\n")
      == "OK soprano C4-G5, mezzo G3-C#5, alto G3-C5, second C4-A5\n"

    // The choir is now out of order, and it's the first lower voice that counts.
    expect send("a", "VOICE third A3 E5\n")
      == "OK soprano C4-G5, third A3-E5, mezzo G3-C#5, alto G3-C5, second C4-A5\n"
  })
}

test "a higher voice that joins after ARRANGE doesn't take the melody" with scenarios {
  with_server(() => {
    _ = send("a", soprano_and_alto + tune + "ARRANGE\n")
    answer = send("a", "VOICE treble D4 A5\n")
    expect tables.in_reply(answer).voices == ["soprano", "treble", "alto"]
    expect not answer.contains("Now allowed")
    expect answer.ends_with("\nOK arranged\n")
    expect send("a", "FINISH\n").starts_with("  soprano: G4 G4 F#4 E4 D4 G4 A4 B4\n")
  })
}

test "a director is told when VOICE takes a LEAP off, and only then" with scenarios {
  with_server(() => {
    _ = send("a", soprano_and_alto + "VOICE bass A2 A3 LEAP 5\n{tune}ARRANGE\n")
    wider = send("a", "VOICE bass G2 A3 LEAP 7\n")
    expect tables.in_reply(wider).voices == ["soprano", "alto", "bass"]
      and wider.ends_with("\nOK arranged\n")

    lifted = send("a", "VOICE bass G2 A3\n")
    again = send("a", "VOICE bass G2 A3\n")
    expect tables.in_reply(again).voices == ["soprano", "alto", "bass"]
    expect not wider.contains("Now allowed") and not again.contains("Now allowed")
    expect lifted
      == again.trim_suffix("OK arranged\n") + "  Now allowed: any leap in bass\nOK arranged\n"
  })
}

test "a director is told which parallels FORBID has allowed again" with scenarios {
  with_server(() => {
    connect("a")
    expect send("a", "FORBID octaves thirds fifths\n")
      == "OK no parallel thirds or fifths or octaves\n"
    expect send("a", "FORBID octaves sixths\n")
      == "  Now allowed: parallel thirds or fifths\nOK no parallel sixths or octaves\n"
    expect send("a", "FORBID none\n")
      == "  Now allowed: parallel sixths or octaves\nOK any parallels\n"
  })
}

test "a new key is only tried until it's agreed, and the chords and pins move with it"
    with scenarios {
  with_server(() => {
    connect("a")
    _ = send("a", duet + "ARRANGE\n")
    before = send("a", "PIN men 1 G3\n")
    expect send("a", "KEY +2\n") == """
               1    2   3
               D    C   F
        women  F#4  G4  A4
        men    A3*  E3  F3
        Trying 2 semitones up. AGREE adopts it, and ARRANGE goes back.
      OK arranged

      """
    expect send("a", "FINISH\nPIN men 1 D3\n")
      == "ERR AGREE to the new key, or go back with ARRANGE\n".repeat(2)
    expect send("a", "ARRANGE\n") == before
    expect send("a", "AGREE\n") == "ERR try a KEY first\n"

    _ = send("a", "KEY 5\nKEY 2\nHELP\nAGREE\nPIN men 2 C4\n")
    expect send("a", "KEY 0\n").contains("women  E4   F4    G4\n  men    G3*  Bb3*")
    expect send("a", "ARRANGE\nFINISH\n")
      .ends_with("women: F#4 G4 A4\n  men: A3 C4 F3\nOK finished\n")
  })
}

test "a shift of key brings a melody into range" with scenarios {
  with_server(() => {
    connect("a")
    expect send("a", duet + "VOICE women C4 F4\nARRANGE\n")
      .ends_with("IMPOSSIBLE at chord 3 (Eb): the melody's G4 is out of range for women\n")
    expect send("a", "KEY -1\n")
      .ends_with("chord 3 (D): the melody's F#4 is out of range for women\n")
    expect send("a", "KEY -25\n") == "ERR a shift is a number of semitones, from -24 to +24\n"
    expect send("a", "KEY -2\nAGREE\nFINISH\n").contains("women: D4 Eb4 F4\n")
  })
}

test "there's nothing to arrange without a voice and a melody" with scenarios {
  with_server(() => {
    connect("a")
    expect send("a", "ARRANGE\n") == "ERR declare a VOICE first\n"
    _ = send("a", "VOICE all C4 C5\n")
    expect send("a", "ARRANGE\n") == "ERR submit a MELODY first\n"
    expect send("a", "FINISH\n") == "ERR ARRANGE the piece first\n"
  })
}

test "directors who talk at once each have their own choir" with scenarios {
  with_server(() => {
    for i in 0..3 { connect("{i}") }
    replies = simulate(only: [], () => tasks.map_index(3, i => send("{i}", "VOICE v{i} C3 C5\n")))
    expect replies == ["OK v0 C3-C5\n", "OK v1 C3-C5\n", "OK v2 C3-C5\n"]
  })
}

test "directors who revise at once each get their own key and pins" with scenarios {
  with_server(() => {
    scripts = ["PIN men 1 G3\n", "KEY 2\nAGREE\n", "KEY 2\nARRANGE\n"]
    replies = simulate(only: [], () => tasks.map_index(3, i => {
      write_bytes_until("{i}", "{duet}ARRANGE\n{scripts[i]}FINISH\n", 10s, got => got.is_closed())
        .bytes()
        .utf8_lossy()
    }))

    expect replies[0].ends_with("women: E4 F4 G4\n  men: G3 D3 Eb3\nOK finished\n")
    expect replies[1].ends_with("women: F#4 G4 A4\n  men: D3 E3 F3\nOK finished\n")
    expect replies[2].ends_with("women: E4 F4 G4\n  men: C3 D3 Eb3\nOK finished\n")
  })
}

fn rehearse(connection: Str, seed: u64, next_order: fn(edit random.Rng, Director) -> Order) {
  var rng = random.new(seed), leader = Director {}
  connect(connection)
  for _ in 0..30 {
    order = next_order(edit rng, leader)
    leader.hear(order, send(connection, "{order.line()}\n"))
  }

  leader.hear(:finish, send(connection, "FINISH\n"))
}

test "directors who use the same names at once are each answered as if alone" (seed: u64)
    with scenarios {
  set_time_limit(120s)
  with_server(() => {
    _ = tasks.map_index(3, i => rehearse("{i}", seed +% u64(i), rehearsal.next_order))
  })
}

test "directors who talk at once each have their own rhythm, meter and holds" (seed: u64)
    with scenarios {
  set_time_limit(120s)
  with_server(() => {
    _ = tasks.map_index(3, i => rehearse("{i}", seed +% u64(i), rehearsal.next_order_with_rhythm))
  })
}

test "directors who talk at once each have their own number of verses" (seed: u64) with scenarios {
  set_time_limit(120s)
  with_server(() => {
    _ = tasks.map_index(3, i => rehearse("{i}", seed +% u64(i), rehearsal.next_order_with_verses))
  })
}

test "a director who hangs up leaves nothing for the next" with scenarios {
  with_server(() => {
    connect("a")
    fresh = send("a", duet + "ARRANGE\n")
    _ = send("a", "FORBID thirds\nPIN men 1 G3\nKEY 2\nAGREE\nPIN men 2")
    scenarios.close("a")
    connect("a")
    expect send("a", duet + "ARRANGE\n") == fresh
  })
}

test "no part of a line that's too long is carried out" with scenarios {
  with_server(() => {
    connect("a")
    _ = send("a", duet + "ARRANGE\n")
    before = send("a", "PIN men 1 G3\n")
    for line in [
      "DROP men".pad_end(16_385),
      " ".repeat(16_385) + "DROP men",
      "DROP men".pad_start(100_000),
    ] {
      expect send("a", "{line}\n") == "ERR that line is too long\n"
    }

    expect send("a", "ARRANGE".pad_end(16_384) + "\n") == before
  })
}

test "a line that can't be read changes nothing, at any stage" with scenarios {
  (opening, next) =
    each(("", "ARRANGE"), ("ARRANGE\nPIN men 1 G3\n", "FINISH"), ("ARRANGE\nKEY 2\n", "AGREE"))
  with_server(() => {
    for connection in ["careful", "careless"] {
      connect(connection)
      _ = send(connection, duet + opening)
    }

    expect send("careless", "x".repeat(20_000) + "\n\u{1b}[A\n\n").count("ERR ") == 2
    expect send("careless", "{next}\n") == send("careful", "{next}\n")
  })
}

test "a director may think for up to an hour" with scenarios {
  with_server(() => {
    connect("a")
    wait(59m)
    expect send("a", "HELP\n").starts_with("  VOICE name low high")
    wait(61m)
    expect send("a", "") == "BYE you were silent for too long\n"
  })
}

test "a director may stop to think in the middle of a line" with scenarios {
  with_server(() => {
    connect("a")
    _ = send("a", duet + "ARRANGE\nPIN men 2 ")
    wait(2m)
    expect send("a", "Bb3\n").ends_with("men    C4  Bb3*  Eb3\nOK arranged\n")
  })
}

// Sends a dialogue's last lines, and returns all that the server has still to say.
fn hear_out(connection: Str, text: Str) -> Text {
  write_bytes_until(connection, text, 10s, got => got.is_closed()).bytes().utf8_lossy()
}

test "a pause of under an hour changes nothing, wherever in the dialogue it comes" (seed: u64)
    with scenarios {
  set_time_limit(120s)
  var rng = random.new(seed)
  dialogue = "{duet}ARRANGE\nPIN men 1 G3\n{"x".repeat(20_000)}\nKEY 2\nAGREE\nFINISH\n"

  // It's cut among the first commands, in the line that's too long, or among the last commands.
  cut = [0, 17_000, dialogue.size - 100][rng.below(3)] + rng.below(100)
  pause = Duration.from_seconds(rng.below(59 * 60))
  with_server(() => {
    start = send("slow", dialogue[..cut])
    wait(pause)
    expect start + hear_out("slow", dialogue[cut..]) == hear_out("quick", dialogue)
  })
}

test "a pause of under an hour in reading the replies loses none of them" with scenarios {
  pause = each(2m, 59m)
  requests = "{duet}ARRANGE\n{"HELP\n".repeat(200)}"  // The replies are more than a socket holds.
  with_server(() => {
    start = write_bytes("slow", requests, 0s).bytes().utf8_lossy()
    wait(pause)
    expect start + hear_out("slow", "FINISH\n") == hear_out("quick", "{requests}FINISH\n")
  })
}

test "a director who stops for over an hour is let go, even in the middle of a line"
    with scenarios {
  with_server(() => {
    _ = send("a", duet + "ARRA")
    wait(61m)
    expect send("a", "") == "BYE you were silent for too long\n"
  })
}

// Sends text on a new connection, closes the sending side, and returns all that comes back.
fn send_file(text: Str) -> Text {
  fakes.send_request(scenarios.port, text, half_close: true, read_delay_ms: 0).0
}

test "a file that ends in FINISH with no newline gets its parts" with scenarios {
  with_server(() => {
    expect send_file("VOICE s C4 G5\nVOICE a G3 C5\nMELODY E4:C D4:G\nARRANGE\nFINISH")
      .ends_with("\n  s: E4 D4\n  a: C4 G3\nOK finished\n")
  })
}

fn check_last_line(file: Str) { expect send_file(file) == send_file(file + "\n") }

test "wherever a file is cut, it's answered as if it ended in a newline" (seed: u64)
    with scenarios {
  set_time_limit(120s)
  var rng = random.new(seed), file = "{duet}ARRANGE\n"
  for _ in 0..3 {
    file.add(rehearsal.next_order(edit rng, Director { stage: :revising }).line())
    file.add(["\n", "\r\n", " \n\n"][rng.below(3)])
  }

  with_server(() => check_last_line(file[..rng.below(file.size + 1)]))
}

test "that holds for a last line that's blank, isn't text, or is around the longest allowed"
    with scenarios {
  set_time_limit(120s)
  lines = ["", " ", "\u{1b}[A", "CLEAR\r"]
    + [5, 16_383, 16_384, 16_385, 100_000].map(size => "CLEAR".pad_end(size))
  with_server(() => {
    for line in lines {
      check_last_line("VOICE s C4 G5\n{line}")
      check_last_line("VOICE s C4 G5\n{line}\r")
    }
  })
}

// The listener reports this as it does a close, though there's more than a last line left to read.
test "nothing in a web browser's request is answered" with scenarios {
  path = "a".repeat(each(0, 20_000))
  with_server(() => {
    expect send_file("POST /{path} HTTP/1.1\r\nHost: x\r\n\r\nHELP") == reply.greeting
  })
}

test "a shutdown doesn't end a line" with scenarios {
  with_server(() => {
    _ = send("a", "CLEAR")
    send_sigterm()
    expect not send("a", "").contains("OK")
  })
}

test "a shutdown doesn't wait for an idle director" with scenarios {
  with_server(() => {
    connect("a")
    since = checkpoint()
    send_sigterm()
    expect since.exit_codes() == [0]
    expect checkpoint().at - since.at < 1000
    expect send("a", "") == "BYE the server is stopping\n"
  })
}
