// Dialogues about who is singing, and in what order.
import /src/samples { Dialogue }
import /src/tables

const soprano_and_alto = "VOICE soprano C4 G5\nVOICE alto G3 C5\n"
const tune = "MELODY G4:G G4 F#4:D E4:Em D4:Bm G4:Em A4:D B4:G\n"

test "a director declares, changes and drops voices" {
  var director = Dialogue("VOICE soprano C4 G5")
  expect director.ask("VOICE bass G2 C4") == "OK soprano C4-G5, bass G2-C4\n"
  expect director.ask("VOICE soprano D4 Eb5") == "OK soprano D4-Eb5, bass G2-C4\n"
  expect director.ask("DROP soprano") == "OK bass G2-C4\n"
}

test "a choir has at most eight voices" {
  var director = Dialogue("")
  for i in 0..8 { expect director.ask("VOICE v{i} C3 C5").starts_with("OK") }
  expect director.ask("VOICE v8 C3 C5") == "ERR a choir can have at most 8 voices\n"
  expect director.ask("VOICE v7 C3 C4").ends_with("v7 C3-C4\n")
}

test "a voice's name is up to 24 letters, digits and hyphens, in either case" {
  var director = Dialogue("")
  expect director.ask("VOICE Alto-2 G3 C5") == "OK alto-2 G3-C5\n"
  expect director.ask("DROP ALTO-2") == "OK no voices\n"
  expect director.ask("VOICE {"a".repeat(24)} G3 C5") == "OK {"a".repeat(24)} G3-C5\n"
  expect director.ask("VOICE {"a".repeat(25)} G3 C5")
    == "ERR a voice's name is up to 24 letters from a to z, digits and hyphens\n"
}

test "a choir that's listed from the bass up gives the soprano the melody" {
  var director = Dialogue("VOICE bass F2 C4\nVOICE tenor C3 G4\nVOICE alto G3 C5")
  expect director.ask("VOICE soprano C4 G5")
    == "OK soprano C4-G5, alto G3-C5, tenor C3-G4, bass F2-C4\n"
  expect director.ask(tune + "ARRANGE").ends_with("\nOK arranged\n")
  expect director.ask("FINISH").starts_with("  soprano: G4 G4 F#4 E4 D4 G4 A4 B4\n")
}

test "a new voice goes below one with the same middle, and a known one keeps its place" {
  var director = Dialogue(soprano_and_alto)
  expect director.ask("VOICE second A3 Bb4") == "OK soprano C4-G5, alto G3-C5, second A3-Bb4\n"
  expect director.ask("VOICE mezzo G3 C#5")
    == "OK soprano C4-G5, mezzo G3-C#5, alto G3-C5, second A3-Bb4\n"
  expect director.ask("VOICE second C4 A5")
    == "OK soprano C4-G5, mezzo G3-C#5, alto G3-C5, second C4-A5\n"

  // The choir is now out of order, and it's the first lower voice that counts.
  expect director.ask("VOICE third A3 E5")
    == "OK soprano C4-G5, third A3-E5, mezzo G3-C#5, alto G3-C5, second C4-A5\n"
}

test "a tenor who turns up late sings above the bass, which keeps its pin" {
  var director = Dialogue(soprano_and_alto + "VOICE bass F2 C4\nFORBID fifths octaves\n{tune}")
  _ = director.ask("ARRANGE\nPIN bass 1 G2")
  answer = director.ask("VOICE tenor C3 G4")
  expect tables.in_reply(answer).voices == ["soprano", "alto", "tenor", "bass"]
  expect not answer.contains("Now allowed")
  expect answer.contains("\n  bass     G2* ") and answer.ends_with("\nOK arranged\n")
  expect director.ask("FINISH") == """
      soprano: G4 G4 F#4 E4 D4 G4 A4 B4
      alto: D4 D4 D4 B3 B3 B3 D4 D4
      tenor: B3 B3 A3 G3 F#3 G3 F#3 G3
      bass: G2 G2 D3 E3 B2 E3 D3 G2
    OK finished

    """
}

test "a higher voice that joins after ARRANGE doesn't take the melody" {
  var director = Dialogue(soprano_and_alto + tune + "ARRANGE")
  answer = director.ask("VOICE treble D4 A5")
  expect tables.in_reply(answer).voices == ["soprano", "treble", "alto"]
  expect not answer.contains("Now allowed")
  expect answer.ends_with("\nOK arranged\n")
  expect director.ask("FINISH").starts_with("  soprano: G4 G4 F#4 E4 D4 G4 A4 B4\n")
}

test "a director is told when VOICE takes a LEAP off, and only then" {
  var director = Dialogue(soprano_and_alto + "VOICE bass A2 A3 LEAP 5\n{tune}ARRANGE")
  wider = director.ask("VOICE bass G2 A3 LEAP 7")
  expect tables.in_reply(wider).voices == ["soprano", "alto", "bass"]
    and wider.ends_with("\nOK arranged\n")

  lifted = director.ask("VOICE bass G2 A3")
  again = director.ask("VOICE bass G2 A3")
  expect tables.in_reply(again).voices == ["soprano", "alto", "bass"]
  expect not wider.contains("Now allowed") and not again.contains("Now allowed")
  expect lifted
    == again.trim_suffix("OK arranged\n") + "  Now allowed: any leap in bass\nOK arranged\n"
}
