// Dialogues about pins.
import /src/samples { Dialogue, women_and_men }

test "a pin is sung, and the other notes make way for it" {
  var director = Dialogue(women_and_men + "ARRANGE")
  expect director.ask("PIN men 2 Bb3").ends_with("men    C4  Bb3*  Eb3\nOK arranged\n")
  expect director.ask("PIN men 1 G3\nFINISH").ends_with("men: G3 Bb3 Eb3\nOK finished\n")
}

test "pins that can't be sung name the first unreachable chord, until they're removed" {
  var director = Dialogue(women_and_men + "VOICE men A2 C4 LEAP 4\nARRANGE\nPIN men 1 C4")
  expect director.ask("PIN men 3 Bb2") == """
             1    2    3
             C    Bb   Eb
      women  E4   F4   G4
      men    C4*  Bb3  Bb2*
    IMPOSSIBLE at chord 3 (Eb): every way from chord 2 has too wide a leap

    """
  expect director.ask("PIN men 2 E3")
    .ends_with("chord 2 (Bb): the pin E3 in men isn't in the chord\n")
  expect director.ask("UNPIN men 2").contains("IMPOSSIBLE at chord 3")
  expect director.ask("UNPIN men 1").ends_with("OK arranged\n")
}

test "only a lower part's note can be pinned, and a dropped voice takes its pins with it" {
  var director = Dialogue(women_and_men)
  expect director.ask("PIN men 1 C3") == "ERR ARRANGE the piece first\n"
  before = director.ask("ARRANGE")
  expect director.ask("PIN women 1 G4") == "ERR women has the melody\n"
  expect director.ask("PIN tenor 1 G3") == "ERR there's no voice called tenor\n"
  expect director.ask("PIN men 4 G3") == "ERR the last chord is number 3\n"
  for number in ["0", "-1", "x", "9223372036854775807", "99999999999999999999"] {
    expect director.ask("PIN men {number} G3") == "ERR write PIN name chord-number note\n"
  }

  expect director.ask("UNPIN men 1") == "ERR that note isn't pinned\n"
  _ = director.ask("PIN men 1 G3\nDROP men")
  expect director.ask("VOICE men A2 C4") == before
}
