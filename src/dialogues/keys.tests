// Dialogues about trying a key, and agreeing to it.
import /src/samples { Dialogue, two_voices, women_and_men }

test "a new key is only tried until it's agreed, and the chords and pins move with it" {
  var director = Dialogue(women_and_men + "ARRANGE")
  before = director.ask("PIN men 1 G3")
  expect director.ask("KEY +2") == """
             1    2   3
             D    C   F
      women  F#4  G4  A4
      men    A3*  E3  F3
      Trying 2 semitones up. AGREE adopts it, and ARRANGE goes back.
    OK arranged

    """
  expect director.ask(each("FINISH", "PIN men 1 D3"))
    == "ERR AGREE to the new key, or go back with ARRANGE\n"
  expect director.ask("ARRANGE") == before
  expect director.ask("AGREE") == "ERR try a KEY first\n"

  _ = director.ask("KEY 5\nKEY 2\nHELP\nAGREE\nPIN men 2 C4")
  expect director.ask("KEY 0").contains("women  E4   F4    G4\n  men    G3*  Bb3*")
  expect director.ask("ARRANGE\nFINISH")
    .ends_with("women: F#4 G4 A4\n  men: A3 C4 F3\nOK finished\n")
}

test "a shift of key brings a melody into range" {
  var director = Dialogue("")
  expect director.ask(women_and_men + "VOICE women C4 F4\nARRANGE")
    .ends_with("IMPOSSIBLE at chord 3 (Eb): the melody's G4 is out of range for women\n")
  expect director.ask("KEY -1")
    .ends_with("chord 3 (D): the melody's F#4 is out of range for women\n")
  expect director.ask("KEY -25") == "ERR a shift is a number of semitones, from -24 to +24\n"
  expect director.ask("KEY -2\nAGREE\nFINISH").contains("women: D4 Eb4 F4\n")
}

test "a key that can't be sung can be agreed, and left again" {
  var director = Dialogue("{two_voices}MELODY E4:C G5\nARRANGE")
  for line in ["KEY +2", "AGREE"] {
    expect director.ask(line)
      .ends_with("\nIMPOSSIBLE at chord 2 (D): the melody's A5 is out of range for s\n")
  }

  expect director.ask("FINISH")
    == "ERR there are no parts to print while chord 2 can't be reached\n"
  expect director.ask("KEY 0")
    .contains("\n  Trying the submitted key. AGREE adopts it, and ARRANGE goes back.\n")
  expect director.ask("AGREE\nFINISH") == "  s: E4 G5\n  a: C4 C4\nOK finished\n"
}
