// Dialogues about trying a key, and agreeing to it.
import /src/samples { Dialogue, two_voices }

test "a key that can't be sung can be agreed, and left again" {
  var director = Dialogue("{two_voices}MELODY E4:C G5\nARRANGE")
  for line in ["KEY +2", "AGREE"] {
    expect director.ask(line)
      .ends_with("\nIMPOSSIBLE at chord 2 (D): the melody's A5 is out of range for s\n")
  }

  expect director.ask("FINISH")
    == "ERR there are no parts to print while chord 2 can't be reached\n"
  expect director.ask("KEY 0")
    .contains("\n  Trying the submitted key. AGREE adopts it, and ARRANGE goes back.\n")
  expect director.ask("AGREE\nFINISH") == "  s: E4 G5\n  a: C4 C4\nOK finished\n"
}
