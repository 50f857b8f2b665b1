// Dialogues about printing the table and the parts.
import /src/samples { Dialogue, reply_to, two_voices }

test "a long piece goes on in another table, and its parts are printed to the end" {
  var director =
    Dialogue("VOICE women C4 G5\nVOICE men C3 D3\nMELODY E4:C{" E4".repeat(11)} F4:Bb G4:C")
  expect director.ask("ARRANGE") == """
             1   2   3   4   5   6   7   8   9   10  11  12
             C   C   C   C   C   C   C   C   C   C   C   C
      women  E4  E4  E4  E4  E4  E4  E4  E4  E4  E4  E4  E4
      men    C3  C3  C3  C3  C3  C3  C3  C3  C3  C3  C3  C3
    {"  "}
             13  14
             Bb  C
      women  F4  G4
      men    D3  C3
    OK arranged

    """
  expect director.ask("FINISH")
    == "  women:{" E4".repeat(12)} F4 G4\n  men:{" C3".repeat(12)} D3 C3\nOK finished\n"
}

test "every part has the melody's lengths and rests, in lowest terms" {
  var director = Dialogue(two_voices)
  expect director.ask("MELODY R=2/4 G4:C=4/2 R R=3/2") == "OK 1 note, ending on G4:C\n"
  expect director.ask("MELODY G4=4/4 A4:F=2/6 R") == "OK 3 notes, ending on A4:F\n"
  expect director.ask("ARRANGE") == reply_to("{two_voices}MELODY G4:C G4 A4:F\nARRANGE")
  expect director.ask("MELODY R") == "ERR the melody was settled by ARRANGE\n"
  expect director.ask("FINISH") == """
      s: R=1/2 G4=2 R R=3/2 G4 A4=1/3 R
      a: R=1/2 C4=2 R R=3/2 C4 F4=1/3 R
    OK finished

    """
}

test "PARTS prints or refuses as FINISH would, and the dialogue goes on" {
  var director = Dialogue("{two_voices}MELODY G4:C=2 R A4:F\nARRANGE")
  lines = "  s: G4=2 R A4\n  a: C4=2 R F4\n"
  expect director.ask("PARTS") == "{lines}OK parts\n"
  expect director.ask("KEY 2\nPARTS") == "ERR AGREE to the new key, or go back with ARRANGE\n"
  expect director.ask("ARRANGE\nPIN a 2 B3\nPARTS")
    == "ERR there are no parts to print while chord 2 can't be reached\n"
  expect director.ask("UNPIN a 2\nFINISH") == "{lines}OK finished\n"
}

test "before ARRANGE, PARTS prints the melody alone, with or without voices" {
  var director = Dialogue(each("", two_voices))
  expect director.ask("MELODY R=1/2\nPARTS") == "ERR submit a MELODY first\n"
  expect director.ask("MELODY Cb4:G=3 B##8\nPARTS") == "  melody: R=1/2 Cb4=3 B##8\nOK parts\n"
}
