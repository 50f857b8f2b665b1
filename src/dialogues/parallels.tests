// Dialogues about forbidding parallels.
import /src/samples { Dialogue, women_and_men }

test "forbidden parallels and leaps are set while drafting, and changed while revising" {
  var director = Dialogue(women_and_men)
  expect director.ask("FORBID octaves Thirds octaves") == "OK no parallel thirds or octaves\n"
  expect director.ask("FORBID ninths").starts_with("ERR ninths isn't one of seconds, thirds,")
  expect director.ask("VOICE men A2 C4 leap 1") == "OK women C4-G5, men A2-C4 leap 1\n"
  expect director.ask("VOICE men A2 C4 leap -1").starts_with("ERR write VOICE")
  _ = director.ask("VOICE men C3 Eb3")
  expect director.ask("ARRANGE").contains("IMPOSSIBLE at chord 2 (Bb)")
  expect director.ask("FORBID none")
    .ends_with("men    C3  D3  Eb3\n  Now allowed: parallel thirds or octaves\nOK arranged\n")
}

test "a director is told which parallels FORBID has allowed again" {
  var director = Dialogue("")
  expect director.ask("FORBID octaves thirds fifths")
    == "OK no parallel thirds or fifths or octaves\n"
  expect director.ask("FORBID octaves sixths")
    == "  Now allowed: parallel thirds or fifths\nOK no parallel sixths or octaves\n"
  expect director.ask("FORBID none")
    == "  Now allowed: parallel sixths or octaves\nOK any parallels\n"
}
