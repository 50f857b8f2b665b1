// Dialogues about who is singing, and in what order.
import /src/samples { Dialogue }

test "a voice's name is up to 24 letters, digits and hyphens, in either case" {
  var director = Dialogue("")
  expect director.ask("VOICE Alto-2 G3 C5") == "OK alto-2 G3-C5\n"
  expect director.ask("DROP ALTO-2") == "OK no voices\n"
  expect director.ask("VOICE {"a".repeat(24)} G3 C5") == "OK {"a".repeat(24)} G3-C5\n"
  expect director.ask("VOICE {"a".repeat(25)} G3 C5")
    == "ERR a voice's name is up to 24 letters from a to z, digits and hyphens\n"
}
