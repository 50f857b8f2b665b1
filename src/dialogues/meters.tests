// Dialogues about meters, and the bars that they make.
import /src/samples { Dialogue, reply_to, two_voices }

test "METER keeps the reason that a piece is impossible" {
  var director = Dialogue("{two_voices}MELODY A4:Am G#4:E A4:Am\nARRANGE")
  for (pin, meter, why) in [
    ("PIN a 2 Db4", "METER 2", "the pin C#4 in a isn't in the chord"),
    ("PIN a 2 B4", "METER 3", "the parts would have to cross"),
  ] {
    expect director.ask(pin).ends_with("\nIMPOSSIBLE at chord 2 (E): {why}\n")
    expect director.ask(meter).ends_with("\nIMPOSSIBLE at chord 2 (E): {why}\n")
  }
}

test "a pickup that isn't a length is refused as the pickup" {
  expect reply_to("METER 3 PICKUP 1/5")
    == "ERR the pickup needs a length like 2 or 3/2: above 0, at most 16, and whole or over 2, 3, 4, 6 or 8\n"
}
