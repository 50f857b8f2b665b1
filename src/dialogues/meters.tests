// Dialogues about meters, and the bars that they make.
import /src/samples { Dialogue, two_voices }

test "METER keeps the reason that a piece is impossible" {
  var director = Dialogue("{two_voices}MELODY A4:Am G#4:E A4:Am\nARRANGE")
  for (pin, meter, why) in [
    ("PIN a 2 Db4", "METER 2", "the pin C#4 in a isn't in the chord"),
    ("PIN a 2 B4", "METER 3", "the parts would have to cross"),
  ] {
    expect director.ask(pin).ends_with("\nIMPOSSIBLE at chord 2 (E): {why}\n")
    expect director.ask(meter).ends_with("\nIMPOSSIBLE at chord 2 (E): {why}\n")
  }
}
