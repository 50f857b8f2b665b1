import ./samples
import ./search

const trio = "VOICE a C4 G5\nVOICE b G3 C5\nVOICE c C3 E4\nMELODY G4:C A4:Dm\nARRANGE\n"

fn obstacle(changes: Str) -> Text {
  piece = samples.piece(trio + changes)
  explain(piece, search.arrange(piece).size)
}

expect obstacle("VOICE a C4 G4") == "the melody's A4 is out of range for a"
expect obstacle("VOICE c C3 C3") == "none of its notes is in range for c"
expect obstacle("PIN b 2 F#4") == "the pin F#4 in b isn't in the chord"
expect obstacle("PIN b 2 F3") == "the pin F3 in b is out of range"
expect obstacle("PIN b 1 C5") == "the parts would have to cross"
expect obstacle("PIN b 1 G3\nPIN c 1 C4") == "the parts would have to cross"

expect obstacle("PIN c 1 C3\nPIN c 2 D3\nFORBID fifths")
  == "every way from chord 1 has a forbidden parallel"

expect obstacle("VOICE c C3 E4 LEAP 0") == "every way from chord 1 has too wide a leap"

expect obstacle("VOICE c C3 D3 LEAP 2\nFORBID fifths")
  == "every way from chord 1 has a forbidden parallel or too wide a leap"

expect obstacle("HOLD 2") == "every way from chord 1 has a move during a hold"
expect obstacle("HOLD 2\nPIN b 2 F#4") == "the pin F#4 in b isn't in the chord"

expect obstacle("VOICE c C3 D3 LEAP 2\nFORBID fifths\nHOLD 2")
  == "every way from chord 1 has a forbidden parallel or too wide a leap or a move during a hold"
