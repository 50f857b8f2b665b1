import random
import ./arrangement { Arrangement }
import ./model { chords, written }
import ./samples

const trio = "VOICE a C4 G5\nVOICE b G3 C5\nVOICE c C3 E4\nMELODY G4:C A4:Dm\nARRANGE\n"

fn obstacle(changes: Str) -> Text {
  blocked = Arrangement(samples.piece(trio + changes))
  explain(blocked.piece, blocked.blockage() else panic("the piece can be sung"))
}

expect obstacle("VOICE a C4 G4") == "the melody's A4 is out of range for a"
expect obstacle("VOICE c C3 C3") == "none of its notes is in range for c"
expect obstacle("PIN b 2 F#4") == "the pin F#4 in b isn't in the chord"
expect obstacle("PIN b 2 F3") == "the pin F3 in b is out of range"
expect obstacle("PIN b 1 C5") == "the parts would have to cross"
expect obstacle("PIN b 1 G3\nPIN c 1 C4") == "the parts would have to cross"

expect obstacle("PIN c 1 C3\nPIN c 2 D3\nFORBID fifths")
  == "every way from chord 1 has a forbidden parallel"

expect obstacle("VOICE c C3 E4 LEAP 0") == "every way from chord 1 has too wide a leap"

expect obstacle("VOICE c C3 D3 LEAP 2\nFORBID fifths")
  == "every way from chord 1 has a forbidden parallel or too wide a leap"

expect obstacle("HOLD 2") == "every way from chord 1 has a move during a hold"
expect obstacle("HOLD 2\nPIN b 2 F#4") == "the pin F#4 in b isn't in the chord"

expect obstacle("VOICE c C3 D3 LEAP 2\nFORBID fifths\nHOLD 2")
  == "every way from chord 1 has a forbidden parallel or too wide a leap or a move during a hold"

test "the parts have to cross just when a step has no voicing" (seed: u64) {
  var rng = random.new(seed), script = "VOICE v0 C0 B8\n"
  lower_parts = rng.below(5)
  for part in 1..=lower_parts { script.add("VOICE v{part} C0 C0\n") }
  for part in 1..=lower_parts {
    low = 60 - 2 * part + rng.below(8)
    script.add("VOICE v{part} {written(low)} {written(low + 4)}\n")
  }

  piece =
    samples.piece("{script}MELODY {written(60 + rng.below(12))}:{chords[rng.below(chords.size)].0}")
  expect must_cross(piece, 0) == rules.voicings(piece, 0).is_empty()
}
