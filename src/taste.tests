// The model borrows these costs, so it wouldn't notice if they stopped favoring small steps, or the
// bass that a chord names.
import random
import ./model { pitch_of, written }
import ./samples { full_choir, reply_to }
import ./search
import ./tables

test "in every lower part, up or down, a smaller step costs less" {
  before: Voicing = [84, 72, 60, 48]
  (part, direction) = (each(1..4), each(-1, 1))
  costs = List.filled_by(25, distance => {
    step_cost(part, before[part], Pitch(before[part] + direction * distance))
  })

  expect costs[0] == 0
  for distance in 1..25 { expect costs[distance] > costs[distance - 1] }
}

// The bass's row in the quartet's reply to the last of these lines.
fn bass_after(script: Str) -> Text {
  answer = reply_to("{full_choir}FORBID fifths octaves\n{script}")
  expect answer.ends_with("\nOK arranged\n")
  tables.in_reply(answer).cells_of("bass").join(" ")
}

test "the bass takes the note after a slash when the melody has it too" {
  expect bass_after("MELODY A4:F G4:F/G G4:C\nARRANGE") == "F2 G2 C3"
  expect bass_after("MELODY A4:F G4:F/G G4:C\nARRANGE\nKEY +2") == "G2 A2 D3"
  expect bass_after("MELODY E5:C D5:C/D D5:G\nARRANGE") == "C3 D3 G3"
  expect bass_after("MELODY E4:C F4:Dm7/G G4 F4 E4:C\nARRANGE") == "C3 G2 G2 G2 C3"
}

test "that note yields to a pin, a range or a forbidden parallel" {
  cadence = "MELODY A4:F G4:F/G G4:C\nARRANGE\n"
  expect bass_after(cadence + "PIN bass 2 A2") == "F2 A2* C3"
  expect bass_after(cadence + "PIN bass 2 A2\nUNPIN bass 2") == "F2 G2 C3"
  expect bass_after(cadence + "VOICE bass A2 F3") == "F3 C3 C3"

  descent = "MELODY A4:Am G4:Am/G F4:F\nARRANGE\n"
  expect bass_after(descent) == "A2 A2 F2"
  expect bass_after(descent + "FORBID none") == "A2 G2 F2"
}

test "it yields to a leap or a hold too" {
  expect bass_after("VOICE bass F2 C4 LEAP 0\nMELODY A4:F G4:F/G A4:F\nARRANGE").count("G") == 0
  expect bass_after("MELODY A4:F G4:F/G G4:C\nARRANGE\nHOLD 2").count("G") == 0
}

// Any chord on C, over any bass.
fn slash_chord(edit rng: random.Rng) -> Text {
  suffixes = "m dim aug sus2 sus4 6 m6 7 maj7 m7 m7b5 dim7 7sus4 add9".words().list() + [""]
  "C{suffixes[rng.below(suffixes.size)]}/{written(48 + rng.below(12)).trim_suffix("3")}"
}

// Everyone has at least an octave, and can stay on one note throughout.
test "if nothing's in the way, the lowest part has the slash note whatever the melody" (seed: u64) {
  var rng = random.new(seed), script = ""
  for part in 0..4 + rng.below(2) {
    script.add("VOICE v{part} {written(72 - 8 * part)} {written(83 - 8 * part)}\n")
  }

  name = slash_chord(edit rng)
  bass = pitch_of("{name.cut('/').1 else ""}3") % 12
  for tune in 72..84 {
    piece = samples.piece("{script}MELODY {written(tune)}:{name}{" {written(tune)}".repeat(19)}")
    expect search.arrange(piece).all(voicing => voicing[voicing.size - 1] % 12 == bass)
  }
}

test "the melody makes no difference to how firmly the lowest part is steered there" (seed: u64) {
  var rng = random.new(seed)
  name = slash_chord(edit rng)
  bass = pitch_of("{name.cut('/').1 else ""}2")
  inner = List.filled_by(1 + rng.below(6), _ => Pitch(48 + rng.below(12))).sorted().reversed()
  other = 36 + rng.below(12)
  piece = samples.piece("MELODY C5:{name} C5 C5")

  // The chord's own notes also count toward its balance, which does depend on the melody.
  if piece.role(0, bass) != :bass or piece.role(0, other) is not none { return }
  at = rng.below(3)
  gains = List.filled_by(12, step => {
    upper = [Pitch(60 + step)] + inner
    sound_cost(piece, at, upper + [Pitch(other)]) - sound_cost(piece, at, upper + [Pitch(bass)])
  })

  expect gains.all(gain => gain == gains[0])
}
