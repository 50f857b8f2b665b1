// The model borrows these costs, so it wouldn't notice if they stopped favoring small steps, or the
// bass that a chord names.
import ./samples { full_choir, reply_to }

test "in every lower part, up or down, a smaller step costs less" {
  before: Voicing = [84, 72, 60, 48]
  (part, direction) = (each(1..4), each(-1, 1))
  costs = List.filled_by(25, distance => {
    step_cost(part, before[part], Pitch(before[part] + direction * distance))
  })

  expect costs[0] == 0
  for distance in 1..25 { expect costs[distance] > costs[distance - 1] }
}

// The bass's row in the quartet's reply to the last of these lines.
fn bass_after(script: Str) -> Text {
  answer = reply_to("{full_choir}FORBID fifths octaves\n{script}")
  expect answer.ends_with("\nOK arranged\n")
  rows = answer.lines().filter_map(line => line.strip_prefix("  bass "))
  rows.flat_map(row => row.words().list()).join(" ")
}

test "the bass takes the note after a slash when the melody has it too" {
  expect bass_after("MELODY A4:F G4:F/G G4:C\nARRANGE") == "F2 G2 C3"
  expect bass_after("MELODY A4:F G4:F/G G4:C\nARRANGE\nKEY +2") == "G2 A2 D3"
  expect bass_after("MELODY E5:C D5:C/D D5:G\nARRANGE") == "C3 D3 G3"
  expect bass_after("MELODY E4:C F4:Dm7/G G4 F4 E4:C\nARRANGE") == "C3 G2 G2 G2 C3"
}

test "that note yields to a pin, a range or a forbidden parallel" {
  cadence = "MELODY A4:F G4:F/G G4:C\nARRANGE\n"
  expect bass_after(cadence + "PIN bass 2 A2") == "F2 A2* C3"
  expect bass_after(cadence + "PIN bass 2 A2\nUNPIN bass 2") == "F2 G2 C3"
  expect bass_after(cadence + "VOICE bass A2 F3") == "F3 C3 C3"

  descent = "MELODY A4:Am G4:Am/G F4:F\nARRANGE\n"
  expect bass_after(descent) == "A2 A2 F2"
  expect bass_after(descent + "FORBID none") == "A2 G2 F2"
}

test "it yields to a leap or a hold too" {
  expect bass_after("VOICE bass F2 C4 LEAP 0\nMELODY A4:F G4:F/G A4:F\nARRANGE").count("G") == 0
  expect bass_after("MELODY A4:F G4:F/G G4:C\nARRANGE\nHOLD 2").count("G") == 0
}
