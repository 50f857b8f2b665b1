import ./samples { full_choir, hymn }

fn part(voicings: [Voicing], index: Size) -> List<Int> { voicings.map(each => Int(each[index])) }

test "a hymn gets whole chords, a firm bass and smooth inner parts" {
  piece = samples.piece(full_choir + hymn)
  voicings = arrange(piece)
  expect part(voicings, 0) == piece.melody.map(step => Int(step.note.pitch))
  expect voicings[0][3] % 12 == 7 and voicings[15][3] % 12 == 2
  for at, voicing in voicings {
    expect Set.of(voicing.map(pitch => pitch % 12)).size == 3
    for inner in 1..=2 {
      if at > 0 { expect (voicing[inner] - voicings[at - 1][inner]).abs() <= 5 }
    }
  }
}

test "a lone lower part holds its note under a repeated chord" {
  piece = samples.piece("VOICE all C4 G5\nVOICE men F2 B3\nMELODY E4:C F4 E4")
  expect part(arrange(piece), 1) == [48, 48, 48]
}

test "the lowest part takes the note after a slash if it can, and does without if it can't" {
  melody = "MELODY E4:C E4:C/G E4:C"
  expect arrange(samples.piece(full_choir + melody))[1][3] % 12 == 7
  expect part(arrange(samples.piece("VOICE a C4 G5\nVOICE b C3 D3\n" + melody)), 1) == [48, 48, 48]
}

test "it stops before the first step that can't be sung" {
  choir = "VOICE a C4 G5\nVOICE b C4 D4\n"
  expect arrange(samples.piece(choir + "MELODY E4:C E4:E E4:C")) == [[64, 60]]  // no note in range
  expect arrange(samples.piece(choir + "MELODY E4:C C4:G")) == [[64, 60]]  // b would be above a
  expect arrange(samples.piece(choir + "MELODY A5:F E4:C")).is_empty()  // the melody is too high
}

test "one voice just sings the melody" {
  expect arrange(samples.piece("VOICE all C4 G5\nMELODY E4:C F4")) == [[64], [65]]
}

test "a forbidden parallel is avoided, even at the price of a leap" {
  script = "VOICE a C4 G5\nVOICE b A2 D3\nMELODY G4:C A4:Dm\n"
  expect part(arrange(samples.piece(script + "FORBID octaves")), 1) == [48, 50]
  expect part(arrange(samples.piece(script + "FORBID fifths")), 1) == [48, 45]
}

test "held fifths and fifths in contrary motion aren't parallel" {
  rules = "VOICE a C4 G5\nFORBID fifths\n"
  expect arrange(samples.piece(rules + "VOICE b C3 C3\nMELODY G4:C G4")).size == 2
  expect arrange(samples.piece(rules + "VOICE b C3 D3\nMELODY G5:C A4:D")).size == 2
  expect arrange(samples.piece(rules + "VOICE b C3 D3\nMELODY G4:C A4:D")).size == 1
}

test "an uncertain bass never leaps further than it can" {
  piece = samples.piece(full_choir + hymn + "DROP tenor\nVOICE bass A2 A3 LEAP 2")
  bass = part(arrange(piece), 2)
  expect bass.size == 16
  for at in 1..16 { expect (bass[at] - bass[at - 1]).abs() <= 2 }
}

test "it looks ahead, and gives up a better first chord to reach the second" {
  piece = samples.piece("VOICE a C4 G5\nVOICE b C3 F#3 LEAP 0\nMELODY E4:C E4:E")
  expect part(arrange(piece), 1) == [52, 52]
}

test "it looks no further than a first step that can't be sung, however many choices follow" {
  choir = List.filled_by(8, part => "VOICE v{part} C0 B7\n").join("")
  expect arrange(samples.piece(choir + "MELODY B8:G7 B7")).is_empty()
}
