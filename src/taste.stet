// What makes one arrangement better than another, as costs to keep low. A semitone's step costs 1.
// Nothing here can make an arrangement impossible.
import ./chord { Chord, Role }
import ./note { Pitch }
import ./piece { Piece }
import ./rules { Voicing }

// What it costs if nobody sings this note of the chord.
table missing_cost(role: Role) -> Int {
  :third => 40
  :root  => 30
  :added => 24
  :fifth => 8
  :bass  => 0
}

// What it costs for each part after the first that sings it.
table doubling_cost(role: Role) -> Int {
  :bass  => 40
  :added => 12
  :third => 4
  :fifth => 1
  :root  => 0
}

// What it costs in the lowest part, if the chord doesn't name a bass.
table inversion_cost(role: Role?) -> Int {
  some(:root)  => 0
  some(:third) => 12
  else         => 28
}

const wrong_bass_cost = 40
const unison_cost = 5

// The cost of one part's move, which is never negative. The melody's isn't ours to choose.
pub fn step_cost(part: Size, before: Pitch, after: Pitch) -> Int {
  if part == 0 { return 0 }
  distance = (after - before).abs()

  // Each semitone beyond a step costs more, and more again beyond a fifth.
  distance + max(distance - 2, 0) + 2 * max(distance - 7, 0)
}

// The cost of how one step sounds by itself.
pub fn sound_cost(piece: Piece, at: Size, voicing: Voicing) -> Int {
  chord = piece.melody[at].chord
  roles = voicing.map(pitch => piece.role(at, pitch))

  // A piece should begin and end on a firm bass.
  bass_weight = if at == 0 or at == piece.melody.size - 1 { 4 } else { 1 }
  balance_cost(chord, roles)
    + bass_weight * bass_cost(chord, voicing[voicing.size - 1] - piece.key.shift)
    + spacing_cost(voicing)
}

fn balance_cost(chord: Chord, roles: [Role?]) -> Int {
  Role.all.sum(role => {
    if chord.name(role) is none { return 0 }

    // The melody can't stand in for the lowest part, so it doesn't count as a singer of the bass.
    first_part = if role is :bass { 1 } else { 0 }
    singers = roles[first_part..].count(each => each == role)
    if singers > 0 { (singers - 1) * doubling_cost(role) } else { missing_cost(role) }
  })
}

// `pitch` is in the submitted key, as the chord is.
fn bass_cost(chord: Chord, pitch: Int) -> Int {
  name = chord.bass else return inversion_cost(chord.role(pitch))
  if note.pitch_class(name) == pitch.floor_mod(12) { 0 } else { wrong_bass_cost }
}

// Neighbors should be on different notes, and within an octave unless one is the lowest part.
fn spacing_cost(voicing: Voicing) -> Int {
  var total = 0
  for part in 1..voicing.size {
    gap = voicing[part - 1] - voicing[part]
    widest = if part == voicing.size - 1 { 19 } else { 12 }
    total += if gap == 0 { unison_cost } else { 2 * max(gap - widest, 0) }
  }

  total
}
