// A way to sing the first few steps of a verse.
import ./approach { Start }
import ./note { Pitch }
import ./piece { Piece }
import ./promises { is_singable }
import ./rules { Voicing }

// Paths share their beginnings, and those that lead nowhere are freed, so a long melody usually
// takes little more memory than a short one.
pub type Path {
  pub readonly last: Voicing,
  earlier: Frozen<Path>?,
  // How many held steps come between `earlier` and `last`. They aren't stored, since no two paths
  // can share one, and a hold would keep every voicing of every step.
  held_steps: Size = 0,
  pub readonly cost: Int,
}

pub Path is Start {
  fn notes(self) -> [Pitch] { @last }
  fn base_cost(self) -> Int { @cost }
}

// A path that starts with this voicing, and has already cost this much.
pub fn Path.new(voicing: Voicing, cost: Int) -> Path { Path { last: voicing, earlier: none, cost } }

pub spec fn Path.sung(self, piece: Piece) -> [Voicing] {
  claim result.size >= 1 and result[result.size - 1] == @last

  earlier = @earlier else return [@last]
  held_on(piece, earlier.sung(piece), @held_steps) + [@last]
}

// These voicings, and then this many steps at which only the melody moves.
spec fn held_on(piece: Piece, sung: [Voicing], steps: Int) -> [Voicing] {
  claim result.size >= sung.size and result[..sung.size] == sung

  if steps <= 0 { return sung }
  before = held_on(piece, sung, steps - 1)
  last = before.last() else return before
  if before.size >= piece.melody.size or last.is_empty() { return before }
  tune = Pitch.of(piece.melody[before.size].note.pitch + piece.key.shift) else return before
  before + [last.with_item_at(0, tune)]
}

// Whether the path keeps every rule, and has this many steps.
pub spec fn Path.sings(self, piece: Piece, steps: Int) -> Bool {
  @last.size == piece.voices.size
    and @sung(piece).size == steps
    and is_singable(piece, @sung(piece))
}

pub spec fn are_singable(piece: Piece, steps: Int, paths: [Frozen<Path>]) -> Bool {
  every path in paths { path.sings(piece, steps) }
}

// The path, and then this voicing at this step. `cost` is that of the whole.
pub fn lengthen(
  piece: Piece,
  at: Size,
  path: Frozen<Path>,
  take voicing: Voicing,
  cost: Int,
) -> Path {
  proved require piece.voices.size > 0 and path.sings(piece, at)
  claim result.last == old voicing and result.sung(piece) == path.sung(piece) + [old voicing]

  if piece.holds.has(at - 1) {
    Path { last: voicing, earlier: path.earlier, held_steps: path.held_steps + 1, cost }
  } else {
    Path { last: voicing, earlier: path, cost }
  }
}

pub fn Path.voicings(self, piece: Piece) -> List<Voicing> {
  claim result == @sung(piece)

  earlier = @earlier else return [@last]
  var voicings = earlier.voicings(piece)
  for done in 0..@held_steps {
    invariant voicings == held_on(piece, earlier.sung(piece), done)

    var held = copy voicings[voicings.size - 1]
    held[0] = Pitch(piece.tune(voicings.size))
    voicings.push(held)
  }

  voicings + [@last]
}

// The path's first step.
pub fn Path.opening(self) -> read Path {
  claim every piece: Piece { result.last == @sung(piece)[0] }

  earlier = @earlier else return self
  earlier.opening()
}
