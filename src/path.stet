// Ways to sing the first few steps of a verse.
import ./approach { Start }
import ./note { Pitch }
import ./piece { Piece }
import ./promises { is_fit_move, is_fit_voicing, is_singable }
import ./rules { Voicing }

// One way to get to a voicing. `from` is the index of the shorter path that it continues, and
// `cost` is that of the whole.
pub data Path { last: Voicing, from: Size = 0, cost: Int }

pub Path is Start {
  fn notes(self) -> [Pitch] { @last }
  fn base_cost(self) -> Int { @cost }
}

// Paths of one length. They share their beginnings, and those that lead nowhere are freed, so a
// long melody usually takes little more memory than a short one.
pub type Paths {
  pub readonly front: List<Path>,
  earlier: Box<Paths>? = none,
  // How many held steps come between `earlier` and `front`. They aren't stored, since no two paths
  // can share one, and a hold would keep every voicing of every step.
  held_steps: Size = 0,
}

// Paths of one step.
pub fn Paths.new(take openings: List<Path>) -> Paths { Paths { front: openings } }

pub spec fn Paths.sung(self, piece: Piece, index: Size) -> [Voicing] {
  claim if index < @front.size {
    result.size >= 1 and result[result.size - 1] == @front[index].last
  }

  path = @front.get(index) else return []
  earlier = @earlier else return [path.last]
  held_on(piece, earlier.sung(piece, path.from), @held_steps) + [path.last]
}

// These voicings, and then this many steps at which only the melody moves.
spec fn held_on(piece: Piece, sung: [Voicing], steps: Int) -> [Voicing] {
  claim result.size >= sung.size and result[..sung.size] == sung

  if steps <= 0 { return sung }
  before = held_on(piece, sung, steps - 1)
  last = before.last() else return before
  if before.size >= piece.melody.size or last.is_empty() { return before }
  tune = Pitch.of(piece.melody[before.size].note.pitch + piece.key.shift) else return before
  before + [last.with_item_at(0, tune)]
}

// Whether each path keeps every rule, and has this many steps.
pub spec fn Paths.are_singable(self, piece: Piece, steps: Int) -> Bool {
  every index, path in @front {
    path.last.size == piece.voices.size
      and @sung(piece, index).size == steps
      and is_singable(piece, @sung(piece, index))
  }
}

// Whether each of the longer paths takes one of these on to this step, and keeps every rule.
pub spec fn Paths.lead_to(self, piece: Piece, at: Size, longer: [Path]) -> Bool {
  every path in longer {
    path.from < @front.size
      and is_fit_voicing(piece, at, path.last)
      and is_fit_move(piece, piece.holds.has(at), @front[path.from].last, path.last)
  }
}

// Goes on to this step, where the longer paths are the new front. They keep their order.
pub fn Paths.lengthen(edit self, piece: Piece, at: Size, take longer: List<Path>) {
  require piece.voices.size > 0
  proved require 0 < at < piece.melody.size
  proved require @are_singable(piece, at) and @lead_to(piece, at, longer)
  claim @are_singable(piece, at + 1) and @front.size == (old longer).size
  claim every index, path in old longer { @front[index].last == path.last }

  if piece.holds.has(at - 1) {
    prove every index, path in @front {
      @earlier is some(earlier)
        and @sung(piece, index) == held_on(piece, earlier.sung(piece, path.from), @held_steps + 1)
    }

    renumber(edit longer, @front.map(path => path.from))
    @front = longer
    @held_steps += 1
    prove every index, path in old longer {
      @sung(piece, index) == (old self).sung(piece, path.from) + [path.last]
    }
  } else {
    shorter = replace(edit self, Paths(longer))
    @earlier = Box.of(shorter)
    prove every index, path in old longer {
      @sung(piece, index) == (old self).sung(piece, path.from) + [path.last]
    }
  }

  @free_dead_ends()
}

// Frees the shorter paths that none of these continues.
fn Paths.free_dead_ends(edit self) {
  claim @front.size == (old @front).size
  claim every index, path in old @front { @front[index].last == path.last }
  claim every piece: Piece {
    every index in 0..@front.size { @sung(piece, index) == (old self).sung(piece, index) }
  }

  edit earlier = @earlier else return
  new_indexes = keep_continued(edit earlier.front, @front) else return
  renumber(edit @front, new_indexes)

  // allow(may-not-terminate): it goes back a step each time
  earlier.free_dead_ends()
}

// Keeps just the paths that one of the longer ones continues, and returns where each has gone.
// That's none if they're all kept.
fn keep_continued(edit paths: List<Path>, longer: [Path]) -> List<Size>? {
  claim match result {
    some(indexes) => every path in longer {
      path.from < (old paths).size
        and path.from < indexes.size
        and indexes[path.from] < paths.size
        and paths[indexes[path.from]] == (old paths)[path.from]
    }
    none => paths == old paths
  }

  var is_continued = List.filled(paths.size, false)
  for path in longer { is_continued[path.from] = true }
  if not is_continued.has(false) { return none }

  var indexes = List<Size>()
  for index, path in take replace(edit paths, []) {
    invariant indexes.size == index and every seen in 0..index {
      if is_continued[seen] {
        indexes[seen] < paths.size and paths[indexes[seen]] == (old paths)[seen]
      }
    }

    indexes.push(paths.size)
    if is_continued[index] { paths.push(path) }
  }

  indexes
}

// Has each path continue the one at the index that's given for its `from`.
fn renumber(edit paths: List<Path>, indexes: [Size]) {
  claim paths.size == (old paths).size and every index, path in old paths {
    path.from < indexes.size and paths[index] == Path { ..path, from: indexes[path.from] }
  }

  for edit path in paths { path.from = indexes[path.from] }
}

// What's sung along the path at this index.
pub fn Paths.voicings(self, piece: Piece, index: Size) -> List<Voicing> {
  claim result == @sung(piece, index)

  path = @front[index]
  earlier = @earlier else return [path.last]
  var voicings = earlier.voicings(piece, path.from)
  for done in 0..@held_steps {
    invariant voicings == held_on(piece, earlier.sung(piece, path.from), done)

    var held = copy voicings[voicings.size - 1]
    held[0] = Pitch(piece.tune(voicings.size))
    voicings.push(held)
  }

  voicings + [path.last]
}

// The first step of the path at this index.
pub fn Paths.opening(self, index: Size) -> read Path {
  claim index < @front.size and every piece: Piece { result.last == @sung(piece, index)[0] }

  path = @front[index]
  earlier = @earlier else return path
  earlier.opening(path.from)
}
