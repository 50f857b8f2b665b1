// Finds the best arrangement, by keeping the cheapest way to reach each voicing of each step.
import ./approach { Starts }
import ./piece { Piece }
import ./promises { is_fit_move, is_fit_voicing, is_longest, is_singable }
import ./rules { Voicing }
import ./taste

// A way to sing the first few steps. Paths share their beginnings, and those that lead nowhere
// are freed, so a long melody usually takes little more memory than a short one.
pub type Path { pub readonly last: Voicing, earlier: Frozen<Path>?, pub readonly cost: Int }

spec fn Path.sung(self) -> [Voicing] {
  claim result.size >= 1 and result[result.size - 1] == @last

  earlier = @earlier else return [@last]
  earlier.sung() + [@last]
}

// Each path is a singable start of this many steps.
spec fn are_singable(piece: Piece, steps: Int, paths: [Frozen<Path>]) -> Bool {
  every path in paths {
    path.sung().size == steps and is_singable(piece, path.sung())
  }
}

spec fn reaches(paths: [Frozen<Path>], voicing: Voicing) -> Bool {
  any path in paths { path.last == voicing }
}

// Wherever a singable arrangement could be after this many steps, one of the paths is there too.
spec fn miss_nothing(piece: Piece, steps: Int, paths: [Frozen<Path>]) -> Bool {
  every rival: List<Voicing> {
    if 0 < steps <= rival.size and is_singable(piece, rival) { reaches(paths, rival[steps - 1]) }
  }
}

spec fn can_approach(piece: Piece, is_held: Bool, paths: [Frozen<Path>], voicing: Voicing) -> Bool {
  any path in paths { is_fit_move(piece, is_held, path.last, voicing) }
}

// Returns a voicing for each step. If the piece is impossible, the list stops just before the first
// step that can't be reached.
pub fn arrange(piece: Piece) -> List<Voicing> {
  claim is_singable(piece, result)
  claim is_longest(piece, result.size)

  var paths = List<Frozen<Path>>()
  for at in 0..piece.melody.size {
    // This is why a dead end really is one: no way of getting this far has been thrown away.
    invariant are_singable(piece, at, paths) and miss_nothing(piece, at, paths)

    longer = extend(piece, at, paths)
    if longer.is_empty() { break }
    paths = longer
  }

  cheapest = paths.first() else return []
  cheapest.voicings()
}

// Returns the cheapest path to each voicing that can be reached at this step, cheapest first.
fn extend(piece: Piece, at: Size, paths: [Frozen<Path>]) -> List<Frozen<Path>> {
  proved require at < piece.melody.size
  proved require are_singable(piece, at, paths) and miss_nothing(piece, at, paths)
  claim are_singable(piece, at + 1, result)
  claim miss_nothing(piece, at + 1, result)

  var longer = List<Frozen<Path>>()
  is_held = piece.holds.has(at)
  starts = Starts(piece, paths)
  voicings = rules.voicings(piece, at)
  for done, voicing in voicings {
    // Every path that's kept is singable, and every voicing that can be reached gets one.
    invariant are_singable(piece, at + 1, longer)
    invariant every seen in voicings[..done] {
      if at == 0 or can_approach(piece, is_held, paths, seen) { reaches(longer, seen) }
    }

    sound = taste.sound_cost(piece, at, voicing)
    if at == 0 {
      longer.push(Frozen.of(Path { last: voicing, earlier: none, cost: sound }))
    } else if starts.best_approach(piece, is_held, voicing) is some(best) {
      longer.push(Frozen.of(Path {
        last: voicing,
        earlier: paths[best.index],
        cost: best.cost + sound,
      }))
    }
  }

  longer.sort_by_int(path => path.cost)
  longer
}

fn Path.voicings(self) -> List<Voicing> {
  claim result == @sung()

  earlier = @earlier else return [@last]
  earlier.voicings() + [@last]
}
