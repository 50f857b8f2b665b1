// Finds the best arrangement, by keeping the cheapest way to reach each voicing of each step.
import ./piece { Piece }
import ./rules { Voicing }
import ./taste

// A way to sing the first few steps. Paths share their beginnings, and those that lead nowhere
// are freed, so a long melody takes little more memory than a short one.
type Path { last: Voicing, earlier: Frozen<Path>?, cost: Int }

// Returns a voicing for each step. If the piece is impossible, the list stops just before the first
// step that can't be reached.
pub fn arrange(piece: Piece) -> List<Voicing> {
  var paths = List<Frozen<Path>>()
  for at in 0..piece.melody.size {
    longer = extend(piece, at, paths)
    if longer.is_empty() { break }
    paths = longer
  }

  cheapest = paths.first() else return []
  cheapest.voicings()
}

// Returns the cheapest path to each voicing that can be reached at this step, cheapest first.
fn extend(piece: Piece, at: Size, paths: [Frozen<Path>]) -> List<Frozen<Path>> {
  var longer = List<Frozen<Path>>()
  for voicing in rules.voicings(piece, at) {
    sound = taste.sound_cost(piece, at, voicing)
    if at == 0 {
      longer.push(Frozen.of(Path { last: voicing, earlier: none, cost: sound }))
    } else if best_approach(piece, paths, voicing) is some((index, cost)) {
      longer.push(Frozen.of(Path { last: voicing, earlier: paths[index], cost: cost + sound }))
    }
  }

  longer.sort_by_int(path => path.cost)
  longer
}

// Returns the index of the best path from which to move to this voicing, and the cost of getting
// there. The paths have to be in order of cost.
fn best_approach(piece: Piece, paths: [Frozen<Path>], voicing: Voicing) -> (Size, Int)? {
  var best: (Size, Int)? = none
  for index, path in paths {
    if best is some((_, lowest)) and path.cost >= lowest { break }
    cost = path.cost + taste.motion_cost(path.last, voicing)
    if best is some((_, lowest)) and cost >= lowest { continue }
    if rules.may_follow(piece, path.last, voicing) { best = (index, cost) }
  }

  best
}

fn Path.voicings(self) -> List<Voicing> {
  earlier = @earlier else return [@last]
  earlier.voicings() + [@last]
}
