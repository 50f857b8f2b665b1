// Searches a verse by keeping the cheapest path to every voicing of each step.
import ./advance
import ./approach { reaches }
import ./path { Path, are_singable }
import ./piece { Piece }
import ./promises { is_fit_voicing, is_singable }
import ./rules { Voicing }
import ./survey { Progress, Survey }
import ./taste

pub fn survey(piece: Piece) -> Survey {
  proved require not piece.melody.is_empty()
  claim result.is_of(piece)

  progress = follow(piece, openings(piece))
  cheapest = progress.front.first() else return Survey {}
  progress.survey(piece, cheapest)
}

// A path for each way to sing the first step, cheapest first.
pub fn openings(piece: Piece) -> List<Frozen<Path>> {
  proved require not piece.melody.is_empty()
  claim are_singable(piece, 1, result)
  claim every voicing: Voicing {
    if is_fit_voicing(piece, 0, voicing) { reaches(result, voicing) }
  }

  var paths = rules.voicings(piece, 0).map(voicing => {
    Frozen.of(Path(voicing, taste.sound_cost(piece, 0, voicing)))
  })

  paths.sort_by_int(path => path.cost)
  paths
}

// Wherever a singable arrangement that began with one of the openings could be after this many
// steps, one of the paths is there too.
spec fn keep_up_with(
  piece: Piece,
  openings: [Frozen<Path>],
  steps: Int,
  paths: [Frozen<Path>],
) -> Bool {
  every rival: List<Voicing> {
    if 0 < steps <= rival.size and is_singable(piece, rival) and reaches(openings, rival[0]) {
      reaches(paths, rival[steps - 1])
    }
  }
}

// Carries these openings as far into the piece as any can go. They have to be in order of cost.
pub fn follow(piece: Piece, take openings: List<Frozen<Path>>) -> Progress<Frozen<Path>> {
  proved require are_singable(piece, 1, openings)
  claim result.steps() <= piece.melody.size and result.front.is_empty() == (result.steps() == 0)
  claim are_singable(piece, result.steps(), result.front)
  claim keep_up_with(piece, old openings, result.steps(), result.front)
  claim every rival: List<Voicing> {
    if rival.size > 0 and is_singable(piece, rival) and reaches(old openings, rival[0]) {
      rival.size <= result.steps()
    }
  }

  if openings.is_empty() { return Progress {} }
  var least_costs: List<Int> = [openings[0].cost]
  var paths = openings
  for at in 1..piece.melody.size {
    // This is why a dead end really is one: no way of getting this far has been thrown away.
    invariant are_singable(piece, at, paths) and keep_up_with(piece, old openings, at, paths)
    invariant least_costs.size == at

    longer = advance.extend(piece, at, paths, advance.all_candidates(piece, at))
    if longer.is_empty() { break }
    paths = longer
    least_costs.push(paths[0].cost)
  }

  Progress { least_costs, front: paths }
}
