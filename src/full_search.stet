// Searches a verse by keeping the cheapest path to every voicing of each step.
import ./advance
import ./approach { reaches }
import ./path { Path, Paths }
import ./piece { Piece }
import ./promises { is_fit_voicing, is_singable }
import ./rules { Voicing }
import ./survey { Progress, Survey }
import ./taste

pub fn survey(piece: Piece) -> Survey {
  proved require not piece.melody.is_empty()
  claim result.is_of(piece)

  progress = follow(piece, openings(piece))
  if progress.steps() == 0 { return Survey {} }
  progress.survey(piece, progress.paths.front, cheapest: 0)
}

// A path for each way to sing the first step, cheapest first.
pub fn openings(piece: Piece) -> Paths {
  proved require not piece.melody.is_empty()
  claim result.are_singable(piece, 1)
  claim every voicing: Voicing {
    if is_fit_voicing(piece, 0, voicing) { reaches(result.front, voicing) }
  }

  var paths = rules.voicings(piece, 0).map(voicing => {
    Path { last: voicing, cost: taste.sound_cost(piece, 0, voicing) }
  })

  paths.sort_by_int(path => path.cost)
  Paths(paths)
}

// Wherever a singable arrangement that began with one of the openings could be after this many
// steps, one of the paths is there too.
spec fn keep_up_with(piece: Piece, openings: [Path], steps: Int, paths: [Path]) -> Bool {
  every rival: List<Voicing> {
    if 0 < steps <= rival.size and is_singable(piece, rival) and reaches(openings, rival[0]) {
      reaches(paths, rival[steps - 1])
    }
  }
}

// Carries these openings as far into the piece as any can go. They have to be in order of cost.
pub fn follow(piece: Piece, take openings: Paths) -> Progress {
  proved require openings.are_singable(piece, 1)
  claim result.steps() <= piece.melody.size
  claim result.paths.front.is_empty() == (result.steps() == 0)
  claim result.paths.are_singable(piece, result.steps())
  claim keep_up_with(piece, old openings.front, result.steps(), result.paths.front)
  claim every rival: List<Voicing> {
    if rival.size > 0 and is_singable(piece, rival) and reaches(old openings.front, rival[0]) {
      rival.size <= result.steps()
    }
  }

  if openings.front.is_empty() { return Progress {} }
  var least_costs: List<Int> = [openings.front[0].cost]
  var paths = openings
  for at in 1..piece.melody.size {
    // This is why a dead end really is one: no way of getting this far has been thrown away.
    invariant paths.are_singable(piece, at)
    invariant keep_up_with(piece, old openings.front, at, paths.front)
    invariant least_costs.size == at

    longer = advance.extend(piece, at, paths, advance.all_candidates(piece, at))
    if longer.is_empty() { break }
    paths.lengthen(piece, at, longer)
    least_costs.push(paths.front[0].cost)
  }

  Progress { least_costs, paths }
}
