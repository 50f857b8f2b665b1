// A shortcut that usually finds what the full search would, and knows when it hasn't.
//
// Eight voices can sing one chord in 200,000 ways, and most are far worse than the best. So this
// only follows the paths that are within a margin of the cheapest, and puts an estimate in place of
// any other. An estimate never costs more than the paths that it stands for, so a path that ends up
// ahead of them all is the best there is.
import ./approach { Start, Starts, are_for_choir, reaches }
import ./full_search
import ./note { Pitch }
import ./path { Path, Paths }
import ./piece { Piece }
import ./promises { is_fit_voicing, is_longest }
import ./rules { Voicing }
import ./survey { Progress, Survey, misses_nothing }
import ./taste

// What's known about getting to one voicing. If `path` is the index of a path, that's the cheapest
// way there. Otherwise this is an estimate: no way there costs less, and there may be none at all.
type Lead { voicing: Voicing, cost: Int, path: Size? = none }

Lead is Start {
  fn notes(self) -> [Pitch] { @voicing }
  fn base_cost(self) -> Int { @cost }
}

// Each lead has a note for every voice, and any path that it names ends on its voicing.
spec fn are_sound(piece: Piece, paths: [Path], leads: [Lead]) -> Bool {
  are_for_choir(piece, leads) and every lead in leads {
    if lead.path is some(index) { index < paths.size and paths[index].last == lead.voicing }
  }
}

// Returns none if an estimate comes out ahead, so that it takes a full search to know what's best.
pub fn survey(piece: Piece, margin: Int) -> Survey? {
  proved require not piece.melody.is_empty()
  claim if result is some(found) { found.is_of(piece) }

  (progress, leads) = try follow(piece, margin)
  first = leads.first() else return Survey {}
  progress.survey(piece, leads, cheapest: try first.path)
}

// Goes on until the verse ends, or a step has no voicing, and returns the last leads too. Returns
// none if only estimates are left before then.
fn follow(piece: Piece, margin: Int) -> (Progress, List<Lead>)? {
  proved require not piece.melody.is_empty()
  claim if result is some((progress, leads)) {
    leads.is_empty() == (progress.steps() == 0)
      and progress.paths.are_singable(piece, progress.steps())
      and are_sound(piece, progress.paths.front, leads)
      and misses_nothing(piece, progress.steps(), leads)
      and is_longest(piece, progress.steps())
  }

  var paths = full_search.openings(piece)
  var leads = List.filled_by(paths.front.size, index => {
    Lead { voicing: paths.front[index].last, cost: paths.front[index].cost, path: index }
  })

  if leads.is_empty() { return (Progress {}, leads) }
  var least_costs: List<Int> = [leads[0].cost]
  for at in 1..piece.melody.size {
    // Every voicing keeps a lead, so a step that gets none really can't be sung.
    invariant paths.are_singable(piece, at) and are_sound(piece, paths.front, leads)
    invariant misses_nothing(piece, at, leads)

    if paths.front.is_empty() { return none }
    (next, longer) = extend(piece, at, paths, leads, margin)
    if next.is_empty() { break }
    leads = next
    paths.lengthen(piece, at, longer)
    least_costs.push(leads[0].cost)
  }

  (Progress { least_costs, paths }, leads)
}

// A lead for every voicing of this step, cheapest first, and the paths that they name.
fn extend(
  piece: Piece,
  at: Size,
  paths: Paths,
  leads: [Lead],
  margin: Int,
) -> (List<Lead>, List<Path>) {
  proved require 0 < at < piece.melody.size and are_sound(piece, paths.front, leads)
  claim are_sound(piece, result.1, result.0) and paths.lead_to(piece, at, result.1)
  claim every voicing: Voicing {
    if is_fit_voicing(piece, at, voicing) { reaches(result.0, voicing) }
  }

  least = leads[0].cost
  cutoff = least + margin
  followed = leads[..leads.partition_point(lead => lead.cost < cutoff)]
  starts = Starts(piece, followed)
  is_held = piece.holds.has(at)

  var next = List<Lead>(), longer = List<Path>(), cheapest: Int? = none
  voicings = rules.voicings(piece, at)
  spec all = voicings
  next.reserve(voicings.size)
  for done, voicing in take voicings {
    invariant are_sound(piece, longer, next) and paths.lead_to(piece, at, longer)
    invariant every seen in all[..done] { reaches(next, seen) }

    // A way here is only worth finding if it would be within the margin of this step's cheapest so
    // far. The ceiling becomes the estimate if there's none, which is why it has two bounds. Above
    // `cutoff`, a lead that isn't followed might have a cheaper way, so the estimate could be
    // false. Below `least` it would be needlessly low, since no move has a negative cost.
    sound = taste.sound_cost(piece, at, voicing)
    ceiling = if cheapest is some(cost) {
      (cost + margin - sound).clamp(least, cutoff)
    } else {
      cutoff
    }

    way = starts.best_approach(piece, is_held, voicing, ceiling) else {
      next.push(Lead { voicing, cost: ceiling + sound })
      continue
    }

    cost = way.cost + sound
    cheapest = min(cheapest else cost, cost)
    if followed[way.index].path is some(from) {
      longer.push(Path { last: voicing, from, cost })
      next.push(Lead { voicing, cost, path: longer.size - 1 })
    } else {
      next.push(Lead { voicing, cost })
    }
  }

  next.sort_by_int(lead => lead.cost)
  (next, longer)
}
