// A shortcut that usually finds what the full search would, and knows when it hasn't.
//
// Eight voices can sing one chord in 200,000 ways, and most are far worse than the best. So this
// only follows the paths that are within a margin of the cheapest, and puts an estimate in place of
// any other. An estimate never costs more than the paths that it stands for, so a path that ends up
// ahead of them all is the best there is.
import ./approach { Start, Starts, are_for_choir, reaches }
import ./full_search
import ./note { Pitch }
import ./path { Path, lengthen }
import ./piece { Piece }
import ./promises { is_fit_voicing, is_longest }
import ./rules { Voicing }
import ./survey { Progress, Survey, misses_nothing }
import ./taste

// What's known about getting to one voicing.
type Lead =
  // The cheapest way there.
  | path(Frozen<Path>)
  // No way there costs less than this, and there may be no way at all.
  | estimate(voicing: Voicing, least_cost: Int)

Lead is Start {
  fn notes(self) -> [Pitch] {
    match self {
      :path(path) => path.last
      :estimate(voicing, _) => voicing
    }
  }

  fn base_cost(self) -> Int {
    match self {
      :path(path) => path.cost
      :estimate(_, least_cost) => least_cost
    }
  }
}

// Each lead has a note for every voice, and each path is a singable start of this many steps.
spec fn are_sound(piece: Piece, steps: Int, leads: [Lead]) -> Bool {
  are_for_choir(piece, leads) and every lead in leads {
    if lead is :path(path) { path.sings(piece, steps) }
  }
}

// Returns none if an estimate comes out ahead, so that it takes a full search to know what's best.
pub fn survey(piece: Piece, margin: Int) -> Survey? {
  proved require not piece.melody.is_empty()
  claim if result is some(found) { found.is_of(piece) }

  progress = try follow(piece, margin)
  first = progress.front.first() else return Survey {}
  :path(cheapest) = first else return none
  progress.survey(piece, cheapest)
}

// Goes on until the verse ends, or a step has no voicing. Returns none if only estimates are left
// before then.
fn follow(piece: Piece, margin: Int) -> Progress<Lead>? {
  proved require not piece.melody.is_empty()
  claim if result is some(progress) {
    progress.front.is_empty() == (progress.steps() == 0)
      and are_sound(piece, progress.steps(), progress.front)
      and misses_nothing(piece, progress.steps(), progress.front)
      and is_longest(piece, progress.steps())
  }

  var leads = List<Lead>()
  for path in take full_search.openings(piece) { leads.push(:path(path)) }
  if leads.is_empty() { return Progress {} }
  var least_costs: List<Int> = [leads[0].base_cost()]
  for at in 1..piece.melody.size {
    // Every voicing keeps a lead, so a step that gets none really can't be sung.
    invariant are_sound(piece, at, leads) and misses_nothing(piece, at, leads)

    if leads.all(lead => lead is :estimate(_, _)) { return none }
    next = extend(piece, at, leads, margin)
    if next.is_empty() { break }
    leads = next
    least_costs.push(leads[0].base_cost())
  }

  Progress { least_costs, front: leads }
}

// A lead for every voicing of this step, cheapest first.
fn extend(piece: Piece, at: Size, leads: [Lead], margin: Int) -> List<Lead> {
  proved require 0 < at < piece.melody.size and are_sound(piece, at, leads)
  claim are_sound(piece, at + 1, result)
  claim every voicing: Voicing {
    if is_fit_voicing(piece, at, voicing) { reaches(result, voicing) }
  }

  least = leads[0].base_cost()
  cutoff = least + margin
  followed = leads[..leads.partition_point(lead => lead.base_cost() < cutoff)]
  starts = Starts(piece, followed)
  is_held = piece.holds.has(at)

  var next = List<Lead>(), cheapest: Int? = none
  voicings = rules.voicings(piece, at)
  for done, voicing in voicings {
    invariant are_sound(piece, at + 1, next)
    invariant every seen in voicings[..done] { reaches(next, seen) }

    // A way here is only worth finding if it would be within the margin of this step's cheapest so
    // far. The ceiling becomes the estimate if there's none, which is why it has two bounds. Above
    // `cutoff`, a lead that isn't followed might have a cheaper way, so the estimate could be
    // false. Below `least` it would be needlessly low, since no move has a negative cost.
    sound = taste.sound_cost(piece, at, voicing)
    ceiling = if cheapest is some(cost) {
      (cost + margin - sound).clamp(least, cutoff)
    } else {
      cutoff
    }

    way = starts.best_approach(piece, is_held, voicing, ceiling) else {
      next.push(:estimate(voicing, ceiling + sound))
      continue
    }

    cost = way.cost + sound
    cheapest = min(cheapest else cost, cost)
    next.push(match followed[way.index] {
      :path(path) => :path(Frozen.of(lengthen(piece, at, path, voicing, cost)))
      :estimate(_, _) => :estimate(voicing, cost)
    })
  }

  next.sort_by_int(lead => lead.base_cost())
  next
}
