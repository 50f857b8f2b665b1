// Finds the best arrangement, by keeping the cheapest way to reach each voicing of each step.
//
// Eight voices can sing one chord in 200,000 ways, and most are far worse than the best. So a short
// piece's first search only follows the paths that are within a margin of the cheapest, and puts an
// estimate in place of any other. An estimate never costs more than the paths that it stands for,
// so a real path that ends up ahead of them all is the best there is. If none does, every path is
// followed.
import ./approach { Start, Starts, can_approach, reaches }
import ./note { Pitch }
import ./piece { Piece }
import ./promises {
  is_complete, is_fit_move, is_fit_voicing, is_impossible, is_longest, is_singable,
}
import ./repeat { Ending }
import ./rules { Voicing }
import ./taste

// These affect only time and memory. A wider margin is slower, and a narrower one is more often in
// vain. The room is for a shortlist's voicings, which take about 200 bytes each.
const usual_margin = 80
const usual_room = 300_000

// A longer piece gets neither. When they're in vain they can nearly double its time, and it might
// then be refused.
const max_short_steps = 100

// A way to sing the first few steps. Paths share their beginnings, and those that lead nowhere
// are freed, so a long melody usually takes little more memory than a short one.
pub type Path {
  pub readonly last: Voicing,
  earlier: Frozen<Path>?,
  // How many held steps come between `earlier` and `last`. They aren't stored, since no two paths
  // can share one, and a hold would keep every voicing of every step.
  held_steps: Size = 0,
  pub readonly cost: Int,
  // An estimate says only that no way to reach `last` costs less. There may be no way at all.
  pub readonly is_estimate: Bool = false,
}

pub Path is Start {
  fn notes(self) -> [Pitch] { @last }
  fn base_cost(self) -> Int { @cost }
}

// A path that starts with this voicing, and has already cost this much.
pub fn Path.new(voicing: Voicing, cost: Int) -> Path { Path { last: voicing, earlier: none, cost } }

fn Path.estimate(voicing: Voicing, cost: Int) -> Path {
  Path { last: voicing, earlier: none, cost, is_estimate: true }
}

pub spec fn Path.sung(self, piece: Piece) -> [Voicing] {
  claim result.size >= 1 and result[result.size - 1] == @last

  earlier = @earlier else return [@last]
  held_on(piece, earlier.sung(piece), @held_steps) + [@last]
}

// These voicings, and then this many steps at which only the melody moves.
spec fn held_on(piece: Piece, sung: [Voicing], steps: Int) -> [Voicing] {
  claim result.size >= sung.size and result[..sung.size] == sung

  if steps <= 0 { return sung }
  before = held_on(piece, sung, steps - 1)
  last = before.last() else return before
  if before.size >= piece.melody.size or last.is_empty() { return before }
  tune = Pitch.of(piece.melody[before.size].note.pitch + piece.key.shift) else return before
  before + [last.with_item_at(0, tune)]
}

// Each path but an estimate is a singable start of this many steps.
pub spec fn are_singable(piece: Piece, steps: Int, paths: [Frozen<Path>]) -> Bool {
  every path in paths {
    path.last.size == piece.voices.size
      and (path.is_estimate
        or (path.sung(piece).size == steps and is_singable(piece, path.sung(piece))))
  }
}

pub spec fn are_real(paths: [Frozen<Path>]) -> Bool {
  every path in paths { not path.is_estimate }
}

// Wherever a singable arrangement that began with one of the openings could be after this many
// steps, one of the paths is there too.
pub spec fn miss_nothing(
  piece: Piece,
  openings: [Frozen<Path>],
  steps: Int,
  paths: [Frozen<Path>],
) -> Bool {
  every rival: List<Voicing> {
    if 0 < steps <= rival.size and is_singable(piece, rival) and reaches(openings, rival[0]) {
      reaches(paths, rival[steps - 1])
    }
  }
}

// Returns a voicing for each step. If the piece is impossible, the list stops just before the first
// step that can't be reached, or is a whole verse if the trouble is that none can be repeated.
pub fn arrange(
  piece: Piece,
  margin: Int? = usual_margin,
  room: Size = usual_room,
) -> List<Voicing> {
  require not piece.melody.is_empty()
  claim is_singable(piece, result)
  claim is_longest(piece, result.size)
  claim is_complete(piece, result) or is_impossible(piece)

  is_short = piece.melody.size <= max_short_steps
  var (least, paths) = follow(piece, openings(piece), if is_short { margin } else { none })
  if least.size > 0 and paths[0].is_estimate {
    paths.clear()
    (least, paths) = follow(piece, openings(piece), margin: none)
  }

  cheapest = paths.first() else return []
  verse = cheapest.voicings(piece)
  if least.size < piece.melody.size or rules.is_repeatable(piece, verse) { return verse }

  // Only where the paths end is still needed, so the rest of them is freed for the next search.
  endings = paths.map(path => Ending { voicing: path.last, least_cost: path.cost })
  paths.clear()
  repeat.cheapest_verse(piece, least, endings, if is_short { room } else { 0 }) else verse
}

// A path for each way to sing the first step.
fn openings(piece: Piece) -> List<Frozen<Path>> {
  proved require not piece.melody.is_empty()
  claim are_singable(piece, 1, result) and are_real(result)
  claim every voicing: Voicing {
    if is_fit_voicing(piece, 0, voicing) { reaches(result, voicing) }
  }

  rules.voicings(piece, 0).map(voicing => {
    Frozen.of(Path(voicing, taste.sound_cost(piece, 0, voicing)))
  })
}

// Carries these openings as far into the piece as any can go. Returns the least that a path cost at
// each of those steps, and the cheapest path to each voicing that can be reached at the last one,
// cheapest first. With a margin, it also stops where only estimates are left.
pub fn follow(
  piece: Piece,
  take openings: List<Frozen<Path>>,
  margin: Int?,
) -> (List<Int>, List<Frozen<Path>>) {
  proved require are_singable(piece, 1, openings) and are_real(openings)
  claim if margin is none { are_real(result.1) }
  claim result.0.size <= piece.melody.size and result.1.is_empty() == (result.0.size == 0)
  claim are_singable(piece, result.0.size, result.1)
  claim miss_nothing(piece, old openings, result.0.size, result.1)
  claim every rival: List<Voicing> {
    if rival.size > 0 and is_singable(piece, rival) and reaches(old openings, rival[0]) {
      rival.size <= result.0.size or (result.0.size > 0 and result.1[0].is_estimate)
    }
  }

  if openings.is_empty() { return ([], []) }
  var paths = openings
  paths.sort_by_int(path => path.cost)
  var least: List<Int> = [paths[0].cost]
  for at in 1..piece.melody.size {
    // This is why a dead end really is one: no way of getting this far has been thrown away.
    invariant are_singable(piece, at, paths) and miss_nothing(piece, old openings, at, paths)
    invariant least.size == at and if margin is none { are_real(paths) }

    if paths.all(path => path.is_estimate) { return (least, paths) }
    longer = extend(piece, at, paths, margin)
    if longer.is_empty() { return (least, paths) }
    paths = longer
    least.push(paths[0].cost)
  }

  (least, paths)
}

// Returns the cheapest path to each voicing that can be reached at this step, or an estimate of it,
// cheapest first.
fn extend(piece: Piece, at: Size, paths: [Frozen<Path>], margin: Int?) -> List<Frozen<Path>> {
  proved require 0 < at < piece.melody.size and are_singable(piece, at, paths)
  claim are_singable(piece, at + 1, result)
  claim if margin is none and are_real(paths) { are_real(result) }
  claim every voicing: Voicing {
    if is_fit_voicing(piece, at, voicing)
        and can_approach(piece, piece.holds.has(at), paths, voicing) {
      reaches(result, voicing)
    }
  }

  var longer = List<Frozen<Path>>(), cheapest: Int? = none
  is_held = piece.holds.has(at)
  least = paths[0].cost
  followed = if margin is some(width) {
    paths[..paths.partition_point(path => path.cost < least + width)]
  } else {
    paths
  }

  starts = Starts(piece, followed)
  voicings = rules.voicings(piece, at)
  for done, voicing in voicings {
    // Every real path that's kept is singable, and every voicing that can be reached gets a path.
    invariant are_singable(piece, at + 1, longer)
    invariant every seen in voicings[..done] {
      if can_approach(piece, is_held, paths, seen) { reaches(longer, seen) }
    }

    // A way here isn't worth finding if it's outside the margin at the last step, or at this one.
    sound = taste.sound_cost(piece, at, voicing)
    ceiling = margin.map(width => {
      if cheapest is some(cost) {
        (cost + width - sound).clamp(least, least + width)
      } else {
        least + width
      }
    })

    if starts.best_approach(piece, is_held, voicing, ceiling) is some(best) {
      cost = best.cost + sound
      cheapest = min(cheapest else cost, cost)
      longer.push(Frozen.of(lengthen(piece, at, followed[best.index], voicing, cost)))
    } else if ceiling is some(bound) {
      longer.push(Frozen.of(Path.estimate(voicing, bound + sound)))
    }
  }

  longer.sort_by_int(path => path.cost)
  longer
}

// The path, and then this voicing at this step. `cost` is that of the whole.
pub fn lengthen(piece: Piece, at: Size, path: Frozen<Path>, voicing: Voicing, cost: Int) -> Path {
  proved require piece.voices.size > 0
  proved require path.is_estimate
    or (path.sung(piece).size == at and is_singable(piece, path.sung(piece)))
  claim result.last == voicing and result.is_estimate == path.is_estimate
  claim path.is_estimate or result.sung(piece) == path.sung(piece) + [voicing]

  if path.is_estimate { return Path.estimate(voicing, cost) }
  if piece.holds.has(at - 1) {
    Path { last: voicing, earlier: path.earlier, held_steps: path.held_steps + 1, cost }
  } else {
    Path { last: voicing, earlier: path, cost }
  }
}

pub fn Path.voicings(self, piece: Piece) -> List<Voicing> {
  claim result == @sung(piece)

  earlier = @earlier else return [@last]
  var voicings = earlier.voicings(piece)
  for done in 0..@held_steps {
    invariant voicings == held_on(piece, earlier.sung(piece), done)

    var held = copy voicings[voicings.size - 1]
    held[0] = Pitch(piece.tune(voicings.size))
    voicings.push(held)
  }

  voicings + [@last]
}

// The path's first step.
pub fn Path.opening(self) -> read Path {
  claim every piece: Piece { result.last == @sung(piece)[0] }

  earlier = @earlier else return self
  earlier.opening()
}
