// Finds the best verse whose last voicing can move straight back to its first.
//
// Trying each ending in turn would take a search for each, and a divided choir has thousands. So a
// whole batch of endings is carried through the next verse at once. That's usually enough, since
// the two ends of a hymn hardly depend on each other. If it isn't, the endings that might still do
// better are tried in halves. A batch of one is always settled, as any path back to it is a verse
// that repeats.
import ./approach { Starts }
import ./piece { Piece }
import ./rules { Voicing }
import ./search { Path }
import ./taste

// A verse that can be repeated, and what it costs by itself.
data Verse { path: Frozen<Path>, cost: Int }

// `endings` has each voicing on which a verse can end, with the cost of the cheapest verse that
// does, cheapest first. Returns none if no verse can be repeated.
pub fn cheapest_verse(piece: Piece, take endings: List<Frozen<Path>>) -> List<Voicing>? {
  var best: Verse? = none
  var batches: List<List<Frozen<Path>>> = [endings]
  while batches.pop() is some(batch) {
    hopeful = batch.filter(ending => beats(ending.cost, best))
    if hopeful.is_empty() { continue }

    var cheaper = try_batch(piece, hopeful, edit best)
    batches.push(cheaper.split_off(cheaper.size / 2))
    batches.push(cheaper)
  }

  best?.path.voicings()
}

// Replaces `best` if a verse that follows these endings can be repeated and beats it. Returns the
// endings that a still better one might have.
fn try_batch(piece: Piece, endings: [Frozen<Path>], edit best: Verse?) -> List<Frozen<Path>> {
  var costs = Map<Voicing, Int>()
  for path in next_verses(piece, endings) {
    costs[path.last] = path.cost
    opening = path.opening()
    cost = path.cost - opening.cost + taste.sound_cost(piece, 0, opening.last)
    if beats(cost, best) and rules.may_return(piece, path.last, opening.last) {
      best = Verse { path, cost }
    }
  }

  // A verse that repeats is one of the ways from its ending back to that ending. So it costs at
  // least as much as the cheapest path there does, less what the ending had cost already.
  endings.filter(ending => costs.get(ending.last) is some(cost) and beats(cost - ending.cost, best))
}

// The cheapest path to each end of a verse that follows one of these endings. Its cost includes
// that ending's.
fn next_verses(piece: Piece, endings: [Frozen<Path>]) -> List<Frozen<Path>> {
  starts = Starts(piece, endings, ends_verse: true)
  var openings = List<Frozen<Path>>()
  for voicing in rules.voicings(piece, 0) {
    if starts.best_approach(piece, false, voicing) is some(way) {
      openings.push(Frozen.of(Path(voicing, way.cost + taste.sound_cost(piece, 0, voicing))))
    }
  }

  (steps, paths) = search.follow(piece, openings)
  if steps == piece.melody.size { paths } else { [] }
}

fn beats(cost: Int, best: Verse?) -> Bool {
  rival = best else return true
  cost < rival.cost
}
