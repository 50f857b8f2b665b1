// Finds the best verse whose last voicing can move straight back to its first.
//
// Trying each ending in turn would take a search for each, and a divided choir has thousands. So a
// whole batch of endings is carried through the next verse at once. That's usually enough, since
// the two ends of a hymn hardly depend on each other. If it isn't, the endings that might still do
// better are tried in halves. A batch of one is always settled, as any path back to it is a verse
// that repeats.
//
// A chant's two ends do depend on each other, and it can take hundreds of batches. So they're first
// tried on a shortlist for verses that cost little more than the cheapest, and then on longer ones.
import ./advance
import ./approach { Starts, are_for_choir, can_approach, reaches }
import ./full_search
import ./path { Path, are_singable }
import ./piece { Piece }
import ./promises { is_complete, is_fit_move, is_fit_voicing, is_impossible, is_singable }
import ./rules { Voicing }
import ./shortlist { Shortlist }
import ./survey { Ending, Survey }
import ./taste

// How much dearer than the cheapest a verse may be, on each shortlist in turn.
const markups = [12, 32, 64, 128, 256]

// A verse that can be repeated, and what it costs by itself.
data Verse { path: Frozen<Path>, cost: Int }

spec fn repeats(piece: Piece, verse: [Voicing]) -> Bool {
  is_singable(piece, verse) and is_complete(piece, verse)
}

spec fn is_fit(piece: Piece, found: Verse?) -> Bool {
  if found is some(verse) { repeats(piece, verse.path.sung(piece)) }
}

// The cheapest verse that can be repeated, or none if there isn't one. `endings` has each voicing
// on which a verse can end, cheapest first.
pub fn cheapest_verse(piece: Piece, endings: [Ending]) -> List<Voicing>? {
  proved require piece.verses > 1 and not piece.melody.is_empty() and are_for_choir(piece, endings)
  proved require every rival: List<Voicing> {
    if repeats(piece, rival) { reaches(endings, rival[rival.size - 1]) }
  }

  claim if result is some(verse) { repeats(piece, verse) } else { is_impossible(piece) }

  try_in_halves(piece, endings, none)
}

// The same verse, or one as cheap, if it's on a shortlist that there's room for.
pub fn cheapest_listed_verse(piece: Piece, found: Survey, room: Size) -> List<Voicing>? {
  proved require piece.verses > 1 and not piece.melody.is_empty() and found.is_of(piece)
  claim if result is some(verse) { repeats(piece, verse) }

  for markup in markups {
    limit = found.endings[0].least_cost + markup
    list = try shortlist.under(piece, found.least_costs, limit, room)
    if try_in_halves(piece, found.endings, list) is some(verse) { return verse }
  }

  none
}

// Whether any of these endings can move to any way of singing the first step.
pub fn can_any_return(piece: Piece, endings: [Ending]) -> Bool {
  proved require are_for_choir(piece, endings)
  claim result or every first: Voicing {
    if is_fit_voicing(piece, 0, first) { not can_approach(piece, false, endings, first) }
  }

  starts = Starts(piece, endings, ends_verse: true)
  rules.voicings(piece, 0).any(first => starts.best_approach(piece, false, first) is not none)
}

spec fn suits(piece: Piece, list: Shortlist?) -> Bool {
  if list is some(short) { short.is_for(piece) }
}

// The cheapest verse that has one of these endings and can be repeated. With a shortlist, it has to
// be under that list's limit.
fn try_in_halves(piece: Piece, endings: [Ending], list: Shortlist?) -> List<Voicing>? {
  proved require piece.verses > 1 and not piece.melody.is_empty() and are_for_choir(piece, endings)
  proved require suits(piece, list)
  claim if result is some(verse) { repeats(piece, verse) }
  claim every rival: List<Voicing> {
    if result is none and list is none and repeats(piece, rival) {
      not reaches(endings, rival[rival.size - 1])
    }
  }

  var best: Verse? = none
  var batches: List<List<Ending>> = [copy endings]
  while batches.pop() is some(batch) {
    invariant is_fit(piece, best) and every each in batches { are_for_choir(piece, each) }

    // Until a verse has been found, no ending that one could have is given up.
    invariant every rival: List<Voicing> {
      if best is none
          and list is none
          and repeats(piece, rival)
          and reaches(endings, rival[rival.size - 1]) {
        any each in batches { reaches(each, rival[rival.size - 1]) }
      }
    }

    hopeful = batch.filter(ending => beats(ending.least_cost, best, list))
    if hopeful.is_empty() { continue }

    var cheaper = try_batch(piece, hopeful, list, edit best)
    batches.push(cheaper.split_off(cheaper.size / 2))
    batches.push(cheaper)
  }

  best?.path.voicings(piece)
}

// Replaces `best` if a verse that follows these endings can be repeated and beats it. Returns the
// endings that a still better one might have.
fn try_batch(piece: Piece, endings: [Ending], list: Shortlist?, edit best: Verse?) -> List<Ending> {
  proved require piece.verses > 1 and not piece.melody.is_empty() and are_for_choir(piece, endings)
  proved require is_fit(piece, best) and suits(piece, list)
  claim is_fit(piece, best) and are_for_choir(piece, result)
  claim if best is none { old best is none }
  claim every rival: List<Voicing> {
    if best is none
        and list is none
        and repeats(piece, rival)
        and reaches(endings, rival[rival.size - 1]) {
      reaches(result, rival[rival.size - 1])
    }
  }

  verses = if list is some(short) {
    // A path's cost includes its ending's, and the last ending is the dearest.
    ceiling = endings[endings.size - 1].least_cost + (best?.cost else short.limit)
    short.next_verses(piece, endings, ceiling)
  } else {
    next_verses(piece, endings)
  }

  var costs = Map<Voicing, Int>()
  for path in verses {
    costs[path.last] = path.cost
    opening = path.opening()
    cost = path.cost - opening.cost + taste.sound_cost(piece, 0, opening.last)
    if beats(cost, best, list) and rules.may_return(piece, path.last, opening.last) {
      best = Verse { path, cost }
    }
  }

  // A verse that repeats is one of the ways from its ending back to that ending. So it costs at
  // least as much as the cheapest path there does, less what the ending had cost already.
  endings.filter(
    ending => costs.get(ending.voicing) is some(cost)
      and beats(cost - ending.least_cost, best, list)
  )
}

// The cheapest path to each end of a verse that follows one of these endings. Its cost includes
// that ending's.
fn next_verses(piece: Piece, endings: [Ending]) -> List<Frozen<Path>> {
  proved require piece.verses > 1 and not piece.melody.is_empty() and are_for_choir(piece, endings)
  claim are_singable(piece, piece.melody.size, result)
  claim every rival: List<Voicing> {
    if repeats(piece, rival) and reaches(endings, rival[rival.size - 1]) {
      reaches(result, rival[rival.size - 1])
    }
  }

  openings = advance.begin_next_verse(piece, endings, advance.all_candidates(piece, 0))
  progress = full_search.follow(piece, openings)
  if progress.steps() == piece.melody.size { progress.front } else { [] }
}

fn beats(cost: Int, best: Verse?, list: Shortlist?) -> Bool {
  rival = best?.cost else list?.limit else return true
  cost < rival
}
