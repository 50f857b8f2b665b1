// A shortcut to the best verse that can be repeated. A chant's two ends depend on each other, so it
// can take hundreds of batches of endings. They're tried on a shortlist for verses that cost little
// more than the cheapest, and then on longer ones.
//
// A shortlist has the voicings that a verse could have, if it's to cost less than some limit.
// They're found by going through the piece backward, which has the same rules and costs. That also
// says how much the rest of the verse will cost after each, so a path can be given up long before
// it's over the limit.
import ./advance { Candidate, are_fit }
import ./approach { Starts, are_for_choir }
import ./halving { Halving, repeats }
import ./path { Paths }
import ./piece { Piece }
import ./rules { Voicing }
import ./survey { Bounds, Ending }
import ./taste

// How much dearer than the cheapest a verse may be, on each shortlist in turn.
const markups = [12, 32, 64, 128, 256]

// Each step's candidates, cheapest first.
type Shortlist { limit: Int, steps: List<List<Candidate>> }

spec fn Shortlist.is_for(self, piece: Piece) -> Bool {
  @steps.size == piece.melody.size
    and every at, candidates in @steps { are_fit(piece, at, candidates) }
}

// The cheapest verse that can be repeated, if it's on a shortlist of at most `room` voicings.
pub fn cheapest_verse(piece: Piece, bounds: Bounds, room: Size) -> List<Voicing>? {
  proved require bounds.are_for(piece)
  claim if result is some(verse) { repeats(piece, verse) }

  for markup in markups {
    list = try under(piece, bounds.least_costs, bounds.endings[0].least_cost + markup, room)
    if list.cheapest_verse(piece, bounds.endings) is some(verse) { return verse }
  }

  none
}

// `least_costs` has a cost for each step, and every way to sing that far costs at least as much.
// Returns none if the list would have more voicings than there's room for.
fn under(piece: Piece, least_costs: [Int], limit: Int, room: Size) -> Shortlist? {
  claim if result is some(list) { list.is_for(piece) }

  var steps = List.filled(piece.melody.size, List<Candidate>()), size = 0
  for at in reverse 0..piece.melody.size {
    allowance = if at == 0 { limit } else { limit - least_costs[at - 1] }
    candidates = candidates_at(piece, at, steps.get(at + 1) else [], allowance)
    size += candidates.size
    if size > room { return none }
    steps[at] = candidates
  }

  Shortlist { limit, steps }
}

// The voicings at this step from which the verse can be ended for less than the allowance. `later`
// has those of the next step.
fn candidates_at(piece: Piece, at: Size, later: [Candidate], allowance: Int) -> List<Candidate> {
  proved require are_for_choir(piece, later)
  claim are_fit(piece, at, result)

  var candidates = List<Candidate>()
  is_held = piece.holds.has(at + 1)
  starts = Starts(piece, later)
  for voicing in rules.voicings(piece, at) {
    var cost = taste.sound_cost(piece, at, voicing)
    if at + 1 < piece.melody.size {
      way = starts.best_approach(piece, is_held, voicing, allowance - cost) else continue
      cost += way.cost
    }

    if cost < allowance { candidates.push(Candidate { voicing, least_to_end: cost }) }
  }

  candidates.sort_by_int(candidate => candidate.least_to_end)
  candidates
}

// The cheapest verse under this list's limit that has one of these endings and can be repeated.
fn Shortlist.cheapest_verse(self, piece: Piece, endings: [Ending]) -> List<Voicing>? {
  proved require piece.verses > 1 and not piece.melody.is_empty()
  proved require @is_for(piece) and are_for_choir(piece, endings)
  claim if result is some(verse) { repeats(piece, verse) }

  var halves = Halving(endings, ceiling: @limit)
  while halves.next_batch(piece) is some(batch) {
    // A path's cost includes its ending's, and the last ending is the dearest.
    ceiling = halves.ceiling.map(cost => cost + batch[batch.size - 1].least_cost)
    halves.judge(piece, batch, @next_verses(piece, batch, ceiling))
  }

  halves.best
}

// The cheapest path to each end of a verse that follows one of these endings, if that costs less
// than the ceiling. Its cost includes that ending's.
fn Shortlist.next_verses(self, piece: Piece, endings: [Ending], ceiling: Int?) -> Paths {
  proved require @is_for(piece) and not piece.melody.is_empty() and are_for_choir(piece, endings)
  claim result.are_singable(piece, piece.melody.size)

  var paths = advance.begin_next_verse(piece, endings, @steps[0], ceiling)
  for at in 1..@steps.size {
    longer = advance.extend(piece, at, paths, @steps[at], ceiling)
    paths.lengthen(piece, at, longer)
  }

  paths
}
