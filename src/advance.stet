// Takes paths on by one step, to every voicing of that step or to those on a shortlist.
import ./approach { Start, Starts, are_for_choir, can_approach, reaches }
import ./note { Pitch }
import ./path { Path, Paths }
import ./piece { Piece }
import ./promises { is_fit_move, is_fit_voicing }
import ./rules { Voicing }
import ./survey { Ending }
import ./taste

// A voicing to go on to. Singing it and then finishing the verse costs at least `least_to_end`.
pub data Candidate { voicing: Voicing, least_to_end: Int }

// A shortlist is made by going backward, and there a move starts from a candidate of the step
// after.
pub Candidate is Start {
  fn notes(self) -> [Pitch] { @voicing }
  fn base_cost(self) -> Int { @least_to_end }
}

pub spec fn are_fit(piece: Piece, at: Size, candidates: [Candidate]) -> Bool {
  every candidate in candidates { is_fit_voicing(piece, at, candidate.voicing) }
}

// Every way to sing this step, with nothing known of the rest of the verse.
pub fn all_candidates(piece: Piece, at: Size) -> List<Candidate> {
  claim are_fit(piece, at, result)
  claim every voicing: Voicing {
    if is_fit_voicing(piece, at, voicing) {
      any each in result { each.voicing == voicing }
    }
  }

  var candidates = List<Candidate>()
  for voicing in take rules.voicings(piece, at) {
    candidates.push(Candidate { voicing, least_to_end: 0 })
  }

  candidates
}

// The cheapest way to one candidate, as indexes of a start and of that candidate. Its cost is the
// start's, the move's and the sound's together.
data Move { from: Size, to: Size, cost: Int }

spec fn Move.is_legal<S: Start>(
  self,
  piece: Piece,
  at: Size,
  starts: [S],
  candidates: [Candidate],
) -> Bool {
  @from < starts.size
    and @to < candidates.size
    and is_fit_move(piece, piece.holds.has(at), starts[@from].notes(), candidates[@to].voicing)
}

// A move to each candidate that can be reached, cheapest first. It leaves out those after which the
// verse can't be finished under the ceiling. A move to step 0 is from the end of the verse before.
fn best_moves<S: Start>(
  piece: Piece,
  at: Size,
  starts: [S],
  candidates: [Candidate],
  ceiling: Int?,
) -> List<Move> {
  proved require are_for_choir(piece, starts) and are_fit(piece, at, candidates)
  claim every move in result { move.is_legal(piece, at, starts, candidates) }
  claim every to, candidate in candidates {
    if ceiling is none and can_approach(piece, piece.holds.has(at), starts, candidate.voicing) {
      any move in result { move.to == to }
    }
  }

  var moves = List<Move>()
  is_held = piece.holds.has(at)
  grouped = Starts(piece, starts, ends_verse: at == 0)
  for to, candidate in candidates {
    invariant every move in moves { move.is_legal(piece, at, starts, candidates) }
    invariant every seen in 0..to {
      if ceiling is none and can_approach(piece, is_held, starts, candidates[seen].voicing) {
        any move in moves { move.to == seen }
      }
    }

    allowance = ceiling.map(whole => whole - candidate.least_to_end)
    way = grouped.best_approach(piece, is_held, candidate.voicing, allowance) else continue
    cost = way.cost + taste.sound_cost(piece, at, candidate.voicing)
    moves.push(Move { from: way.index, to, cost })
  }

  moves.sort_by_int(move => move.cost)
  moves
}

// The cheapest way to take one of these paths on to each of this step's candidates, cheapest first.
pub fn extend(
  piece: Piece,
  at: Size,
  paths: Paths,
  candidates: [Candidate],
  ceiling: Int? = none,
) -> List<Path> {
  proved require 0 < at < piece.melody.size and paths.are_singable(piece, at)
  proved require are_fit(piece, at, candidates)
  claim paths.lead_to(piece, at, result)
  claim every candidate in candidates {
    if ceiling is none
        and can_approach(piece, piece.holds.has(at), paths.front, candidate.voicing) {
      reaches(result, candidate.voicing)
    }
  }

  best_moves(piece, at, paths.front, candidates, ceiling)
    .map(move => Path { last: candidates[move.to].voicing, from: move.from, cost: move.cost })
}

// A new path at each of the first step's candidates that can follow one of these endings, cheapest
// first. Its cost includes that ending's.
pub fn begin_next_verse(
  piece: Piece,
  endings: [Ending],
  candidates: [Candidate],
  ceiling: Int? = none,
) -> Paths {
  proved require not piece.melody.is_empty() and are_for_choir(piece, endings)
  proved require are_fit(piece, 0, candidates)
  claim result.are_singable(piece, 1)
  claim every candidate in candidates {
    if ceiling is none and can_approach(piece, false, endings, candidate.voicing) {
      reaches(result.front, candidate.voicing)
    }
  }

  moves = best_moves(piece, 0, endings, candidates, ceiling)
  Paths(moves.map(move => Path { last: candidates[move.to].voicing, cost: move.cost }))
}
