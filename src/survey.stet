// What a search finds out about one verse.
import ./approach { Start, are_for_choir, reaches }
import ./note { Pitch }
import ./path { Paths }
import ./piece { Piece }
import ./promises { is_complete, is_longest, is_singable }
import ./rules { Voicing }

// How far a search has got.
pub data Progress {
  // For each step that was reached, a cost that no way of singing that far is under.
  least_costs: List<Int> = [],
  // The paths that have reached the last of those steps.
  paths: Paths = Paths([]),
}

pub fn Progress.steps(self) -> Size { @least_costs.size }

// Wherever a singable arrangement could be after this many steps, the front has that voicing.
pub spec fn misses_nothing<S: Start>(piece: Piece, steps: Int, front: [S]) -> Bool {
  every rival: List<Voicing> {
    if 0 < steps <= rival.size and is_singable(piece, rival) { reaches(front, rival[steps - 1]) }
  }
}

// A voicing on which a verse might end. No verse that ends there costs less than `least_cost`.
pub data Ending { voicing: Voicing, least_cost: Int }

pub Ending is Start {
  fn notes(self) -> [Pitch] { @voicing }
  fn base_cost(self) -> Int { @least_cost }
}

// What a search for a verse that repeats starts from. It holds no paths, so their memory is free.
pub data Bounds {
  // For each step, a cost that no way of singing that far is under.
  least_costs: List<Int>,
  // Each voicing on which a verse might end, cheapest first.
  endings: List<Ending>,
}

// Whether the piece has a verse to repeat, and none of that verse's endings is missing.
pub spec fn Bounds.are_for(self, piece: Piece) -> Bool {
  piece.verses > 1
    and not piece.melody.is_empty()
    and are_for_choir(piece, @endings)
    and misses_nothing(piece, piece.melody.size, @endings)
}

pub data Survey {
  // The cheapest way to sing as many steps as can be reached.
  best: List<Voicing> = [],
  // These are only there if `best` is a whole verse that can't be repeated.
  bounds: Bounds? = none,
}

pub spec fn Survey.is_of(self, piece: Piece) -> Bool {
  is_singable(piece, @best) and is_longest(piece, @best.size) and match @bounds {
    some(bounds) => bounds.are_for(piece)
    none => @best.size < piece.melody.size or is_complete(piece, @best)
  }
}

// The search has to have gone as far as any can. `front` is what it has for each voicing there,
// cheapest first, and `cheapest` is the index of the first one's path.
pub fn Progress.survey<S: Start>(self, piece: Piece, front: [S], cheapest: Size) -> Survey {
  proved require @paths.are_singable(piece, @steps()) and cheapest < @paths.front.size
  proved require is_longest(piece, @steps())
  proved require are_for_choir(piece, front) and misses_nothing(piece, @steps(), front)
  claim result.is_of(piece)

  best = @paths.voicings(piece, cheapest)
  if best.size < piece.melody.size or rules.is_repeatable(piece, best) { return Survey { best } }
  endings = front.map(end => Ending { voicing: end.notes(), least_cost: end.base_cost() })
  Survey { best, bounds: Bounds { least_costs: @least_costs, endings } }
}
