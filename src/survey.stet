// What a search finds out about a verse, before any thought of repeating it.
import ./approach { Start, are_for_choir, reaches }
import ./note { Pitch }
import ./path { Path }
import ./piece { Piece }
import ./promises { is_longest, is_singable }
import ./rules { Voicing }

// How far a search has got.
pub data Progress<S: Start> {
  // For each step that was reached, a cost that no way of singing that far is under.
  least_costs: List<Int> = [],
  // What the search has for each voicing at the last of those steps, cheapest first.
  front: List<S> = [],
}

pub fn Progress.steps(self) -> Size { @least_costs.size }

// Wherever a singable arrangement could be after this many steps, the front has that voicing.
pub spec fn misses_nothing<S: Start>(piece: Piece, steps: Int, front: [S]) -> Bool {
  every rival: List<Voicing> {
    if 0 < steps <= rival.size and is_singable(piece, rival) { reaches(front, rival[steps - 1]) }
  }
}

// A voicing on which a verse might end. No verse that ends there costs less than `least_cost`.
pub data Ending { voicing: Voicing, least_cost: Int }

pub Ending is Start {
  fn notes(self) -> [Pitch] { @voicing }
  fn base_cost(self) -> Int { @least_cost }
}

// It holds no paths, so their memory is free for the search that repeats a verse.
pub data Survey {
  // The cheapest way to sing as many steps as can be reached.
  best: List<Voicing> = [],
  // These are a Progress's.
  least_costs: List<Int> = [],
  // Where that many steps might end, cheapest first.
  endings: List<Ending> = [],
}

pub spec fn Survey.is_of(self, piece: Piece) -> Bool {
  is_singable(piece, @best)
    and is_longest(piece, @best.size)
    and are_for_choir(piece, @endings)
    and misses_nothing(piece, @best.size, @endings)
}

// `cheapest` is the first of the front, and the search has to have gone as far as any can.
pub fn Progress.survey(self, piece: Piece, cheapest: Path) -> Survey {
  proved require cheapest.sings(piece, @steps()) and is_longest(piece, @steps())
  proved require are_for_choir(piece, @front) and misses_nothing(piece, @steps(), @front)
  claim result.is_of(piece)

  Survey {
    best: cheapest.voicings(piece),
    least_costs: @least_costs,
    endings: @front.map(end => Ending { voicing: end.notes(), least_cost: end.base_cost() }),
  }
}
