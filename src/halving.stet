// Keeps track of a search for the best verse whose last voicing can move straight back to its
// first.
//
// Trying each ending in turn would take a search for each, and a divided choir has thousands. So a
// whole batch of endings is carried through the next verse at once. That's usually enough, since
// the two ends of a hymn hardly depend on each other. If it isn't, the endings that might still do
// better are tried in halves. A batch of one is always settled, as any path back to it is a verse
// that repeats.
import ./approach { are_for_choir, reaches }
import ./path { Paths }
import ./piece { Piece }
import ./promises { is_complete, is_singable }
import ./rules { Voicing }
import ./survey { Ending }
import ./taste

pub type Halving {
  // The endings that are still to be tried. The last batch is next.
  batches: List<List<Ending>>,
  // The cheapest verse so far that can be repeated.
  pub readonly best: List<Voicing>? = none,
  // A verse is only wanted if it costs less than this by itself.
  pub readonly ceiling: Int?,
}

pub spec fn repeats(piece: Piece, verse: [Voicing]) -> Bool {
  is_singable(piece, verse) and is_complete(piece, verse)
}

pub spec fn Halving.is_for(self, piece: Piece) -> Bool {
  (every batch in @batches { are_for_choir(piece, batch) })
    and (if @best is some(verse) { repeats(piece, verse) })
}

pub spec fn Halving.has_verse(self) -> Bool { @best is not none }

// Whether an ending with this voicing is still to be tried.
pub spec fn Halving.awaits(self, voicing: Voicing) -> Bool {
  any batch in @batches { reaches(batch, voicing) }
}

// The endings have to be in order of cost.
pub fn Halving.new(endings: [Ending], ceiling: Int?) -> Halving {
  Halving { batches: [copy endings], ceiling }
}

fn Halving.is_wanted(self, cost: Int) -> Bool {
  ceiling = @ceiling else return true
  cost < ceiling
}

// The next endings to carry through a verse, cheapest first, or none if the search is over.
pub fn Halving.next_batch(edit self, piece: Piece) -> List<Ending>? {
  proved require @is_for(piece)
  claim @is_for(piece) and @ceiling == old @ceiling and @has_verse() == (old self).has_verse()
  claim if result is some(batch) { are_for_choir(piece, batch) }
  claim every voicing: Voicing {
    if @ceiling is none and (old self).awaits(voicing) {
      result is some(batch) and (reaches(batch, voicing) or @awaits(voicing))
    }
  }

  while @batches.pop() is some(batch) {
    hopeful = batch.filter(ending => @is_wanted(ending.least_cost))
    if not hopeful.is_empty() { return hopeful }
  }

  none
}

// `verses` has the cheapest path to each end of a verse that follows this batch, and each cost
// includes that of the ending it follows. This keeps the best that can be repeated, and puts back
// the endings that a still better one might have.
pub fn Halving.judge(edit self, piece: Piece, batch: [Ending], verses: Paths) {
  proved require piece.verses > 1 and @is_for(piece) and are_for_choir(piece, batch)
  proved require verses.are_singable(piece, piece.melody.size)
  claim @is_for(piece)
  claim @has_verse() or (not (old self).has_verse() and @ceiling == old @ceiling)
  claim every voicing: Voicing {
    if (old self).awaits(voicing)
        or (@ceiling is none and reaches(batch, voicing) and reaches(verses.front, voicing)) {
      @awaits(voicing)
    }
  }

  var costs = Map<Voicing, Int>()
  for index, path in verses.front {
    costs[path.last] = path.cost
    opening = verses.opening(index)
    cost = path.cost - opening.cost + taste.sound_cost(piece, 0, opening.last)
    if @is_wanted(cost) and rules.may_return(piece, path.last, opening.last) {
      @best = verses.voicings(piece, index)
      @ceiling = cost
    }
  }

  // A verse that repeats is one of the ways from its ending back to that ending. So it costs at
  // least as much as the cheapest path there does, less what the ending had cost already.
  var hopeful = batch.filter(ending => {
    costs.get(ending.voicing) is some(cost) and @is_wanted(cost - ending.least_cost)
  })

  @batches.push(hopeful.split_off(hopeful.size / 2))
  @batches.push(hopeful)
}
