// The full search for a verse that can be repeated, which goes through every voicing of each step.
import ./advance
import ./approach { Starts, are_for_choir, can_approach, reaches }
import ./full_search
import ./halving { Halving, repeats }
import ./path { Paths }
import ./piece { Piece }
import ./promises { is_fit_voicing, is_impossible }
import ./rules { Voicing }
import ./survey { Bounds, Ending }

// The cheapest verse that can be repeated, or none if there isn't one.
pub fn cheapest_verse(piece: Piece, bounds: Bounds) -> List<Voicing>? {
  proved require bounds.are_for(piece)
  claim if result is some(verse) { repeats(piece, verse) } else { is_impossible(piece) }

  var halves = Halving(bounds.endings, ceiling: none)
  while halves.next_batch(piece) is some(batch) {
    // Until a verse has been found, no ending that one could have is given up.
    invariant halves.has_verse()
      or (halves.ceiling is none and every rival: List<Voicing> {
        if repeats(piece, rival) { halves.awaits(rival[rival.size - 1]) }
      })

    halves.judge(piece, batch, next_verses(piece, batch))
  }

  halves.best
}

// The cheapest path to each end of a verse that follows one of these endings. Its cost includes
// that ending's.
fn next_verses(piece: Piece, endings: [Ending]) -> Paths {
  proved require piece.verses > 1 and not piece.melody.is_empty() and are_for_choir(piece, endings)
  claim result.are_singable(piece, piece.melody.size)
  claim every rival: List<Voicing> {
    if repeats(piece, rival) and reaches(endings, rival[rival.size - 1]) {
      reaches(result.front, rival[rival.size - 1])
    }
  }

  openings = advance.begin_next_verse(piece, endings, advance.all_candidates(piece, 0))
  progress = full_search.follow(piece, openings)
  if progress.steps() == piece.melody.size { progress.paths } else { Paths([]) }
}

// Whether any of these endings can move to any way of singing the first step.
pub fn can_any_return(piece: Piece, endings: [Ending]) -> Bool {
  proved require are_for_choir(piece, endings)
  claim result or every first: Voicing {
    if is_fit_voicing(piece, 0, first) { not can_approach(piece, false, endings, first) }
  }

  starts = Starts(piece, endings, ends_verse: true)
  rules.voicings(piece, 0).any(first => starts.best_approach(piece, false, first) is not none)
}
