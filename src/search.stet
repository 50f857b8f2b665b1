// Finds the best arrangement. full_search surveys one verse, and if its best notes can't be sung as
// many times as was asked, repeat looks for the best that can.
//
// A short piece first gets a shortcut for each of those jobs, which are narrow_search and
// shortlist.
import ./full_search
import ./narrow_search
import ./piece { Piece }
import ./promises { is_complete, is_impossible, is_longest, is_singable }
import ./repeat
import ./rules { Voicing }
import ./shortlist

// These affect only time and memory. A wider margin is slower, and a narrower one is more often in
// vain. The room is for a shortlist's voicings, which take about 200 bytes each.
pub const usual_margin = 80
pub const usual_room = 300_000

// When the shortcuts are in vain they can nearly double a piece's time, and a longer one might then
// be refused.
const max_short_steps = 100

// Whether these voicings keep every rule, go as far as any can, and are the whole piece unless
// that's impossible.
spec fn is_answer(piece: Piece, voicings: [Voicing]) -> Bool {
  is_singable(piece, voicings)
    and is_longest(piece, voicings.size)
    and (is_complete(piece, voicings) or is_impossible(piece))
}

// Returns a voicing for each step. If the piece is impossible, the list stops just before the first
// step that can't be reached, or is a whole verse if the trouble is that none can be repeated.
pub fn arrange(piece: Piece) -> List<Voicing> {
  require not piece.melody.is_empty()
  claim is_singable(piece, result)
  claim is_longest(piece, result.size)
  claim is_complete(piece, result) or is_impossible(piece)

  if piece.melody.size <= max_short_steps {
    arrange_with_shortcuts(piece, usual_margin, usual_room)
  } else {
    arrange_in_full(piece)
  }
}

pub fn arrange_in_full(piece: Piece) -> List<Voicing> {
  require not piece.melody.is_empty()
  claim is_answer(piece, result)

  found = full_search.survey(piece)
  bounds = found.bounds else return found.best
  repeat.cheapest_verse(piece, bounds) else found.best
}

pub fn arrange_with_shortcuts(piece: Piece, margin: Int, room: Size) -> List<Voicing> {
  require not piece.melody.is_empty()
  claim is_answer(piece, result)

  found = narrow_search.survey(piece, margin) else full_search.survey(piece)
  bounds = found.bounds else return found.best

  // If pins or the melody leave no way back, there's no sense in making every shortlist.
  if not repeat.can_any_return(piece, bounds.endings) { return found.best }
  shortlist.cheapest_verse(piece, bounds, room)
    else repeat.cheapest_verse(piece, bounds)
    else found.best
}
