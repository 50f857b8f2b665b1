// The voicings that a verse could have, if it's to cost less than some limit. They're found by
// going through the piece backward, which has the same rules and costs. That also says how much the
// rest of the verse will cost after each, so a search can give up a path long before it's over the
// limit.
import ./approach { Start, Starts, are_for_choir }
import ./note { Pitch }
import ./path { Path, are_singable, lengthen }
import ./piece { Piece }
import ./promises { is_fit_voicing }
import ./rules { Voicing }
import ./survey { Ending }
import ./taste

// A voicing, and the least that it costs to sing it and then finish the verse.
data Entry { voicing: Voicing, cost_to_end: Int }

Entry is Start {
  fn notes(self) -> [Pitch] { @voicing }
  fn base_cost(self) -> Int { @cost_to_end }
}

// Each step's entries, cheapest first.
pub type Shortlist { pub readonly limit: Int, steps: List<List<Entry>> }

spec fn are_fit(piece: Piece, at: Size, entries: [Entry]) -> Bool {
  every entry in entries { is_fit_voicing(piece, at, entry.voicing) }
}

pub spec fn Shortlist.is_for(self, piece: Piece) -> Bool {
  @steps.size == piece.melody.size and every at, entries in @steps { are_fit(piece, at, entries) }
}

// `least` has a cost for each step, and every way to sing that far costs at least as much. Returns
// none if the list would have more voicings than there's room for.
pub fn under(piece: Piece, least: [Int], limit: Int, room: Size) -> Shortlist? {
  claim if result is some(list) { list.is_for(piece) }

  var steps = List.filled(piece.melody.size, List<Entry>()), size = 0
  for at in reverse 0..piece.melody.size {
    allowance = if at == 0 { limit } else { limit - least[at - 1] }
    entries = entries_at(piece, at, steps.get(at + 1) else [], allowance)
    size += entries.size
    if size > room { return none }
    steps[at] = entries
  }

  Shortlist { limit, steps }
}

// The voicings at this step from which the verse can be ended for less than the allowance. `later`
// has those of the next step.
fn entries_at(piece: Piece, at: Size, later: [Entry], allowance: Int) -> List<Entry> {
  proved require are_for_choir(piece, later)
  claim are_fit(piece, at, result)

  var entries = List<Entry>()
  is_held = piece.holds.has(at + 1)
  starts = Starts(piece, later)
  for voicing in rules.voicings(piece, at) {
    var cost = taste.sound_cost(piece, at, voicing)
    if at + 1 < piece.melody.size {
      way = starts.best_approach(piece, is_held, voicing, allowance - cost) else continue
      cost += way.cost
    }

    if cost < allowance { entries.push(Entry { voicing, cost_to_end: cost }) }
  }

  entries.sort_by_int(entry => entry.cost_to_end)
  entries
}

// The cheapest path to each end of a verse that follows one of these endings, if that costs less
// than the ceiling. Its cost includes that ending's.
pub fn Shortlist.next_verses(
  self,
  piece: Piece,
  endings: [Ending],
  ceiling: Int,
) -> List<Frozen<Path>> {
  proved require @is_for(piece) and not piece.melody.is_empty()
  proved require are_for_choir(piece, endings)
  claim are_singable(piece, piece.melody.size, result)

  var paths = List<Frozen<Path>>()
  returns = Starts(piece, endings, ends_verse: true)
  for entry in @steps[0] {
    way = returns.best_approach(piece, false, entry.voicing, ceiling - entry.cost_to_end)
      else continue
    paths.push(Frozen.of(Path(entry.voicing, way.cost + taste.sound_cost(piece, 0, entry.voicing))))
  }

  paths.sort_by_int(path => path.cost)
  for at in 1..@steps.size {
    invariant are_singable(piece, at, paths)

    var longer = List<Frozen<Path>>()
    is_held = piece.holds.has(at)
    starts = Starts(piece, paths)
    for entry in @steps[at] {
      invariant are_singable(piece, at + 1, longer)

      way = starts.best_approach(piece, is_held, entry.voicing, ceiling - entry.cost_to_end)
        else continue
      cost = way.cost + taste.sound_cost(piece, at, entry.voicing)
      longer.push(Frozen.of(lengthen(piece, at, paths[way.index], entry.voicing, cost)))
    }

    longer.sort_by_int(path => path.cost)
    paths = longer
  }

  paths
}
