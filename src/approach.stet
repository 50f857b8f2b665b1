// Finds the best start from which to move to a voicing. A divided choir can have tens of thousands
// of starts, so they're grouped by one part's note after another, and a whole group is passed over
// as soon as its shared notes break a rule or cost too much.
import ./note { Pitch }
import ./piece { Piece }
import ./promises { is_fit_move }
import ./rules { Voicing, is_fit_move_for }
import ./taste

// Anything that a move can start from: a voicing, and a cost to which the move's own is added.
pub trait Start {
  notes(self) -> [Pitch]
  base_cost(self) -> Int
}

// Whether each of these has a note for every voice.
pub spec fn are_for_choir<S: Start>(piece: Piece, starts: [S]) -> Bool {
  every start in starts { start.notes().size == piece.voices.size }
}

pub spec fn reaches<S: Start>(starts: [S], voicing: Voicing) -> Bool {
  any start in starts { start.notes() == voicing }
}

pub spec fn can_approach<S: Start>(
  piece: Piece,
  is_held: Bool,
  starts: [S],
  voicing: Voicing,
) -> Bool {
  any start in starts { is_fit_move(piece, is_held, start.notes(), voicing) }
}

// A start's index, and what it costs together with the move from it.
pub data Approach { index: Size, cost: Int }

// Starts whose notes agree in the first few parts of the order. `pitch` is their note in the
// last of those parts, and `index` and `cost` are the cheapest start's. Subgroups agree in the next
// part too, and the cheapest comes first.
type Group { index: Size, cost: Int, pitch: Pitch, subgroups: List<Group> }

// One step's starts, grouped by the parts in `order`. If they end a verse, the move from them has
// to keep the rules but costs nothing.
pub type Starts<S: Start> {
  pub readonly members: [S],
  pub readonly order: List<Size>,
  groups: List<Group>,
  ends_verse: Bool,
}
  claim is_order(@order) and @order.size > 0
  claim are_groups(@groups, @members, @order, 0)
  claim every start in @members {
    start.notes().size == @order.size and include(@groups, @members, start.notes(), @order, 0)
  }

// Whether each part comes just once.
spec fn is_order(order: [Size]) -> Bool {
  (every part in 0..order.size { order.has(part) }) and every i in 0..order.size {
    order[i] < order.size and every j in 0..i { order[j] != order[i] }
  }
}

spec fn agree(a: [Pitch], b: [Pitch], parts: [Size]) -> Bool {
  every part in parts { part < a.size and part < b.size and a[part] == b[part] }
}

// Whether these are groups of the starts, which are divided down to the last part of the order.
spec fn are_groups<S: Start>(groups: [Group], starts: [S], order: [Size], depth: Int) -> Bool {
  every group in groups {
    0 <= depth < order.size
      and group.index < starts.size
      and starts[group.index].notes().size == order.size
      and (every sub in group.subgroups {
        sub.index < starts.size
          and agree(starts[sub.index].notes(), starts[group.index].notes(), order[..depth + 1])
      })
      and are_groups(group.subgroups, starts, order, depth + 1)
  }
}

// Whether the groups have a place for this voicing at every depth.
spec fn include<S: Start>(
  groups: [Group],
  starts: [S],
  notes: Voicing,
  order: [Size],
  depth: Int,
) -> Bool {
  0 <= depth < order.size and any group in groups {
    group.index < starts.size
      and agree(notes, starts[group.index].notes(), order[..depth + 1])
      and (depth + 1 == order.size or include(group.subgroups, starts, notes, order, depth + 1))
  }
}

// The starts have to be in order of cost.
pub fn Starts.new<S: Start>(piece: Piece, starts: [S], ends_verse: Bool = false) -> Starts<S> {
  require piece.voices.size > 0
  proved require are_for_choir(piece, starts)
  claim result.members == starts and result.order.size == piece.voices.size

  order = order_of_parts(piece)
  indexes = List.filled_by(starts.size, index => Size(index))
  Starts { members: starts, groups: divide(starts, indexes, order, 0), order, ends_verse }
}

// The parts that rule out the most come first: the melody, which is the same in every start, then
// those that can't leap far, and then the lowest.
fn order_of_parts(piece: Piece) -> List<Size> {
  claim is_order(result) and result.size == piece.voices.size

  List
    .filled_by(piece.voices.size, part => Size(part))
    .sorted_by(part => (part > 0, piece.voices[part].max_leap else Size.largest(), -part))
}

// Groups the starts at these indexes, which already agree in the parts before `depth`.
fn divide<S: Start>(starts: [S], indexes: [Size], order: [Size], depth: Size) -> List<Group> {
  proved require depth <= order.size and is_order(order)
  proved require every index in indexes {
    index < starts.size and starts[index].notes().size == order.size
  }

  proved require every a in indexes {
    every b in indexes { agree(starts[a].notes(), starts[b].notes(), order[..depth]) }
  }

  claim terminates
  claim are_groups(result, starts, order, depth)
  claim every group in result { indexes.has(group.index) }
  claim depth == order.size
    or every index in indexes { include(result, starts, starts[index].notes(), order, depth) }

  var groups = List<Group>()
  part = order.get(depth) else return groups
  lists = split(starts, indexes, part)
  for done, alike in lists {
    invariant every list in lists[..done] {
      every index in list { include(groups, starts, starts[index].notes(), order, depth) }
    }

    cheapest = starts[alike[0]]

    // allow(deep-input): it goes one level deeper for each voice
    subgroups = divide(starts, alike, order, depth + 1)
    groups.push(Group {
      index: alike[0],
      cost: cheapest.base_cost(),
      pitch: cheapest.notes()[part],
      subgroups,
    })
  }

  groups
}

// Sorts the indexes into a list for each note that this part has, and keeps their order.
fn split<S: Start>(starts: [S], indexes: [Size], part: Size) -> List<List<Size>> {
  proved require every index in indexes {
    index < starts.size and part < starts[index].notes().size
  }

  claim every index in indexes {
    any alike in result { alike.has(index) }
  }

  claim every alike in result {
    alike.size > 0 and every index in alike {
      indexes.has(index) and starts[index].notes()[part] == starts[alike[0]].notes()[part]
    }
  }

  indexes.group_by(index => starts[index].notes()[part]).values()
}

// Whether any approach that has been found keeps the rules.
spec fn Starts.is_legal(
  self,
  piece: Piece,
  is_held: Bool,
  found: Approach?,
  voicing: Voicing,
) -> Bool {
  if found is some(approach) {
    approach.index < @members.size
      and is_fit_move(piece, is_held, @members[approach.index].notes(), voicing)
  }
}

// The cheapest way to move to this voicing, or none if every way breaks a rule or costs as much as
// the ceiling.
pub fn Starts.best_approach(
  self,
  piece: Piece,
  is_held: Bool,
  voicing: Voicing,
  ceiling: Int? = none,
) -> Approach? {
  proved require voicing.size == piece.voices.size and voicing.size == @order.size
  claim match result {
    some(best) => best.index < @members.size
      and is_fit_move(piece, is_held, @members[best.index].notes(), voicing)
    none => ceiling is not none
      or every start in @members { not is_fit_move(piece, is_held, start.notes(), voicing) }
  }

  var best: Approach? = none
  @improve(edit best, piece, is_held, voicing, ceiling, @groups, 0, 0)
  best
}

// Replaces `best` if a start in these groups is better. The parts before `depth` in the order can
// all move to the voicing, at a cost of `motion`.
fn Starts.improve(
  self,
  edit best: Approach?,
  piece: Piece,
  is_held: Bool,
  voicing: Voicing,
  ceiling: Int?,
  groups: [Group],
  depth: Size,
  motion: Int,
) {
  proved require voicing.size == piece.voices.size and voicing.size == @order.size
  proved require depth < @order.size and are_groups(groups, @members, @order, depth)
  proved require every group in groups {
    is_fit_move_for(piece, is_held, @members[group.index].notes(), voicing, @order[..depth])
  }

  proved require @is_legal(piece, is_held, best, voicing)
  claim @is_legal(piece, is_held, best, voicing)
  claim if best is none and ceiling is none {
    old best is none and every notes: Voicing {
      if include(groups, @members, notes, @order, depth) {
        not is_fit_move(piece, is_held, notes, voicing)
      }
    }
  }

  part = @order[depth]
  for done, group in groups {
    invariant @is_legal(piece, is_held, best, voicing)

    // Only a ceiling can leave a legal move unfound.
    invariant if best is none and ceiling is none {
      old best is none and every notes: Voicing {
        if include(groups[..done], @members, notes, @order, depth) {
          not is_fit_move(piece, is_held, notes, voicing)
        }
      }
    }

    if not is_better(group.index, group.cost + motion, best, ceiling) { break }
    moved = if @ends_verse {
      motion
    } else {
      motion + taste.step_cost(part, group.pitch, voicing[part])
    }

    if not is_better(group.index, group.cost + moved, best, ceiling) { continue }
    if not rules.may_join(
      piece,
      is_held,
      @members[group.index].notes(),
      voicing,
      @order[..depth],
      part,
    ) {
      continue
    }

    if depth + 1 == @order.size {
      best = Approach { index: group.index, cost: group.cost + moved }
    } else {
      @improve(edit best, piece, is_held, voicing, ceiling, group.subgroups, depth + 1, moved)
    }
  }
}

// A tie goes to the earlier start, so the order of the parts never decides which notes are sung.
fn is_better(index: Size, cost: Int, best: Approach?, ceiling: Int?) -> Bool {
  rival = best else return if ceiling is some(limit) { cost < limit } else { true }
  cost < rival.cost or (cost == rival.cost and index < rival.index)
}
