// Finds the best path from which to move to a voicing. A divided choir can have tens of thousands
// of paths, so they're grouped by one part's last note after another, and a whole group is passed
// over as soon as its shared notes break a rule or cost too much.
import ./note { Pitch }
import ./piece { Piece }
import ./promises { is_fit_move }
import ./rules { Voicing, is_fit_move_for }
import ./search { Path }
import ./taste

// A path's index, and what it costs together with the move from it.
pub data Approach { index: Size, cost: Int }

// Paths whose last notes agree in the first few parts of the order. `pitch` is their note in the
// last of those parts, and `index` and `cost` are the cheapest path's. Subgroups agree in the next
// part too, and the cheapest comes first.
type Group { index: Size, cost: Int, pitch: Pitch, subgroups: List<Group> }

// One step's paths, grouped by the parts in `order`. If they end a verse, the move from them has to
// keep the rules but costs nothing.
pub type Starts {
  pub readonly paths: [Frozen<Path>],
  pub readonly order: List<Size>,
  groups: List<Group>,
  ends_verse: Bool,
}
  claim is_order(@order) and @order.size > 0
  claim are_groups(@groups, @paths, @order, 0)
  claim every path in @paths {
    path.last.size == @order.size and include(@groups, @paths, path.last, @order, 0)
  }

// Whether each part comes just once.
spec fn is_order(order: [Size]) -> Bool {
  (every part in 0..order.size { order.has(part) }) and every i in 0..order.size {
    order[i] < order.size and every j in 0..i { order[j] != order[i] }
  }
}

spec fn agree(a: [Pitch], b: [Pitch], parts: [Size]) -> Bool {
  every part in parts { part < a.size and part < b.size and a[part] == b[part] }
}

// Whether these are groups of the paths, which are divided down to the last part of the order.
spec fn are_groups(groups: [Group], paths: [Frozen<Path>], order: [Size], depth: Int) -> Bool {
  every group in groups {
    0 <= depth < order.size
      and group.index < paths.size
      and paths[group.index].last.size == order.size
      and (every sub in group.subgroups {
        sub.index < paths.size
          and agree(paths[sub.index].last, paths[group.index].last, order[..depth + 1])
      })
      and are_groups(group.subgroups, paths, order, depth + 1)
  }
}

// Whether the groups have a place for this voicing at every depth.
spec fn include(
  groups: [Group],
  paths: [Frozen<Path>],
  last: Voicing,
  order: [Size],
  depth: Int,
) -> Bool {
  0 <= depth < order.size and any group in groups {
    group.index < paths.size
      and agree(last, paths[group.index].last, order[..depth + 1])
      and (depth + 1 == order.size or include(group.subgroups, paths, last, order, depth + 1))
  }
}

// The paths have to be in order of cost.
pub fn Starts.new(piece: Piece, paths: [Frozen<Path>], ends_verse: Bool = false) -> Starts {
  require piece.voices.size > 0
  proved require every path in paths { path.last.size == piece.voices.size }
  claim result.paths == paths and result.order.size == piece.voices.size

  order = order_of_parts(piece)
  indexes = List.filled_by(paths.size, index => Size(index))
  Starts { paths, groups: divide(paths, indexes, order, 0), order, ends_verse }
}

// The parts that rule out the most come first: the melody, which is the same in every path, then
// those that can't leap far, and then the lowest.
fn order_of_parts(piece: Piece) -> List<Size> {
  claim is_order(result) and result.size == piece.voices.size

  List
    .filled_by(piece.voices.size, part => Size(part))
    .sorted_by(part => (part > 0, piece.voices[part].max_leap else Size.largest(), -part))
}

// Groups the paths at these indexes, which already agree in the parts before `depth`.
fn divide(paths: [Frozen<Path>], indexes: [Size], order: [Size], depth: Size) -> List<Group> {
  proved require depth <= order.size and is_order(order)
  proved require every index in indexes {
    index < paths.size and paths[index].last.size == order.size
  }

  proved require every a in indexes {
    every b in indexes { agree(paths[a].last, paths[b].last, order[..depth]) }
  }

  claim terminates
  claim are_groups(result, paths, order, depth)
  claim every group in result { indexes.has(group.index) }
  claim depth == order.size
    or every index in indexes { include(result, paths, paths[index].last, order, depth) }

  var groups = List<Group>()
  part = order.get(depth) else return groups
  lists = split(paths, indexes, part)
  for done, alike in lists {
    invariant every list in lists[..done] {
      every index in list { include(groups, paths, paths[index].last, order, depth) }
    }

    cheapest = paths[alike[0]]

    // allow(deep-input): it goes one level deeper for each voice
    subgroups = divide(paths, alike, order, depth + 1)
    groups.push(Group {
      index: alike[0],
      cost: cheapest.cost,
      pitch: cheapest.last[part],
      subgroups,
    })
  }

  groups
}

// Sorts the indexes into a list for each note on which this part ends, and keeps their order.
fn split(paths: [Frozen<Path>], indexes: [Size], part: Size) -> List<List<Size>> {
  proved require every index in indexes { index < paths.size and part < paths[index].last.size }
  claim every index in indexes {
    any alike in result { alike.has(index) }
  }

  claim every alike in result {
    alike.size > 0 and every index in alike {
      indexes.has(index) and paths[index].last[part] == paths[alike[0]].last[part]
    }
  }

  indexes.group_by(index => paths[index].last[part]).values()
}

// Whether any approach that has been found keeps the rules.
spec fn Starts.is_fit(
  self,
  piece: Piece,
  is_held: Bool,
  found: Approach?,
  voicing: Voicing,
) -> Bool {
  if found is some(approach) {
    approach.index < @paths.size
      and is_fit_move(piece, is_held, @paths[approach.index].last, voicing)
  }
}

// The cheapest way to move to this voicing, or none if every way breaks a rule or costs as much as
// the ceiling.
pub fn Starts.best_approach(
  self,
  piece: Piece,
  is_held: Bool,
  voicing: Voicing,
  ceiling: Int? = none,
) -> Approach? {
  proved require voicing.size == piece.voices.size and voicing.size == @order.size
  claim match result {
    some(best) =>
      best.index < @paths.size and is_fit_move(piece, is_held, @paths[best.index].last, voicing)
    none => ceiling is not none
      or every path in @paths { not is_fit_move(piece, is_held, path.last, voicing) }
  }

  var best: Approach? = none
  @improve(edit best, piece, is_held, voicing, ceiling, @groups, 0, 0)
  best
}

// Replaces `best` if a path in these groups beats it. The parts before `depth` in the order can all
// move to the voicing, at a cost of `motion`.
fn Starts.improve(
  self,
  edit best: Approach?,
  piece: Piece,
  is_held: Bool,
  voicing: Voicing,
  ceiling: Int?,
  groups: [Group],
  depth: Size,
  motion: Int,
) {
  proved require voicing.size == piece.voices.size and voicing.size == @order.size
  proved require depth < @order.size and are_groups(groups, @paths, @order, depth)
  proved require every group in groups {
    is_fit_move_for(piece, is_held, @paths[group.index].last, voicing, @order[..depth])
  }

  proved require @is_fit(piece, is_held, best, voicing)
  claim @is_fit(piece, is_held, best, voicing)
  claim if best is none and ceiling is none {
    old best is none and every last: Voicing {
      if include(groups, @paths, last, @order, depth) {
        not is_fit_move(piece, is_held, last, voicing)
      }
    }
  }

  part = @order[depth]
  for done, group in groups {
    invariant @is_fit(piece, is_held, best, voicing)

    // Only a ceiling can leave a legal move unfound.
    invariant if best is none and ceiling is none {
      old best is none and every last: Voicing {
        if include(groups[..done], @paths, last, @order, depth) {
          not is_fit_move(piece, is_held, last, voicing)
        }
      }
    }

    if not beats(group.index, group.cost + motion, best, ceiling) { break }
    moved = if @ends_verse {
      motion
    } else {
      motion + taste.step_cost(part, group.pitch, voicing[part])
    }

    if not beats(group.index, group.cost + moved, best, ceiling) { continue }
    if not rules.may_join(
      piece,
      is_held,
      @paths[group.index].last,
      voicing,
      @order[..depth],
      part,
    ) {
      continue
    }

    if depth + 1 == @order.size {
      best = Approach { index: group.index, cost: group.cost + moved }
    } else {
      @improve(edit best, piece, is_held, voicing, ceiling, group.subgroups, depth + 1, moved)
    }
  }
}

// A tie goes to the earlier path, so the order of the parts never decides which notes are sung.
fn beats(index: Size, cost: Int, best: Approach?, ceiling: Int?) -> Bool {
  rival = best else return if ceiling is some(limit) { cost < limit } else { true }
  cost < rival.cost or (cost == rival.cost and index < rival.index)
}
