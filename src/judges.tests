// Two slow ways to find what the best arrangement costs. They follow the model's rules, and share
// only the costs in taste.stet with the server.
import ./model { Case, Row }
import ./piece { Piece }
import ./taste

pub data Verdict {
  // How many chords of a verse can be reached, and the lowest cost of singing that many.
  reach: Size,
  cost_once: Int,
  // The lowest cost of a whole verse that can be sung as many times as was asked, if there is one.
  cost_repeated: Int?,
}

fn motion_cost(before: Row, after: Row) -> Int {
  List.filled_by(after.size, part => taste.step_cost(part, before[part], after[part])).sum()
}

pub fn cost(piece: Piece, rows: [Row]) -> Int {
  var total = 0
  for at, row in rows {
    total += taste.sound_cost(piece, at, row)
    if at > 0 { total += motion_cost(rows[at - 1], row) }
  }

  total
}

pub fn try_every_arrangement(case: Case, piece: Piece) -> Verdict {
  longest = longest_arrangements(case)
  Verdict {
    reach: longest[0].size,
    cost_once: longest.map(rows => cost(piece, rows)).min() else panic("there's always one"),
    cost_repeated: longest
      .filter(rows => case.allows_all(rows))
      .map(rows => cost(piece, rows))
      .min(),
  }
}

// Every arrangement of as many chords as can be reached.
fn longest_arrangements(case: Case) -> List<List<Row>> {
  var found: List<List<Row>> = [[]]
  for _ in case.steps {
    var longer = List<List<Row>>()
    for rows in found {
      for row in case.rows_after(rows.size, rows.last() else []) { longer.push(copy rows + [row]) }
    }

    if longer.is_empty() { break }
    found = longer
  }

  found
}

// This is for pieces that have too many arrangements to try.
pub fn search_plainly(case: Case, piece: Piece) -> Verdict {
  openings = case.rows_after(0, [])
  if openings.is_empty() {
    return Verdict { reach: 0, cost_once: 0, cost_repeated: none }
  }

  (reach, costs) = ending_costs(case, piece, openings)
  cost_once = costs.values().min() else panic("there's always one")
  if reach < case.steps.size { return Verdict { reach, cost_once, cost_repeated: none } }
  if case.verses == 1 {
    return Verdict { reach, cost_once, cost_repeated: cost_once }
  }

  round_trips = openings.flat_map(first => {
    (sung, ends) = ending_costs(case, piece, [first])
    ends.filter((last, _) => sung == reach and case.allows(0, last, first)).values()
  })

  Verdict { reach, cost_once, cost_repeated: round_trips.min() }
}

// How many chords can be sung from these openings, and the lowest cost of ending there on each row.
// It's worked out a chord at a time.
fn ending_costs(case: Case, piece: Piece, openings: [Row]) -> (Size, Map<Row, Int>) {
  var costs = Map.of(openings, row => (copy row, taste.sound_cost(piece, 0, row)))
  for at in 1..case.steps.size {
    var next = Map<Row, Int>()
    for before, so_far in costs {
      for row in case.rows_after(at, before) {
        total = so_far + motion_cost(before, row) + taste.sound_cost(piece, at, row)
        next[row] = min(total, next.get(row) else total)
      }
    }

    if next.is_empty() { return (at, costs) }
    costs = next
  }

  (case.steps.size, costs)
}
