import random
import ./model { chords, written }
import ./samples { full_choir, hymn }
import ./search { usual_margin }

test "a path costs what the cheapest does, and an estimate never costs more" (seed: u64) {
  set_time_limit(120s)
  var rng = random.new(seed), script = "{full_choir}FORBID fifths octaves\n"
  for _ in 0..2 + rng.below(4) {
    script.add("MELODY {written(65 + rng.below(8))}:{chords[rng.below(chords.size)].0}\n")
  }

  piece = samples.piece(script)
  full = full_search.follow(piece, full_search.openings(piece))
  narrow = follow(piece, margin: 20 + rng.below(60)) else return
  if narrow.steps() != full.steps() { return }
  for at, cost in narrow.least_costs { expect cost <= full.least_costs[at] }
  leads = Map.of(narrow.front, lead => (copy lead.notes(), copy lead))
  for best in full.front {
    expect match leads[best.last] {
      :path(path) => path.cost == best.cost
      :estimate(_, least_cost) => least_cost <= best.cost
    }
  }
}

test "a hymn is settled within the usual margin, though it passes over some paths" {
  piece = samples.piece("{full_choir}FORBID fifths octaves\n{hymn}")
  expect follow(piece, usual_margin) is some(progress)
    and progress.front[0] is :path(_)
    and progress.front.any(lead => lead is :estimate(_, _))
}
