import random
import ./model { chords, written }
import ./samples { full_choir, hymn }
import ./search { usual_margin }

test "a path costs what the cheapest does, and an estimate never costs more" (seed: u64) {
  set_time_limit(120s)
  var rng = random.new(seed), script = "{full_choir}FORBID fifths octaves\n"
  for _ in 0..2 + rng.below(4) {
    script.add("MELODY {written(65 + rng.below(8))}:{chords[rng.below(chords.size)].0}\n")
  }

  piece = samples.piece(script)
  full = full_search.follow(piece, full_search.openings(piece))
  (narrow, front) = follow(piece, margin: 20 + rng.below(60)) else return
  if narrow.steps() != full.steps() { return }
  for at, cost in narrow.least_costs { expect cost <= full.least_costs[at] }
  leads = Map.of(front, lead => (copy lead.notes(), copy lead))
  for best in full.paths.front {
    lead = leads[best.last]
    expect match lead.path {
      some(index) => lead.cost == best.cost and narrow.paths.front[index].cost == best.cost
      none => lead.cost <= best.cost
    }
  }
}

test "a hymn is settled within the usual margin, though it passes over some paths" {
  piece = samples.piece("{full_choir}FORBID fifths octaves\n{hymn}")
  expect follow(piece, usual_margin) is some((_, leads))
    and leads[0].path is not none
    and leads.any(lead => lead.path is none)
}
