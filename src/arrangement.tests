// Compares the printed parts with every arrangement that the model allows. The two share only the
// costs in taste.stet.
import random
import ./model { Beat, Case, Singer, chords, interval_names, pitch_of, written }
import ./note
import ./samples
import ./score
import ./taste

fn random_case(seed: u64) -> Case {
  var rng = random.new(seed)
  shift = rng.below(13) - 6
  var singers = List<Singer>(), beats = List<Beat>(), forbidden = List<Text>()
  for part in 0..1 + rng.below(4) {
    low = 60 - 5 * part + rng.below(5)
    singers.push(
      if part == 0 {
        Singer { low, high: 75, max_leap: 10 }
      } else {
        Singer { low, high: low + 3 + rng.below(9), max_leap: 1 + rng.below(9) }
      }
    )
  }

  for _ in 0..1 + rng.below(4) {
    (chord_name, classes) = chords[rng.below(chords.size)]
    var pins = Map<Int, Int>()
    for part in 1..singers.size {
      if rng.below(12) == 0 { pins[part] = singers[part].low - 1 + rng.below(9) }
    }

    tones = classes.map(class => (class + shift).floor_mod(12))
    beats.push(Beat { tune: 63 + rng.below(14), chord_name, tones, pins })
  }

  for name in interval_names {
    if rng.below(3) == 0 { forbidden.push(name) }
  }

  Case { singers, beats, forbidden, shift }
}

fn Case.script(self) -> Text {
  var text = "FORBID {if @forbidden.is_empty() { "none" } else { @forbidden.join(" ") }}\n"

  // The drawn ranges needn't be in order, so each voice takes its place before it gets its range.
  for part in 0..@singers.size { text.add("VOICE v{part} C4 C4\n") }
  for part, singer in @singers { text.add("VOICE v{part} {singer.words()}\n") }

  for beat in @beats {
    text.add("MELODY {written(beat.tune - @shift)}:{beat.chord_name}\n")
  }

  text.add("ARRANGE\nKEY {@shift}\nAGREE\n")
  for at, beat in @beats {
    for part, pitch in beat.pins { text.add("PIN v{part} {at + 1} {written(pitch)}\n") }
    if beat.is_held { text.add("HOLD {at + 1}\n") }
  }

  text
}

// Every arrangement of as many chords as can be reached.
fn Case.longest_arrangements(self) -> List<List<Voicing>> {
  var found: List<List<Voicing>> = [[]]
  for _ in @beats {
    var longer = List<List<Voicing>>()
    for rows in found {
      for row in @rows_after(rows.size, rows.last() else []) { longer.push(copy rows + [row]) }
    }

    if longer.is_empty() { break }
    found = longer
  }

  found
}

fn motion_cost(before: Voicing, after: Voicing) -> Int {
  List.filled_by(after.size, part => taste.step_cost(part, before[part], after[part])).sum()
}

fn cost(piece: Piece, rows: [Voicing]) -> Int {
  var total = 0
  for at, row in rows {
    total += taste.sound_cost(piece, at, row)
    if at > 0 { total += motion_cost(rows[at - 1], row) }
  }

  total
}

// Reads the printed parts back, as a row for each chord. An impossible piece has no parts, so its
// table is read instead, as far as it reaches.
fn printed_rows(arrangement: Arrangement) -> List<Voicing> {
  if arrangement.first_unreachable() is some(reach) { return table_rows(arrangement, reach) }
  var rows = List.filled(arrangement.voicings.size, Voicing())
  for line in score.parts(arrangement).lines() {
    // Every chord here lasts one beat.
    sung = line.words().list()[1..].flat_map(word => {
      (name, length) = word.cut('=')
      beats = (length else "1").to_int() else panic("{word} doesn't last whole beats")
      List.filled(beats, note.Pitch(pitch_of(name)))
    })

    for at, pitch in sung { rows[at].push(pitch) }
  }

  rows
}

// The piece has to fit in one table.
fn table_rows(arrangement: Arrangement, reach: Size) -> List<Voicing> {
  table = score.overview(arrangement)
  voices = table.lines()[2..].map(line => line.words().list())
  List.filled_by(
    reach,
    at => voices.map(
      words => note.Pitch(pitch_of(words[1 + at].trim_prefix("~").trim_suffix("*")))
    ),
  )
}

// Returns whether the whole piece could be arranged.
fn compare_with_model(case: Case) -> Bool {
  piece = samples.piece(case.script())
  arrangement = Arrangement(piece)
  rows = printed_rows(arrangement)
  allowed = case.longest_arrangements()
  expect allowed.has(rows)
  expect cost(piece, rows) == allowed.map(other => cost(piece, other)).min()
  expect (arrangement.first_unreachable() else case.beats.size) == allowed[0].size
  rows.size == case.beats.size
}

test "the parts are the cheapest that the model allows, and reach as far" (seed: u64) {
  _ = compare_with_model(random_case(seed))
}

test "the model's cases include plenty of possible pieces, and of impossible ones" {
  possible =
    List.filled_by(1000, seed => compare_with_model(random_case(u64(seed)))).count(each => each)
  expect 250 < possible < 750
}

// Holds about half of the chords. Most of those repeat the chord before, so that they can be sung.
fn with_holds(take case: Case, seed: u64) -> Case {
  var rng = random.new(~seed)
  for at in 1..case.beats.size {
    if rng.below(2) == 0 { continue }
    source = case.beats[if rng.below(4) == 0 { at } else { at - 1 }]
    case.beats[at] = Beat {
      ..case.beats[at],
      chord_name: source.chord_name,
      tones: source.tones,
      is_held: true,
    }
  }

  case
}

test "the parts are the cheapest that keep every hold, and reach as far" (seed: u64) {
  _ = compare_with_model(with_holds(random_case(seed), seed))
}

test "those holds can often be sung, and often can't" {
  set_time_limit(120s)
  var sung = 0, blocked = 0
  for seed in 0..1000 {
    free = random_case(u64(seed))
    held = with_holds(free, u64(seed))
    if held == free or free.singers.size == 1 or free.reach() < free.beats.size { continue }
    if compare_with_model(held) { sung += 1 } else { blocked += 1 }
  }

  expect sung >= 20 and blocked >= 20
}

// The lowest cost of any arrangement of the whole piece, worked out a chord at a time.
fn Case.lowest_cost(self, piece: Piece) -> Int? {
  var costs = Map<Voicing, Int>()
  costs[Voicing()] = 0
  for at in 0..@beats.size {
    var next = Map<Voicing, Int>()
    for before, so_far in costs {
      for row in @rows_after(at, before) {
        motion = if at == 0 { 0 } else { motion_cost(before, row) }
        total = so_far + motion + taste.sound_cost(piece, at, row)
        next[row] = min(total, next.get(row) else total)
      }
    }

    costs = next
  }

  costs.values().min()
}

test "a piece that's too long to try every arrangement is still the cheapest" (seed: u64) {
  set_time_limit(120s)
  var rng = random.new(seed)
  singers =
    List.filled_by(4, part => Singer { low: 60 - 6 * part, high: 73 - 6 * part, max_leap: none })
  beats = List.filled_by(13 + rng.below(20), _ => {
    (chord_name, tones) = chords[rng.below(chords.size)]
    Beat { tune: 65 + rng.below(8), chord_name, tones, pins: Map() }
  })

  case = Case { singers, beats, forbidden: ["fifths", "octaves"], shift: 0 }
  piece = samples.piece(case.script())
  rows = printed_rows(Arrangement(piece))
  expect rows.size == beats.size
  expect cost(piece, rows) == case.lowest_cost(piece)
}

// Eight voices that overlap, of which some can't leap far.
fn divided_case(seed: u64) -> Case {
  var rng = random.new(seed)
  singers = List.filled_by(8, part => {
    max_leap: Int? = if part > 0 and rng.below(3) == 0 { 2 + rng.below(4) } else { none }
    Singer { low: 65 - 3 * part, high: 72 - 3 * part, max_leap }
  })

  beats = List.filled_by(4, _ => {
    (chord_name, tones) = chords[rng.below(chords.size)]
    Beat { tune: 67 + rng.below(6), chord_name, tones, pins: Map() }
  })

  forbidden = List.filled_by(rng.below(3), _ => copy interval_names[rng.below(12)])
  Case { singers, beats, forbidden, shift: 0 }
}

test "a divided choir's parts are the cheapest too, and reach as far" (seed: u64) {
  set_time_limit(120s)
  compare_with_plain_search(divided_case(seed))
}

test "so are a divided choir's parts with holds" (seed: u64) {
  set_time_limit(120s)
  compare_with_plain_search(with_holds(divided_case(seed), seed))
}

fn compare_with_plain_search(case: Case) {
  piece = samples.piece(case.script())
  rows = printed_rows(Arrangement(piece))
  if rows.size == case.beats.size {
    expect cost(piece, rows) == case.lowest_cost(piece)
  } else {
    expect rows.size == case.reach()
  }
}

test "those divided choirs can usually sing their pieces" {
  set_time_limit(120s)
  cases = List.filled_by(20, seed => divided_case(u64(seed)))
  expect cases.count(case => case.reach() == case.beats.size) >= 10
}
