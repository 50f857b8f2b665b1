// Compares the printed parts with every arrangement that the model allows. The two share only the
// costs in taste.stet.
import random
import ./model { Case, Singer, Step, chords, interval_names, pitch_of, written }
import ./note
import ./samples
import ./score
import ./tables
import ./taste

fn random_case(seed: u64) -> Case {
  var rng = random.new(seed)
  shift = rng.below(13) - 6
  var singers = List<Singer>(), steps = List<Step>(), forbidden = List<Text>()
  for part in 0..1 + rng.below(4) {
    low = 60 - 5 * part + rng.below(5)
    singers.push(
      if part == 0 {
        Singer { low, high: 75, max_leap: 10 }
      } else {
        Singer { low, high: low + 3 + rng.below(9), max_leap: 1 + rng.below(9) }
      }
    )
  }

  for _ in 0..1 + rng.below(4) {
    (chord_name, classes) = chords[rng.below(chords.size)]
    var pins = Map<Int, Int>()
    for part in 1..singers.size {
      if rng.below(12) == 0 { pins[part] = singers[part].low - 1 + rng.below(9) }
    }

    tones = classes.map(class => (class + shift).floor_mod(12))
    steps.push(Step { tune: 63 + rng.below(14), chord_name, tones, pins })
  }

  for name in interval_names {
    if rng.below(3) == 0 { forbidden.push(name) }
  }

  Case { singers, steps, forbidden, shift }
}

fn Case.script(self) -> Text {
  var text = "FORBID {if @forbidden.is_empty() { "none" } else { @forbidden.join(" ") }}\n"

  // The drawn ranges needn't be in order, so each voice takes its place before it gets its range.
  for part in 0..@singers.size { text.add("VOICE v{part} C4 C4\n") }
  for part, singer in @singers { text.add("VOICE v{part} {singer.words()}\n") }

  for step in @steps {
    text.add("MELODY {written(step.tune - @shift)}:{step.chord_name}\n")
  }

  text.add("VERSES {@verses}\nARRANGE\nKEY {@shift}\nAGREE\n")
  for at, step in @steps {
    for part, pitch in step.pins { text.add("PIN v{part} {at + 1} {written(pitch)}\n") }
    if step.is_held { text.add("HOLD {at + 1}\n") }
  }

  text
}

// Every arrangement of as many chords as can be reached.
fn Case.longest_arrangements(self) -> List<List<Voicing>> {
  var found: List<List<Voicing>> = [[]]
  for _ in @steps {
    var longer = List<List<Voicing>>()
    for rows in found {
      for row in @rows_after(rows.size, rows.last() else []) { longer.push(copy rows + [row]) }
    }

    if longer.is_empty() { break }
    found = longer
  }

  found
}

fn motion_cost(before: Voicing, after: Voicing) -> Int {
  List.filled_by(after.size, part => taste.step_cost(part, before[part], after[part])).sum()
}

fn cost(piece: Piece, rows: [Voicing]) -> Int {
  var total = 0
  for at, row in rows {
    total += taste.sound_cost(piece, at, row)
    if at > 0 { total += motion_cost(rows[at - 1], row) }
  }

  total
}

// Reads the printed parts back, as a row for each chord of the first verse. An impossible piece has
// no parts, so its table is read instead, as far as it reaches.
fn printed_rows(arrangement: Arrangement) -> List<Voicing> {
  if arrangement.blockage() is some(blockage) {
    return tables.read(score.overview(arrangement).lines()).rows(blockage.step())
  }

  var rows = List.filled(arrangement.voicings.size, Voicing())
  for line in score.parts(arrangement).lines() {
    // Every chord here lasts one beat.
    sung = line.cut('|').0.words().list()[1..].flat_map(word => {
      (name, length) = word.cut('=')
      beats = (length else "1").to_int() else panic("{word} doesn't last whole beats")
      List.filled(beats, note.Pitch(pitch_of(name)))
    })

    for at, pitch in sung { rows[at].push(pitch) }
  }

  rows
}

// The usual margin seldom cuts off a path that matters, so narrow ones are tried too.
fn compare_margins(piece: Piece, rows: [Voicing]) {
  for margin in [0, 8, 20, 40] {
    expect search.arrange_with_shortcuts(piece, margin, search.usual_room) == rows
  }

  expect search.arrange_in_full(piece) == rows
}

// Returns whether the whole piece could be arranged.
fn compare_with_model(case: Case) -> Bool {
  piece = samples.piece(case.script())
  arrangement = Arrangement(piece)
  rows = printed_rows(arrangement)
  allowed = case.longest_arrangements()
  compare_margins(piece, rows)
  expect allowed.has(rows)
  expect cost(piece, rows) == allowed.map(other => cost(piece, other)).min()
  expect (arrangement.blockage()?.step() else case.steps.size) == allowed[0].size
  rows.size == case.steps.size
}

test "the parts are the cheapest that the model allows, and reach as far" (seed: u64) {
  _ = compare_with_model(random_case(seed))
}

test "the model's cases include plenty of possible pieces, and of impossible ones" {
  possible =
    List.filled_by(1000, seed => compare_with_model(random_case(u64(seed)))).count(each => each)
  expect 250 < possible < 750
}

// Holds about half of the chords. Most of those repeat the chord before, so that they can be sung.
fn with_holds(take case: Case, seed: u64) -> Case {
  var rng = random.new(~seed)
  for at in 1..case.steps.size {
    if rng.below(2) == 0 { continue }
    source = case.steps[if rng.below(4) == 0 { at } else { at - 1 }]
    case.steps[at] = Step {
      ..case.steps[at],
      chord_name: source.chord_name,
      tones: source.tones,
      is_held: true,
    }
  }

  case
}

test "the parts are the cheapest that keep every hold, and reach as far" (seed: u64) {
  _ = compare_with_model(with_holds(random_case(seed), seed))
}

test "those holds can often be sung, and often can't" {
  set_time_limit(120s)
  var sung = 0, blocked = 0
  for seed in 0..1000 {
    free = random_case(u64(seed))
    held = with_holds(free, u64(seed))
    if held == free or free.singers.size == 1 or free.reach() < free.steps.size { continue }
    if compare_with_model(held) { sung += 1 } else { blocked += 1 }
  }

  expect sung >= 20 and blocked >= 20
}

// The lowest cost of any arrangement of the whole piece.
fn Case.lowest_cost(self, piece: Piece) -> Int? {
  openings = @rows_after(0, [])
  if @verses == 1 { return @ending_costs(piece, openings).values().min() }
  openings
    .flat_map(first => {
      @ending_costs(piece, [first]).filter((last, _) => @allows(0, last, first)).values()
    })
    .min()
}

// The lowest cost of a verse that has one of these openings, for each row that it can end on. It's
// worked out a chord at a time.
fn Case.ending_costs(self, piece: Piece, openings: [Voicing]) -> Map<Voicing, Int> {
  var costs = Map.of(openings, row => (copy row, taste.sound_cost(piece, 0, row)))
  for at in 1..@steps.size {
    var next = Map<Voicing, Int>()
    for before, so_far in costs {
      for row in @rows_after(at, before) {
        total = so_far + motion_cost(before, row) + taste.sound_cost(piece, at, row)
        next[row] = min(total, next.get(row) else total)
      }
    }

    costs = next
  }

  costs
}

test "a piece that's too long to try every arrangement is still the cheapest" (seed: u64) {
  set_time_limit(120s)
  var rng = random.new(seed)
  singers =
    List.filled_by(4, part => Singer { low: 60 - 6 * part, high: 73 - 6 * part, max_leap: none })
  steps = List.filled_by(13 + rng.below(20), _ => {
    (chord_name, tones) = chords[rng.below(chords.size)]
    Step { tune: 65 + rng.below(8), chord_name, tones, pins: Map() }
  })

  case = Case { singers, steps, forbidden: ["fifths", "octaves"], shift: 0 }
  piece = samples.piece(case.script())
  rows = printed_rows(Arrangement(piece))
  compare_margins(piece, rows)
  expect rows.size == steps.size
  expect cost(piece, rows) == case.lowest_cost(piece)
}

// Eight voices that overlap, of which some can't leap far.
fn divided_case(seed: u64) -> Case {
  var rng = random.new(seed)
  singers = List.filled_by(8, part => {
    max_leap: Int? = if part > 0 and rng.below(3) == 0 { 2 + rng.below(4) } else { none }
    Singer { low: 65 - 3 * part, high: 72 - 3 * part, max_leap }
  })

  steps = List.filled_by(4, _ => {
    (chord_name, tones) = chords[rng.below(chords.size)]
    Step { tune: 67 + rng.below(6), chord_name, tones, pins: Map() }
  })

  forbidden = List.filled_by(rng.below(3), _ => copy interval_names[rng.below(12)])
  Case { singers, steps, forbidden, shift: 0 }
}

test "a divided choir's parts are the cheapest too, and reach as far" (seed: u64) {
  set_time_limit(120s)
  compare_with_plain_search(divided_case(seed))
}

test "so are a divided choir's parts with holds" (seed: u64) {
  set_time_limit(120s)
  compare_with_plain_search(with_holds(divided_case(seed), seed))
}

fn compare_with_plain_search(case: Case) {
  piece = samples.piece(case.script())
  rows = printed_rows(Arrangement(piece))
  compare_margins(piece, rows)
  if rows.size == case.steps.size {
    expect cost(piece, rows) == case.lowest_cost(piece)
  } else {
    expect rows.size == case.reach()
  }
}

test "those divided choirs can usually sing their pieces" {
  set_time_limit(120s)
  cases = List.filled_by(20, seed => divided_case(u64(seed)))
  expect cases.count(case => case.reach() == case.steps.size) >= 10
}

// A choir that can usually sing a verse, but has enough rules that it often can't just repeat it.
fn case_with_verses(seed: u64, voices: Size, length: Size) -> Case {
  var rng = random.new(seed)
  singers = List.filled_by(voices, part => {
    max_leap: Int? = if part > 0 and rng.below(3) > 0 { 2 + rng.below(3) } else { none }
    Singer { low: 63 - 4 * part, high: 72 - 4 * part, max_leap }
  })

  steps = List.filled_by(length, _ => {
    (chord_name, tones) = chords[rng.below(chords.size)]
    Step { tune: 67 + rng.below(6), chord_name, tones, pins: Map() }
  })

  forbidden = List.filled_by(rng.below(5), _ => copy interval_names[rng.below(12)])
  var case = Case { singers, steps, forbidden, shift: 0, verses: 2 + rng.below(7) }

  // Pins at the two ends are what most often leaves no way back.
  pinned = 1 + rng.below(voices - 1)
  for at in [0, length - 1] {
    rows = case.rows_after(at, [])
    if rng.below(2) == 0 and rng.choice(rows) is some(row) {
      case.steps[at].pins[pinned] = row[pinned]
    }
  }

  if rng.below(3) == 0 { with_holds(case, seed) } else { case }
}

// What having several verses does to a piece.
type Outcome = blocked_in_verse | same_notes | other_notes | blocked_between_verses

// `lowest` is the cost of the best arrangement that the model allows.
fn compare_verses(case: Case, piece: Piece, lowest: Int?) -> Outcome {
  arrangement = Arrangement(piece)
  once = printed_rows(Arrangement(samples.piece(case.script() + "VERSES 1")))
  if lowest is none {
    is_whole = case.reach() == case.steps.size
    expect arrangement.blockage()
      == if is_whole { Blockage.between_verses } else { :in_verse(case.reach()) }
    expect arrangement.voicings == once
    return if is_whole { :blocked_between_verses } else { :blocked_in_verse }
  }

  rows = printed_rows(arrangement)
  expect case.allows_all(rows) and cost(piece, rows) == lowest

  // Pieces this small would otherwise never have an estimate that matters, or run out of room.
  for (margin, room) in [(20, 1000), (20, 0), (80, 0), (80, 20)] {
    other = search.arrange_with_shortcuts(piece, margin, Size(room))
    expect case.allows_all(other) and cost(piece, other) == lowest
  }

  if not case.allows_all(once) { return :other_notes }
  expect rows == once
  :same_notes
}

fn compare_verses_with_every_arrangement(seed: u64) -> Outcome {
  case = case_with_verses(seed, voices: 2 + Size(seed % 3), length: 1 + Size(seed / 3 % 5))
  piece = samples.piece(case.script())
  allowed = case.longest_arrangements().filter(rows => case.allows_all(rows))
  compare_verses(case, piece, allowed.map(rows => cost(piece, rows)).min())
}

test "several verses get the cheapest parts that can be sung straight through" (seed: u64) {
  set_time_limit(120s)
  _ = compare_verses_with_every_arrangement(seed)
}

test "those verses often change the notes, often don't, and sometimes can't be repeated" {
  set_time_limit(120s)
  outcomes = List.filled_by(1000, seed => compare_verses_with_every_arrangement(u64(seed)))
  for outcome in Outcome.all { expect outcomes.count(each => each == outcome) >= 10 }
}

fn compare_verses_with_plain_search(case: Case) {
  piece = samples.piece(case.script())
  _ = compare_verses(case, piece, case.lowest_cost(piece))
}

test "so do a longer piece's verses, and a larger choir's" (seed: u64) {
  set_time_limit(120s)
  (voices, length) = [(4, 10), (6, 3), (6, 4)][Size(seed % 3)]
  compare_verses_with_plain_search(case_with_verses(seed, Size(voices), Size(length)))
}

// About one short piece in a hundred needs this. Leaving out either half loses some of these.
test "so do pieces whose best verse is only found by trying the endings in halves" {
  set_time_limit(120s)
  (voices, seed) = each((4, 625), (4, 669), (4, 729), (5, 763), (5, 774), (6, 183), (6, 1424))
  compare_verses_with_plain_search(case_with_verses(u64(seed), Size(voices), length: 3))
}
