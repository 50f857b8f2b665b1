// Compares the printed parts with the best that the model allows.
import ./cases
import ./judges { Verdict, cost, search_plainly, try_every_arrangement }
import ./model { Case, Step, chords, pitch_of }
import ./note
import ./samples
import ./score
import ./tables

// Reads the printed parts back, as a row for each chord of the first verse. An impossible piece has
// no parts, so its table is read instead, as far as it reaches.
fn printed_rows(arrangement: Arrangement) -> List<Voicing> {
  if arrangement.blockage() is some(blockage) {
    return tables.read(score.overview(arrangement).lines()).rows(blockage.step())
  }

  var rows = List.filled(arrangement.voicings.size, Voicing())
  for line in score.parts(arrangement).lines() {
    // Every chord here lasts one beat.
    sung = line.cut('|').0.words().list()[1..].flat_map(word => {
      (name, length) = word.cut('=')
      beats = (length else "1").to_int() else panic("{word} doesn't last whole beats")
      List.filled(beats, note.Pitch(pitch_of(name)))
    })

    for at, pitch in sung { rows[at].push(pitch) }
  }

  rows
}

// What becomes of a piece. Its notes are the same if they're those that one verse would get.
type Outcome = blocked_in_verse | same_notes | other_notes | blocked_between_verses

// Checks the server's arrangement against the judge's verdict, for one verse and then for them all.
fn compare(case: Case, judge: fn(Case, Piece) -> Verdict) -> Outcome {
  single = Arrangement(samples.piece(cases.script(Case { ..case, verses: 1 })))
  verdict = judge(case, single.piece)
  once = printed_rows(single)
  expect once.size == verdict.reach and case.allows_start(once)
  expect cost(single.piece, once) == verdict.cost_once
  compare_shortcuts_for_one_verse(single.piece, once)

  arrangement = if case.verses == 1 {
    single
  } else {
    Arrangement(samples.piece(cases.script(case)))
  }

  lowest = verdict.cost_repeated else {
    is_whole = verdict.reach == case.steps.size
    expect arrangement.blockage()
      == if is_whole { Blockage.between_verses } else { :in_verse(verdict.reach) }
    expect arrangement.voicings == once
    return if is_whole { :blocked_between_verses } else { :blocked_in_verse }
  }

  rows = printed_rows(arrangement)
  expect arrangement.blockage() is none
  expect case.allows_all(rows) and cost(arrangement.piece, rows) == lowest
  if case.verses > 1 {
    compare_shortcuts_for_verses(case, arrangement.piece, lowest)
  }

  if not case.allows_all(once) { return :other_notes }
  expect rows == once
  :same_notes
}

// The usual margin seldom cuts off a path that matters, so narrow ones are tried too.
fn compare_shortcuts_for_one_verse(piece: Piece, rows: [Voicing]) {
  expect search.arrange_in_full(piece) == rows
  for margin in [0, 8, 20, 40] {
    expect search.arrange_with_shortcuts(piece, margin, search.usual_room) == rows
  }
}

// Pieces this small would otherwise never have an estimate that matters, or run out of room. The
// shortcuts may settle on another verse of the same cost.
fn compare_shortcuts_for_verses(case: Case, piece: Piece, lowest: Int) {
  var verses: List<List<Voicing>> = [search.arrange_in_full(piece)]
  for (margin, room) in [(20, 1000), (20, 0), (80, 0), (80, 20)] {
    verses.push(search.arrange_with_shortcuts(piece, margin, Size(room)))
  }

  for rows in verses { expect case.allows_all(rows) and cost(piece, rows) == lowest }
}

test "a small piece's parts are the cheapest that the model allows, and reach as far" (seed: u64) {
  _ = compare(cases.small(seed), try_every_arrangement)
}

test "plenty of the small pieces are possible, and plenty aren't" {
  outcomes = List.filled_by(1000, seed => compare(cases.small(u64(seed)), try_every_arrangement))
  expect 250 < outcomes.count(outcome => outcome is :same_notes) < 750
}

test "a small piece's parts are the cheapest that keep every hold, and reach as far" (seed: u64) {
  _ = compare(cases.with_holds(cases.small(seed), seed), try_every_arrangement)
}

test "the small pieces' holds can often be sung, and often can't" {
  set_time_limit(120s)
  var sung = 0, blocked = 0
  for seed in 0..1000 {
    free = cases.small(u64(seed))
    held = cases.with_holds(free, u64(seed))
    if held == free or free.singers.size == 1 or free.reach() < free.steps.size { continue }
    if compare(held, try_every_arrangement) is :same_notes { sung += 1 } else { blocked += 1 }
  }

  expect sung >= 20 and blocked >= 20
}

test "a piece that's too long to try every arrangement is still the cheapest" (seed: u64) {
  set_time_limit(120s)
  expect compare(cases.long(seed), search_plainly) is :same_notes
}

test "a divided choir's parts are the cheapest, and reach as far" (seed: u64) {
  set_time_limit(120s)
  _ = compare(cases.divided(seed), search_plainly)
}

test "a divided choir's parts are the cheapest that keep every hold, and reach as far" (seed: u64) {
  set_time_limit(120s)
  _ = compare(cases.with_holds(cases.divided(seed), seed), search_plainly)
}

test "the divided choirs can usually sing their pieces" {
  set_time_limit(120s)
  drawn = List.filled_by(20, seed => cases.divided(u64(seed)))
  expect drawn.count(case => case.reach() == case.steps.size) >= 10
}

fn small_case_with_verses(seed: u64) -> Case {
  cases.with_verses(seed, voices: 2 + Size(seed % 3), length: 1 + Size(seed / 3 % 5))
}

test "a small piece's verses get the cheapest parts that can be sung straight through" (seed: u64) {
  set_time_limit(120s)
  _ = compare(small_case_with_verses(seed), try_every_arrangement)
}

test "the small pieces' verses often change the notes, often don't, and sometimes can't be repeated" {
  set_time_limit(120s)
  outcomes =
    List.filled_by(1000, seed => compare(small_case_with_verses(u64(seed)), try_every_arrangement))
  for outcome in Outcome.all { expect outcomes.count(each => each == outcome) >= 10 }
}

test "a longer piece's verses, or a larger choir's, get the cheapest parts that repeat" (
  seed: u64,
) {
  set_time_limit(120s)
  (voices, length) = [(4, 10), (6, 3), (6, 4)][Size(seed % 3)]
  _ = compare(cases.with_verses(seed, Size(voices), Size(length)), search_plainly)
}

// A piece for stacked singers, one for each leap. A pin is a part, a chord's number and a note.
fn chant(leaps: [Int?], forbidden: Str, melody: Str, pins: [(Int, Int, Str)], verses: Int) -> Case {
  var steps = melody.words().map(word => {
    (tune, name) = word.cut(':')
    (chord_name, tones) =
      chords.first_where(chord => chord.0 == (name else "")) else panic("the model has no {word}")
    Step { tune: pitch_of(tune), chord_name, tones, pins: Map() }
  })

  for (part, number, name) in pins { steps[number - 1].pins[part] = pitch_of(name) }
  singers = List.filled_by(leaps.size, part => cases.stacked_singer(part, leaps[part]))
  Case { singers, steps, forbidden: forbidden.words().map(name => Text(name)), shift: 0, verses }
}

// About one short piece in a hundred needs this. Leaving out either half loses some of these.
test "the cheapest verse that repeats is found when it takes trying the endings in halves" {
  set_time_limit(120s)
  case = each(
    chant(
      [none, 4, 3, none],
      "fourths sixths sevenths",
      "Ab4:F#dim7 Bb4:C C5:Dm",
      [(1, 3, "F4")],
      verses: 7,
    ),
    chant([none, none, none, 4], "seconds thirds octaves", "B4:C Ab4:F/A A4:G7", [], verses: 6),
    chant(
      [none, none, 3, 4],
      "thirds sixths",
      "A4:C/D B4:F/A A4:F#dim7",
      [(2, 3, "C4")],
      verses: 2,
    ),
    chant(
      [none, 2, none, 2, 4],
      "seconds fourths",
      "C5:Dm G4:G7 A4:C/D",
      [(1, 1, "D4")],
      verses: 3,
    ),
    chant(
      [none, 3, none, none, none],
      "seconds thirds tritones",
      "C5:F/A G4:F/A B4:G7",
      [(2, 1, "C4"), (2, 3, "G3")],
      verses: 5,
    ),
    chant(
      [none, none, none, 3, none, 4],
      "fourths sevenths",
      "Ab4:F#dim7 Ab4:G7 G4:Dm",
      [(5, 3, "A2")],
      verses: 5,
    ),
    chant(
      [none, 2, 3, 4, 2, 3],
      "thirds sevenths",
      "G4:Bb G4:G7 B4:F/A",
      [(2, 3, "C4")],
      verses: 8,
    ),
  )

  expect compare(case, search_plainly) is :other_notes
}
