// Makes up pieces for the model to judge.
import random
import ./model { Case, Singer, Step, chords, interval_names, written }

// Up to four voices and four chords, in some key. About half of these pieces are impossible.
pub fn small(seed: u64) -> Case {
  var rng = random.new(seed)
  shift = rng.below(13) - 6
  var singers = List<Singer>(), steps = List<Step>(), forbidden = List<Text>()
  for part in 0..1 + rng.below(4) {
    low = 60 - 5 * part + rng.below(5)
    singers.push(
      if part == 0 {
        Singer { low, high: 75, max_leap: 10 }
      } else {
        Singer { low, high: low + 3 + rng.below(9), max_leap: 1 + rng.below(9) }
      }
    )
  }

  for _ in 0..1 + rng.below(4) {
    (chord_name, classes) = chords[rng.below(chords.size)]
    var pins = Map<Int, Int>()
    for part in 1..singers.size {
      if rng.below(12) == 0 { pins[part] = singers[part].low - 1 + rng.below(9) }
    }

    tones = classes.map(class => (class + shift).floor_mod(12))
    steps.push(Step { tune: 63 + rng.below(14), chord_name, tones, pins })
  }

  for name in interval_names {
    if rng.below(3) == 0 { forbidden.push(name) }
  }

  Case { singers, steps, forbidden, shift }
}

// Holds about half of the chords. Most of those repeat the chord before, so that they can be sung.
pub fn with_holds(take case: Case, seed: u64) -> Case {
  var rng = random.new(~seed)
  for at in 1..case.steps.size {
    if rng.below(2) == 0 { continue }
    source = case.steps[if rng.below(4) == 0 { at } else { at - 1 }]
    case.steps[at] = Step {
      ..case.steps[at],
      chord_name: source.chord_name,
      tones: source.tones,
      is_held: true,
    }
  }

  case
}

// Plain steps, each with one of `span` melody notes from `lowest` up.
fn drawn_steps(edit rng: random.Rng, count: Size, lowest: Int, span: Int) -> List<Step> {
  List.filled_by(count, _ => {
    (chord_name, tones) = chords[rng.below(chords.size)]
    Step { tune: lowest + rng.below(span), chord_name, tones, pins: Map() }
  })
}

// Four voices, and 13 to 32 chords that they can always sing.
pub fn long(seed: u64) -> Case {
  var rng = random.new(seed)
  singers =
    List.filled_by(4, part => Singer { low: 60 - 6 * part, high: 73 - 6 * part, max_leap: none })
  count = 13 + rng.below(20)
  steps = drawn_steps(edit rng, count, lowest: 65, span: 8)
  Case { singers, steps, forbidden: ["fifths", "octaves"], shift: 0 }
}

// Eight voices that overlap, of which some can't leap far.
pub fn divided(seed: u64) -> Case {
  var rng = random.new(seed)
  singers = List.filled_by(8, part => {
    max_leap: Int? = if part > 0 and rng.below(3) == 0 { 2 + rng.below(4) } else { none }
    Singer { low: 65 - 3 * part, high: 72 - 3 * part, max_leap }
  })

  steps = drawn_steps(edit rng, 4, lowest: 67, span: 6)
  forbidden = List.filled_by(rng.below(3), _ => copy interval_names[rng.below(12)])
  Case { singers, steps, forbidden, shift: 0 }
}

// Each voice is a major third below the one above, and has a range of a sixth.
pub fn stacked_singer(part: Int, max_leap: Int?) -> Singer {
  Singer { low: 63 - 4 * part, high: 72 - 4 * part, max_leap }
}

// A choir that can usually sing a verse, but has enough rules that it often can't just repeat it.
pub fn with_verses(seed: u64, voices: Size, length: Size) -> Case {
  var rng = random.new(seed)
  singers = List.filled_by(voices, part => {
    max_leap: Int? = if part > 0 and rng.below(3) > 0 { 2 + rng.below(3) } else { none }
    stacked_singer(part, max_leap)
  })

  steps = drawn_steps(edit rng, length, lowest: 67, span: 6)
  forbidden = List.filled_by(rng.below(5), _ => copy interval_names[rng.below(12)])
  var case = Case { singers, steps, forbidden, shift: 0, verses: 2 + rng.below(7) }

  // Pins at the two ends are what most often leaves no way back.
  pinned = 1 + rng.below(voices - 1)
  for at in [0, length - 1] {
    rows = case.rows_after(at, [])
    if rng.below(2) == 0 and rng.choice(rows) is some(row) {
      case.steps[at].pins[pinned] = row[pinned]
    }
  }

  if rng.below(3) == 0 { with_holds(case, seed) } else { case }
}

// The lines that give the server this piece.
pub fn script(case: Case) -> Text {
  var text = "FORBID {if case.forbidden.is_empty() { "none" } else { case.forbidden.join(" ") }}\n"

  // The drawn ranges needn't be in order, so each voice takes its place before it gets its range.
  for part in 0..case.singers.size { text.add("VOICE v{part} C4 C4\n") }
  for part, singer in case.singers { text.add("VOICE v{part} {singer.words()}\n") }

  for step in case.steps {
    text.add("MELODY {written(step.tune - case.shift)}:{step.chord_name}\n")
  }

  text.add("VERSES {case.verses}\nARRANGE\nKEY {case.shift}\nAGREE\n")
  for at, step in case.steps {
    for part, pitch in step.pins { text.add("PIN v{part} {at + 1} {written(pitch)}\n") }
    if step.is_held { text.add("HOLD {at + 1}\n") }
  }

  text
}
