// Makes up a director's next order. Most are valid and leave the piece possible, so that a run gets
// somewhere, and they often name the same voice or chord, so that one can disturb another.
import random
import ./copyist { Barring, Fraction }
import ./director { Director, Order, Place, Word }
import ./model { Singer, chords, interval_names }

// What a run's orders are about. Each of these includes the ones before it.
pub type Repertoire = plain | rhythm | verses

const names: List<Text> = ["soprano", "alto", "tenor", "bass"]

// Each of these is refused at any stage. Most begin as a good command would.
const slips: List<Text> = [
  "sing",
  "MELODY E4:C F4 H4",
  "MELODY E4:C F4:Cx",
  "FORBID fifths ninths",
  "VOICE alto C5 G3",
  "VOICE bass G2 C4 LEAP",
  "DROP alto bass",
  "PIN alto 0 E4",
  "KEY up",
  "KEY 25",
]

pub fn one_of<T: Copy>(edit rng: random.Rng, choices: [T]) -> T { choices[rng.below(choices.size)] }

fn voice(edit rng: random.Rng, part: Int) -> Order {
  low = 58 - 6 * part + rng.below(4)
  high = low + if part == 0 { 17 + rng.below(6) } else { 7 + rng.below(6) }
  max_leap: Int? = if rng.below(3) == 0 { 2 + rng.below(9) } else { none }
  :voice(names[part], Singer { low, high, max_leap })
}

fn forbid(edit rng: random.Rng) -> Order {
  :forbid(List.filled_by(rng.below(4), _ => one_of(edit rng, interval_names)))
}

fn phrase(edit rng: random.Rng) -> Order {
  :melody(List.filled_by(1 + rng.below(12), _ => {
    chord: Size? = if rng.below(6) == 0 { none } else { Size(rng.below(chords.size)) }
    Word { pitch: 65 + rng.below(8), chord }
  }))
}

// The chords are those at the ends of the piece and of its first table, and one beyond the end.
fn place(edit rng: random.Rng, leader: Director) -> Place {
  size = leader.melody.size
  at = one_of(edit rng, [0, 0, 1, 11, 12, max(size - 1, 0), max(size - 1, 0), size])
  Place { name: names[one_of(edit rng, [0, 1, 1, 1, 2, 2, 2, 3, 3, 3])], at }
}

fn pin(edit rng: random.Rng, leader: Director) -> Order {
  chosen = place(edit rng, leader)
  var pitch = 44 + rng.below(24)
  if leader.choir.get(chosen.name) is some(singer)
      and leader.case().steps.get(chosen.at) is some(step)
      and rng.below(8) > 0 {
    pitch = singer.low + rng.below(6)
    while not step.tones.has(pitch % 12) { pitch += 1 }
  }

  :pin(chosen, pitch)
}

fn any_order(edit rng: random.Rng, leader: Director) -> Order {
  match rng.below(20) {
    0..=2 => voice(edit rng, rng.below(names.size))
    3 => :drop(one_of(edit rng, names))
    4 | 5 => forbid(edit rng)
    6 => phrase(edit rng)
    7 => :clear
    8..=12 => pin(edit rng, leader)
    13 | 14 if not leader.pins.is_empty() => :unpin(one_of(edit rng, leader.pins.keys()))
    13 | 14 => :unpin(place(edit rng, leader))
    15 => :key(if rng.below(8) == 0 { rng.below(49) - 24 } else { rng.below(7) - 3 })
    16 => :agree
    17 => :help
    18 => :arrange
    else => :slip(one_of(edit rng, slips))
  }
}

fn plain_order(edit rng: random.Rng, leader: Director) -> Order {
  match (leader.stage, rng.below(10)) {
    (:drafting, 0..=3) if not leader.choir.has("bass") => voice(edit rng, min(leader.choir.size, 3))
    (:drafting, 0..=1) => :arrange
    (:drafting, 4..=5) => phrase(edit rng)
    (:drafting, 6) => forbid(edit rng)
    (:trying(_), 0..=4) => :agree
    (:trying(_), 5) => :arrange
    (:trying(_), 6) => :key(rng.below(7) - 3)
    else => any_order(edit rng, leader)
  }
}

fn fraction(edit rng: random.Rng) -> Fraction {
  below = one_of(edit rng, [1, 1, 1, 2, 2, 3, 4, 6, 8])
  Fraction { above: 1 + rng.below(if rng.below(8) == 0 { 16 * below } else { 4 }), below }
}

pub fn meter(edit rng: random.Rng) -> Order {
  if rng.below(6) == 0 { return :meter(none) }
  pickup: Fraction? = if rng.below(2) == 0 { fraction(edit rng) } else { none }
  :meter(Barring { beats: one_of(edit rng, [2, 2, 3, 4, 7, 12]), pickup })
}

// Puts lengths and rests in a phrase, and leaves any other order alone.
pub fn with_rhythm(edit rng: random.Rng, order: Order) -> Order {
  :melody(notes) = order else return order
  var words = copy notes
  for _ in 0..rng.below(4) {
    words.insert(rng.below(words.size + 1), Word { pitch: none })
  }

  for edit word in words {
    if rng.below(2) == 0 { word.length = fraction(edit rng) }
  }

  :melody(words)
}

// Most holds are where the chord stays the same, and one that's in the way is soon freed.
fn rhythm_order(edit rng: random.Rng, leader: Director) -> Order {
  size = leader.melody.size
  repeats = List
    .filled_by(size, at => at)
    .filter(at => at > 0 and leader.melody[at].chord == leader.melody[at - 1].chord)
  match rng.below(40) {
    0 | 1 => meter(edit rng)
    2..=4 if not repeats.is_empty() => :hold([one_of(edit rng, repeats), one_of(edit rng, repeats)])
    5 | 6 => :hold([rng.below(size + 1)])
    7 | 8 => :hold_passing
    9 if not leader.holds.is_empty() => :unhold([one_of(edit rng, leader.holds.keys())])
    10 => :unhold(leader.holds.keys() + [rng.below(size + 1)])
    11 | 12 => :parts
    13 => :slip(one_of(edit rng, ["MELODY R E4:C=2 F4=1/5", "METER 4 PICKUP", "HOLD 2 x"]))
    14..=24 if not leader.holds.is_empty() and leader.holds.has(leader.case().reach()) =>
      :unhold([leader.case().reach()])
    else => {
      order = plain_order(edit rng, leader)
      with_rhythm(edit rng, order)
    }
  }
}

// Some counts are out of range. Narrow leaps make it harder to get back to the start of a verse.
fn verses_order(edit rng: random.Rng, leader: Director) -> Order {
  match rng.below(12) {
    0 | 1 => :verses(rng.below(10))
    2 if leader.choir.size > 1 => {
      name = one_of(edit rng, leader.choir.keys()[1..])
      :voice(name, Singer { ..leader.choir[name], max_leap: 2 + rng.below(2) })
    }
    else => rhythm_order(edit rng, leader)
  }
}

// This never finishes the piece.
pub fn next_order(edit rng: random.Rng, leader: Director, repertoire: Repertoire) -> Order {
  match repertoire {
    :plain => plain_order(edit rng, leader)
    :rhythm => rhythm_order(edit rng, leader)
    :verses => verses_order(edit rng, leader)
  }
}

// Random orders seldom build a piece that has everything at once, so a run can begin with these.
// The piece is long, with pins in a new key, and has all that the repertoire offers. Half of the
// time it then meets a snag.
pub fn head_start(edit rng: random.Rng, repertoire: Repertoire) -> List<Order> {
  var orders = List.filled_by(3, part => Order.voice(names[part], roomy_singer(part)))
  orders += [:forbid(["fifths"]), :melody(rising_phrase(edit rng))]
  if repertoire is not :plain {
    orders += [
      :melody([Word { pitch: none, length: fraction(edit rng) }]),
      :meter(Barring { beats: 2 + rng.below(3), pickup: none }),
    ]
  }

  orders += [
    :arrange,
    :pin(Place { name: "alto", at: 0 }, 60),
    :pin(Place { name: "tenor", at: 0 }, 52),
    :key(one_of(edit rng, [-2, -1, 1, 2])),
    :agree,
  ]

  if repertoire is not :plain { orders.push(:hold([1])) }
  if repertoire is :verses { orders.push(:verses(2 + rng.below(7))) }
  if rng.below(2) == 0 { orders.push(snag(repertoire)) }
  orders
}

fn roomy_singer(part: Int) -> Singer {
  Singer { low: 63 - 7 * part, high: 74 - 8 * part, max_leap: none }
}

// It climbs by semitones from F4 to C5, which takes more than one table. The chords begin C C Dm.
fn rising_phrase(edit rng: random.Rng) -> List<Word> {
  List.filled_by(15, at => {
    chord = [0, 0, 1].get(at) else rng.below(chords.size)
    Word { pitch: 65 + at / 2, chord: Size(chord) }
  })
}

// An order that makes that piece impossible, in a way that's the repertoire's own.
fn snag(repertoire: Repertoire) -> Order {
  match repertoire {
    // It's out of range, in the second table.
    :plain => :pin(Place { name: "tenor", at: 12 }, 64)
    // C and Dm have no note in common.
    :rhythm => :hold([2])
    // The melody can climb, but can't leap back down.
    :verses => :voice("soprano", Singer { ..roomy_singer(0), max_leap: 4 })
  }
}
