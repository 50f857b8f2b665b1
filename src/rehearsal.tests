// Makes up a director's next order. Most are valid and leave the piece possible, so that a run gets
// somewhere, and they often name the same voice or chord, so that one can disturb another.
import random
import ./director { Director, Order, Place }
import ./model { Singer, chords, interval_names }

const names: List<Text> = ["soprano", "alto", "tenor", "bass"]

// Each of these is refused at any stage. Most begin as a good command would.
const slips: List<Text> = [
  "sing",
  "MELODY E4:C F4 H4",
  "MELODY E4:C F4:Cx",
  "FORBID fifths ninths",
  "VOICE alto C5 G3",
  "VOICE bass G2 C4 LEAP",
  "DROP alto bass",
  "PIN alto 0 E4",
  "KEY up",
  "KEY 25",
]

fn one_of<T: Copy>(edit rng: random.Rng, choices: [T]) -> T { choices[rng.below(choices.size)] }

fn voice(edit rng: random.Rng, part: Int) -> Order {
  low = 58 - 6 * part + rng.below(4)
  high = low + if part == 0 { 17 + rng.below(6) } else { 7 + rng.below(6) }
  max_leap: Int? = if rng.below(3) == 0 { 2 + rng.below(9) } else { none }
  :voice(names[part], Singer { low, high, max_leap })
}

fn forbid(edit rng: random.Rng) -> Order {
  :forbid(List.filled_by(rng.below(4), _ => one_of(edit rng, interval_names)))
}

fn phrase(edit rng: random.Rng) -> Order {
  :melody(List.filled_by(1 + rng.below(12), _ => {
    chord: Size? = if rng.below(6) == 0 { none } else { Size(rng.below(chords.size)) }
    (65 + rng.below(8), chord)
  }))
}

// The chords are those at the ends of the piece and of its first table, and one beyond the end.
fn place(edit rng: random.Rng, leader: Director) -> Place {
  size = leader.melody.size
  at = one_of(edit rng, [0, 0, 1, 11, 12, max(size - 1, 0), max(size - 1, 0), size])
  Place { name: names[one_of(edit rng, [0, 1, 1, 1, 2, 2, 2, 3, 3, 3])], at }
}

fn pin(edit rng: random.Rng, leader: Director) -> Order {
  chosen = place(edit rng, leader)
  var pitch = 44 + rng.below(24)
  if leader.choir.get(chosen.name) is some(singer)
      and leader.case().beats.get(chosen.at) is some(beat)
      and rng.below(8) > 0 {
    pitch = singer.low + rng.below(6)
    while not beat.tones.has(pitch % 12) { pitch += 1 }
  }

  :pin(chosen, pitch)
}

fn any_order(edit rng: random.Rng, leader: Director) -> Order {
  match rng.below(20) {
    0..=2 => voice(edit rng, rng.below(names.size))
    3 => :drop(one_of(edit rng, names))
    4 | 5 => forbid(edit rng)
    6 => phrase(edit rng)
    7 => :clear
    8..=12 => pin(edit rng, leader)
    13 | 14 if not leader.pins.is_empty() => :unpin(one_of(edit rng, leader.pins.keys()))
    13 | 14 => :unpin(place(edit rng, leader))
    15 => :key(if rng.below(8) == 0 { rng.below(49) - 24 } else { rng.below(7) - 3 })
    16 => :agree
    17 => :help
    18 => :arrange
    else => :slip(one_of(edit rng, slips))
  }
}

// This never finishes the piece.
pub fn next_order(edit rng: random.Rng, leader: Director) -> Order {
  match (leader.stage, rng.below(10)) {
    (:drafting, 0..=3) if not leader.choir.has("bass") => voice(edit rng, min(leader.choir.size, 3))
    (:drafting, 0..=1) => :arrange
    (:drafting, 4..=5) => phrase(edit rng)
    (:drafting, 6) => forbid(edit rng)
    (:trying(_), 0..=4) => :agree
    (:trying(_), 5) => :arrange
    (:trying(_), 6) => :key(rng.below(7) - 3)
    else => any_order(edit rng, leader)
  }
}
