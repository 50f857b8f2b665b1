// Gives the built server the hardest kinds of short piece for eight voices, which it mustn't
// refuse.
import net
import random
import tasks
import server/listener
import ./choirs { arrange, divided, hold, one_of, repeat_chant, wider, widest }
import ./client { check, with_director, with_server }

const all_choirs: List<List<Text>> = [divided, wider, widest]

// A chord of five notes, under a high melody, has the most voicings.
const full_chords: List<Text> = ["Dm7/G", "Fmaj7/G", "Em7/A", "Am7/D", "G7/C", "Bm7b5/E"]
const high_notes: List<Text> = ["D5", "E5", "F5", "G5"]

// Draws sixteen notes over full chords, and holds the chord that lasts.
fn arrange_and_hold_drawn_piece(edit director: listener.Connection, choir: [Text], seed: u64) {
  var rng = random.new(seed), melody = ""
  first = 2 + rng.below(6)
  last = first + 2 + rng.below(8)
  for number in 1..=16 {
    melody.add(" {one_of(edit rng, high_notes)}")
    if not (first <= number <= last) { melody.add(":{one_of(edit rng, full_chords)}") }
  }

  _ = arrange(edit director, choir, melody)
  _ = hold(edit director, first, last)
}

// To be sure that a hold can't go on, every voicing has to be followed to its end.
fn hold_too_long(edit director: listener.Connection) {
  _ = arrange(edit director, divided, "G5:G7{" G5".repeat(79)} F#5:F#")
  numbers = List.filled_by(80, step => "{2 + step}")
  check(edit director, "HOLD {numbers.join(" ")}", "IMPOSSIBLE at chord 81 ")
}

fn arrange_long_pedal(edit director: listener.Connection) {
  _ = arrange(edit director, widest, "G5:C A5:Dm7/G{" G5 A5".repeat(9)} G5:C")
}

const sevenths: List<Text> = ["Cmaj7", "Dm7", "Em7", "Fmaj7", "G7", "Am7", "Dm7/G"]

// Draws a chant of three to five chords.
fn repeat_drawn_chant(edit director: listener.Connection, choir: [Text], seed: u64) {
  var rng = random.new(seed)
  steps = List.filled_by(
    3 + rng.below(3),
    _ => "{one_of(edit rng, high_notes)}:{one_of(edit rng, sevenths)}",
  )
  repeat_chant(edit director, choir, steps.join(" "))
}

// The seeds take the choirs in turn.
fn repeat_drawn_chants(port: net.Port) {
  for seed in 0..18 {
    choir = all_choirs[seed % all_choirs.size]
    with_director(port, director => repeat_drawn_chant(edit director, choir, u64(seed)))
  }
}

type Job = hold_too_long | arrange_long_pedal | hold_drawn_piece(choir: List<Text>, seed: u64)

fn carry_out(edit director: listener.Connection, job: Job) {
  match job {
    :hold_too_long => hold_too_long(edit director)
    :arrange_long_pedal => arrange_long_pedal(edit director)
    :hold_drawn_piece(choir, seed) => arrange_and_hold_drawn_piece(edit director, choir, seed)
  }
}

fn hold_at_once(port: net.Port) {
  jobs: List<Job> = [
    :hold_too_long,
    :arrange_long_pedal,
    :hold_drawn_piece(widest, seed: 2),
    :hold_drawn_piece(divided, seed: 3),
    :hold_drawn_piece(wider, seed: 4),
  ]

  _ = tasks.map(jobs, job => with_director(port, director => carry_out(edit director, job)))
}

fn main() {
  with_server("20s", repeat_drawn_chants)
  with_server("30s", hold_at_once)
}
