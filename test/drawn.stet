// Gives the built server the hardest kinds of short piece for eight voices, which it mustn't
// refuse.
import random
import tasks
import server/listener
import ./choirs { arrange, divided, hold, one_of, repeat_chant, wider, widest }
import ./client { check, with_director, with_server }

// A chord of five notes, under a high melody, has the most voicings.
const full_chords: List<Text> = ["Dm7/G", "Fmaj7/G", "Em7/A", "Am7/D", "G7/C", "Bm7b5/E"]
const high_notes: List<Text> = ["D5", "E5", "F5", "G5"]

// Draws sixteen notes over full chords, and holds the chord that lasts. The cases go through the
// choirs.
fn arrange_and_hold_drawn_piece(edit director: listener.Connection, case: Size) {
  var rng = random.new(u64(case)), melody = ""
  first = 2 + rng.below(6)
  last = first + 2 + rng.below(8)
  for number in 1..=16 {
    melody.add(" {one_of(edit rng, high_notes)}")
    if not (first <= number <= last) { melody.add(":{one_of(edit rng, full_chords)}") }
  }

  _ = arrange(edit director, [divided, wider, widest][case % 3], melody)
  _ = hold(edit director, first, last)
}

// To be sure that a hold can't go on, every voicing has to be followed to its end.
fn hold_too_long(edit director: listener.Connection) {
  _ = arrange(edit director, divided, "G5:G7{" G5".repeat(79)} F#5:F#")
  numbers = List.filled_by(80, step => "{2 + step}")
  check(edit director, "HOLD {numbers.join(" ")}", "IMPOSSIBLE at chord 81 ")
}

fn arrange_long_pedal(edit director: listener.Connection) {
  _ = arrange(edit director, widest, "G5:C A5:Dm7/G{" G5 A5".repeat(9)} G5:C")
}

const sevenths: List<Text> = ["Cmaj7", "Dm7", "Em7", "Fmaj7", "G7", "Am7", "Dm7/G"]

// Draws a chant of three to five chords. The cases go through the choirs.
fn repeat_drawn_chant(edit director: listener.Connection, case: Size) {
  var rng = random.new(u64(case))
  steps = List.filled_by(
    3 + rng.below(3),
    _ => "{one_of(edit rng, high_notes)}:{one_of(edit rng, sevenths)}",
  )
  repeat_chant(edit director, [divided, wider, widest][case % 3], steps.join(" "))
}

fn main() {
  with_server("20s", port => {
    for case in 0..18 {
      with_director(port, director => repeat_drawn_chant(edit director, case))
    }
  })

  with_server("30s", port => {
    _ = tasks.map_index(5, case => with_director(port, director => match case {
      0 => hold_too_long(edit director)
      1 => arrange_long_pedal(edit director)
      else => arrange_and_hold_drawn_piece(edit director, case)
    }))
  })
}
