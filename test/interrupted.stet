// Checks that a search keeps to its limit on processor time, even if the server is busy meanwhile.
import tasks
import ./choirs { divided, draft, phrase_of_sevenths }
import ./client { check, interrupt, time_server, too_many, with_director }

const limit = 3s

// For starting the server and drafting the piece, and because a stop comes a little late.
const leeway = 500ms

// The melody has to need well over the limit. The interruption comes late, where a search that
// began again would lose the most.
fn run_out_of_time(melody: Str) {
  var interruption = 0s
  used = time_server("{limit}", scenario: port => {
    (_, took) = tasks.all(
      () => with_director(port, director => {
        draft(edit director, divided, melody)
        check(edit director, "ARRANGE", too_many)
      }),
      () => interrupt(port, delay: limit * 2 / 3),
    )

    interruption = took
  })

  if used > limit + interruption + leeway { panic("a limit of {limit} let the server use {used}") }
  if used < limit { panic("a search was refused after {used}") }
}

fn main() { run_out_of_time(phrase_of_sevenths.repeat(12)) }
