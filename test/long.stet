// Gives the built server long pieces for eight voices, with many arrangements that are equally
// good, and checks that it always chooses the same one.
import codec
import sha256
import tasks
import server/listener
import ./choirs { arrange, divided, hold, phrase_of_sevenths }
import ./client { with_director, with_server }

// The phrase, this many times over and perhaps with a held chord. `digest` begins its table's
// SHA-256.
pub data Case { repeats: Size, held: Size? = none, digest: Text }

pub const cases: List<Case> = [
  Case { repeats: 10, held: 98, digest: "3e0a2a136e3a5942" },
  Case { repeats: 2, held: 18, digest: "16d873e91c146a62" },
  Case { repeats: 12, digest: "a6bead828917aa7c" },
]

pub fn Case.play(self, edit director: listener.Connection) {
  var table = arrange(edit director, divided, phrase_of_sevenths.repeat(@repeats))
  if @held is some(number) { table = hold(edit director, number, number) }
  digest = codec.hex(sha256.sha256(table.join("\n"))[..8])
  if digest != @digest { panic("{@repeats} phrases got another table") }
}

fn main() {
  with_server("100s", port => {
    _ = tasks.map(cases, case => with_director(port, director => case.play(edit director)))
  })
}
