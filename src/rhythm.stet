// When each note and rest begins and ends. The search never looks at any of this.
import ./length { Length }

// A note or a rest, as it was submitted. The melody's notes fill the slots that aren't rests.
pub data Slot { length: Length, is_rest: Bool }

// A stretch of one section's line, in ticks from the start of the piece. `step` says whose note is
// sung, and is none for a rest.
pub data Span { step: Size?, start: Int, end: Int }

// A span for each slot.
pub fn spans(slots: [Slot]) -> List<Span> {
  var line = List<Span>(), time = 0
  var steps: Size = 0
  for slot in slots {
    step: Size? = if slot.is_rest { none } else { steps }
    line.push(Span { step, start: time, end: time + slot.length })
    time += slot.length
    if not slot.is_rest { steps += 1 }
  }

  line
}
