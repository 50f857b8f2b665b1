// When each note and rest begins and ends. The search never looks at any of this.
import ./length { Length }
import ./meter { Meter }

// A note or a rest, as it was submitted. The melody's notes fill the slots that aren't rests.
pub data Slot { length: Length, is_rest: Bool }

// A stretch of one section's line, in ticks from the start of the piece. `step` is where its note
// was begun, and is none for a rest.
pub data Span { step: Size?, start: Int, end: Int }

// As much of a span as lies in one bar. It's tied if it's a note that goes on in the next.
pub data Mark { span: Span, follows_bar_line: Bool, is_tied: Bool }

// Whether there's a rest just before this step.
pub fn follows_rest(slots: [Slot], at: Size) -> Bool {
  var steps = 0
  for slot in slots {
    if slot.is_rest and steps == at { return true }
    if not slot.is_rest { steps += 1 }
  }

  false
}

// A span for each slot.
pub fn spans(slots: [Slot]) -> List<Span> {
  var line = List<Span>(), time = 0
  var steps: Size = 0
  for slot in slots {
    step: Size? = if slot.is_rest { none } else { steps }
    line.push(Span { step, start: time, end: time + slot.length })
    time += slot.length
    if not slot.is_rest { steps += 1 }
  }

  line
}

// Makes each held note a part of the one before it.
pub fn join(line: [Span], holds: Set<Size>) -> List<Span> {
  var joined = List<Span>()
  for span in line {
    if span.step is some(at) and holds.has(at) {
      joined[joined.size - 1].end = span.end
    } else {
      joined.push(span)
    }
  }

  joined
}

// Splits a note or a rest at each bar line that it crosses.
pub fn Span.marks(self, meter: Meter?) -> List<Mark> {
  bars = meter else return [Mark { span: self, follows_bar_line: false, is_tied: false }]
  var marks = List<Mark>(), start = @start
  while start < @end {
    end = min(bars.next_bar_line(start), @end)
    marks.push(Mark {
      span: Span { step: @step, start, end },
      follows_bar_line: bars.is_bar_line(start),
      is_tied: @step is not none and end < @end,
    })

    start = end
  }

  marks
}
