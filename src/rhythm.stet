// When each note and rest begins and ends. The search never looks at any of this.
import ./length { Length }
import ./meter { Meter }
import ./timing

// A note or a rest, as it was submitted. The melody's notes fill the slots that aren't rests.
pub data Slot { length: Length, is_rest: Bool }

// A stretch of one section's line, in ticks from the start of the piece. `step` is where its note
// was begun, and is none for a rest.
pub data Span { step: Size?, start: Size, end: Size }

// As much of a span as lies in one bar. It's tied if it's a note that goes on in the next.
pub data Mark { span: Span, follows_bar_line: Bool, is_tied: Bool }

// Whether there's a rest just before this step.
pub fn follows_rest(slots: [Slot], at: Size) -> Bool {
  claim result == any index in 0..slots.size {
    slots[index].is_rest and slots[..index].count(slot => not slot.is_rest) == at
  }

  var steps = 0
  for slot in slots {
    if slot.is_rest and steps == at { return true }
    if not slot.is_rest { steps += 1 }
  }

  false
}

// A span for each slot.
pub fn spans(slots: [Slot]) -> List<Span> {
  claim timing.is_as_submitted(result, slots)
  claim timing.is_unbroken(result, slots.sum(slot => slot.length))

  var line = List<Span>(), time = 0
  var steps: Size = 0
  for done, slot in slots {
    invariant steps == slots[..done].count(each => not each.is_rest)

    step: Size? = if slot.is_rest { none } else { steps }
    line.push(Span { step, start: time, end: time + slot.length })
    time += slot.length
    if not slot.is_rest { steps += 1 }
  }

  line
}

// Makes each held note a part of the one before it.
pub fn join(line: [Span], holds: Set<Size>) -> List<Span> {
  proved require timing.is_unbroken(line, line.last()?.end else 0)
  proved require every index in 0..line.size {
    if timing.is_held(line[index], holds) { index > 0 and line[index - 1].step is not none }
  }

  claim timing.is_unbroken(result, line.last()?.end else 0)
  claim timing.is_accompaniment(result, line, holds)

  // A hold never swallows a rest, or makes one longer.
  claim every span: Span {
    if span.step is none { result.has(span) == line.has(span) }
  }

  var joined = List<Span>()
  for done, span in line {
    invariant if done > 0 {
      joined.size > 0 and (joined[joined.size - 1].step is none) == (line[done - 1].step is none)
    }

    invariant every rest: Span {
      if rest.step is none { joined.has(rest) == line[..done].has(rest) }
    }

    if span.step is some(at) and holds.has(at) {
      joined[joined.size - 1].end = span.end
    } else {
      joined.push(span)
    }
  }

  joined
}

// Splits a note or a rest at each bar line that it crosses.
pub fn Span.marks(self, meter: Meter?) -> List<Mark> {
  require @start < @end
  claim timing.is_split(self, meter, result)

  bars = meter else return [Mark { span: self, follows_bar_line: false, is_tied: false }]
  var marks = List<Mark>(), start = @start
  while start < @end {
    invariant @start <= start <= @end and start == (marks.last()?.span.end else @start)
    invariant marks.is_empty() or marks[0].span.start == @start
    invariant marks.is_empty() or start == @end or timing.has_bar_line(meter, start)

    end = min(bars.next_bar_line(start), @end)
    marks.push(Mark {
      span: Span { step: @step, start, end },
      follows_bar_line: bars.is_bar_line(start),
      is_tied: @step is not none and end < @end,
    })

    start = end
  }

  marks
}
