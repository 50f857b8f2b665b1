// What a director is promised about a section's line, in terms for the claims to use.
// It's kept apart from rhythm.stet and meter.stet on purpose, so that one slip can't change both.
import ./meter { Meter }
import ./rhythm { Mark, Slot, Span }

// Whether each span starts and lasts as its slot says, and the notes come in the melody's order.
pub spec fn is_as_submitted(line: [Span], slots: [Slot]) -> Bool {
  line.size == slots.size and every index in 0..slots.size {
    line[index].start == slots[..index].sum(slot => slot.length)
      and line[index].end == line[index].start + slots[index].length
      and match line[index].step {
        some(at) =>
          not slots[index].is_rest and at == slots[..index].count(slot => not slot.is_rest)
        none => slots[index].is_rest
      }
  }
}

// Whether the spans fill the time from 0 to `end`, in order, with no gap or overlap.
pub spec fn is_unbroken(line: [Span], end: Int) -> Bool {
  (every span in line { span.start < span.end })
    and (every index in 1..line.size { line[index].start == line[index - 1].end })
    and if line.is_empty() {
      end == 0
    } else {
      line[0].start == 0 and line[line.size - 1].end == end
    }
}

pub spec fn is_held(span: Span, holds: Set<Size>) -> Bool {
  span.step is some(at) and holds.has(at)
}

// Whether a lower part's span lasts through one of the melody's. It's a note that began earlier if
// there's a hold, and otherwise the two begin together, as the same step or as rests.
pub spec fn accompanies(lower: Span, tune: Span, holds: Set<Size>) -> Bool {
  tune.end <= lower.end
    and if is_held(tune, holds) {
      lower.start < tune.start and lower.step is not none
    } else {
      lower.start == tune.start and lower.step == tune.step
    }
}

pub spec fn is_accompaniment(line: [Span], melody: [Span], holds: Set<Size>) -> Bool {
  every tune in melody {
    any lower in line { accompanies(lower, tune, holds) }
  }
}

// There's a bar line after the pickup, and after each whole bar. A beat is 24 ticks.
pub spec fn has_bar_line(meter: Meter?, time: Int) -> Bool {
  meter is some(bars) and time > 0 and (time - bars.pickup).floor_mod(24 * bars.beats) == 0
}

// Whether the marks are the whole span, cut at every bar line and nowhere else.
pub spec fn is_split(span: Span, meter: Meter?, marks: [Mark]) -> Bool {
  marks.size > 0
    and marks[0].span.start == span.start
    and marks[marks.size - 1].span.end == span.end
    and (every mark in marks { is_piece_of(span, meter, mark) })
    and every index in 1..marks.size {
      marks[index].span.start == marks[index - 1].span.end and marks[index].follows_bar_line
    }
}

pub spec fn is_piece_of(span: Span, meter: Meter?, mark: Mark) -> Bool {
  mark.span.step == span.step
    and mark.span.start < mark.span.end
    and mark.follows_bar_line == has_bar_line(meter, mark.span.start)
    and mark.is_tied == (span.step is not none and mark.span.end != span.end)
    and every time in mark.span.start + 1..mark.span.end { not has_bar_line(meter, time) }
}
