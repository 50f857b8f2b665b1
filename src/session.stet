// Where one dialogue stands, and how each command moves it on.
import ./arrangement { Arrangement }
import ./command { Change, Command }
import ./edits
import ./piece { Piece }
import ./promises { is_complete }
import ./refusal { Refusal }

pub type Session =
  | drafting(Piece)
  // The melody is settled, and each change is arranged at once. A change that makes the piece
  // impossible is kept, since the director's next one may mend it.
  | revising(Arrangement)
  | proposing(Proposal)
  | finished(Arrangement)
  | abandoned

// A new key that has been shown, but isn't in force unless the director agrees to it.
pub type Proposal { current: Arrangement, pub readonly tried: Arrangement }
  claim edits.differs_only_in_key(@current.piece, @tried.piece)

pub fn new() -> Session {
  claim result is :drafting(piece)
    and piece.voices.is_empty()
    and piece.melody.is_empty()
    and piece.rhythm.is_empty()
    and piece.meter is none
    and piece.verses == 1
    and piece.key.shift == 0
    and piece.forbidden.is_empty()
    and piece.pins.is_empty()
    and piece.holds.is_empty()

  :drafting(Piece())
}

// The piece that the director has agreed to.
pub spec fn Session.in_force(self) -> Piece? {
  match self {
    :drafting(piece) => piece
    :revising(arrangement) | :finished(arrangement) => arrangement.piece
    :proposing(proposal) => proposal.current.piece
    :abandoned => none
  }
}

// Whether the session's arrangement gives this note to this voice, if it gets that far.
spec fn Session.sings(self, name: Text, at: Size, pitch: Int) -> Bool {
  :revising(arrangement) | :finished(arrangement) = self else return false
  voicing = arrangement.voicings.get(at) else return true
  every part, voice in arrangement.piece.voices {
    if voice.name == name { part < voicing.size and voicing[part] == pitch }
  }
}

spec fn Session.allows(self, command: Command) -> Bool {
  match self {
    :drafting(piece) => edits.is_valid_in_draft(piece, command)
    :revising(current) => edits.is_valid_in_revision(
      current.piece,
      is_complete(current.piece, current.voicings),
      command,
    )
    :proposing(_) => command is :agree | :arrange | :key(_) | :help | :quit
    :finished(_) | :abandoned => false
  }
}

// Whether the command leaves the dialogue at the stage that it should.
spec fn Session.leads_to(self, command: Command, next: Session) -> Bool {
  match command {
    :quit => next is :abandoned
    :finish => next is :finished(_)
    :key(_) => next is :proposing(_)
    :arrange | :agree => next is :revising(_)
    :help | :parts => identical(next, self)
    else => if self is :drafting(_) { next is :drafting(_) } else { next is :revising(_) }
  }
}

pub fn Session.is_over(self) -> Bool { self is :finished(_) | :abandoned }

// Returns a new session, so a command that fails or is stopped leaves this one as it was.
pub fn Session.after(self, command: Command) -> Session {
  require not @is_over()

  // A session that refused everything, or threw the piece away, would keep all the other claims.
  claim succeeds == @allows(command)
  claim if succeeds { @leads_to(command, result) }

  // The piece changes only as the command says.
  claim if succeeds and @in_force() is some(before) and result.in_force() is some(now) {
    edits.keeps_melody(before, command, now)
      and edits.keeps_rhythm(before, command, now)
      and edits.keeps_meter(before, command, now)
      and edits.keeps_verses(before, command, now)
      and edits.keeps_key(before, command, now)
      and edits.keeps_voices(before, command, now, self is :drafting(_))
      and edits.keeps_forbidden(before, command, now)
      and edits.keeps_pins(before, command, now)
      and edits.keeps_holds(before, command, now)
  }

  // Once it's settled, the melody stays settled and never changes.
  claim if succeeds and self is not :drafting(_) and result.in_force() is some(now) {
    result is not :drafting(_)
      and @in_force() is some(before)
      and now.melody == before.melody
      and now.rhythm == before.rhythm
  }

  // The key that's tried is the one that was asked for, and the one that's adopted was tried.
  claim if succeeds and command is :key(shift) {
    result is :proposing(proposal) and proposal.tried.piece.key.shift == shift
  }

  claim if succeeds and command is :agree {
    self is :proposing(proposal) and result is :revising(now) and identical(now, proposal.tried)
  }

  claim if succeeds and command is :pin(name, at, pitch) { result.sings(name, at, pitch) }

  // A revision never takes a pinned note from its singers unless it asks to, in whatever key.
  claim if succeeds and result is :revising(now) | :finished(now) and @in_force() is some(before) {
    every (name, at), pinned in before.pins {
      edits.lifts_pin(command, name, at) or result.sings(name, at, pinned + now.piece.key.shift)
    }
  }

  // Nor does it hand the melody to another section.
  claim if succeeds and self is :revising(before) and result.in_force() is some(now) {
    now.voices.first()?.name == before.piece.voices[0].name
  }

  // However late a voice turns up, it doesn't put a choir out of order, unless it's too high to
  // go under a melody that's settled.
  claim if succeeds and @in_force() is some(before) and result.in_force() is some(now) {
    if now.voices.size > before.voices.size and edits.is_in_order(before.voices) {
      edits.is_in_order(if self is :drafting(_) { now.voices[..] } else { now.voices[1..] })
    }
  }

  // A meter leaves every note as it was.
  claim if command is :change(:meter(_)) and self is :revising(before) {
    succeeds and result is :revising(now) and now.voicings == before.voicings
  }

  // Nobody is handed a part that stops before the end, or that can't go on to its next verse.
  claim if succeeds and result is :finished(final) { is_complete(final.piece, final.voicings) }

  claim if succeeds and command is :parts and result is :revising(shown) {
    is_complete(shown.piece, shown.voicings)
  }

  match self {
    :drafting(piece) => draft(piece, command)
    :revising(current) => revise(current, command)
    :proposing(proposal) => decide(proposal, command)
    :finished(_) | :abandoned => panic("the dialogue is over")
  }
}

fn draft(piece: Piece, command: Command) -> Session {
  var next = copy piece
  match command {
    :change(change) => apply(edit next, change, is_melody_settled: false)
    :melody(phrase) => next.add_phrase(phrase)
    :clear => next.clear_melody()
    :arrange => return :revising(Arrangement(next))
    :pin(_, _, _)
      | :unpin(_, _)
      | :hold(_)
      | :hold_passing
      | :unhold(_)
      | :key(_)
      | :agree
      | :finish => fail Refusal.not_arranged
    :parts => if piece.melody.is_empty() { fail Refusal.no_melody }
    :help => {}
    :quit => return :abandoned
  }

  :drafting(next)
}

fn revise(current: Arrangement, command: Command) -> Session {
  var next = copy current.piece
  match command {
    :change(:drop(name)) if name == next.voices[0].name => fail Refusal.has_the_melody(name)
    :change(:meter(meter)) => return :revising(current.with_meter(meter))
    :change(change) => apply(edit next, change, is_melody_settled: true)
    :pin(name, at, pitch) => next.pin(name, at, pitch)
    :unpin(name, at) => next.unpin(name, at)
    :hold(steps) => next.hold(steps)
    :hold_passing => next.hold_passing()
    :unhold(steps) => next.unhold(steps)
    :key(shift) => {
      next.change_key(shift)
      return :proposing(Proposal { current: copy current, tried: Arrangement(next) })
    }
    :agree => fail Refusal.no_proposal
    :melody(_) | :clear => fail Refusal.melody_is_settled
    :arrange | :help => return :revising(copy current)
    :parts | :finish => {
      if current.blockage() is some(blockage) { fail Refusal.unfinished(blockage.step() + 1) }
      return if command is :finish { :finished(copy current) } else { :revising(copy current) }
    }
    :quit => return :abandoned
  }

  :revising(Arrangement(next))
}

// Until the director has decided, it would be unclear which key a pin or the parts are meant for.
fn decide(proposal: Proposal, command: Command) -> Session {
  match command {
    :agree => :revising(copy proposal.tried)
    :help => :proposing(copy proposal)
    :arrange | :key(_) | :quit => revise(proposal.current, command)
    :change(_)
      | :melody(_)
      | :clear
      | :pin(_, _, _)
      | :unpin(_, _)
      | :hold(_)
      | :hold_passing
      | :unhold(_)
      | :parts
      | :finish => fail Refusal.key_undecided
  }
}

fn apply(edit piece: Piece, change: Change, is_melody_settled: Bool) {
  match change {
    :voice(voice) => piece.declare(voice, is_melody_settled)
    :drop(name) => piece.drop(name)
    :forbid(intervals) => piece.forbid(intervals)
    :meter(meter) => piece.set_meter(meter)
    :verses(verses) => piece.set_verses(verses)
  }
}
