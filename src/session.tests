// Random dialogues, in which commands come in any order and often make the piece impossible.
import random
import ./director { Director, Order, Place, Word }
import ./model { Singer }
import ./rehearsal { Repertoire, one_of }
import ./rules { Voicing }
import ./samples { Dialogue }

fn random_line(edit rng: random.Rng) -> Text {
  voice = one_of(edit rng, ["soprano", "alto", "bass", "descant"])
  sung = one_of(edit rng, ["Cbb0", "G2", "D3", "B#3", "D4", "Fb4", "G4", "B4", "B##8"])
  chord = one_of(edit rng, ["", ":G", ":Fbbdim7", ":B##aug/Cb", ":Em7/A", ":x"])
  low = one_of(edit rng, ["G2 E3", "B3 G4", "Cbb0 C0", "B8 B##8", "E4 C4"])
  one_of(edit rng, [
    "VOICE {voice} {low}",
    "VOICE {voice} {low} LEAP {rng.below(8)}",
    "DROP {voice}",
    "FORBID {one_of(edit rng, ["none", "fifths octaves", "thirds sixths"])}",
    "MELODY {sung}{chord}",
    "ARRANGE",
    "ARRANGE",
    "PIN {voice} {rng.below(5)} {sung}",
    "UNPIN {voice} {rng.below(5)}",
    "KEY {rng.below(51) - 25}",
    "AGREE",
    "HELP",
    one_of(edit rng, ["CLEAR", "FINISH", "{voice} {sung}"]),
  ])
}

test "every line gets a reply that ends with its only status line" (seed: u64) {
  var rng = random.new(seed)
  var server = Dialogue("VOICE soprano C4 G5\nVOICE alto G3 C5\nMELODY G4:G A4:D")
  for _ in 0..60 {
    if server.current.is_over() { break }
    text = server.answer(random_line(edit rng))
    lines = text.lines()
    expect text.ends_with("\n") and lines[..lines.size - 1].all(line => line.starts_with("  "))
    expect lines[lines.size - 1].words().first() is some("OK" | "ERR" | "IMPOSSIBLE")
  }
}

// Gives an order, and has the director check the reply.
fn give(edit server: Dialogue, edit leader: Director, order: Order) {
  leader.hear(order, server.answer(order.line()))
}

test "each revision leaves the earlier pins and parallels in force" {
  var server = Dialogue(""), leader = Director {}
  (alto, bass) =
    (Singer { low: 55, high: 67, max_leap: none }, Singer { low: 45, high: 57, max_leap: none })
  orders: List<Order> = [
    :forbid(["fifths"]),
    :voice("soprano", Singer { low: 60, high: 79, max_leap: none }),
    :voice("alto", alto),
    :voice("bass", bass),
    :melody([Word { pitch: 60, chord: 0 }]),
    :clear,
    :melody([Word { pitch: 67, chord: 0 }, Word { pitch: 69, chord: 1 }]),
    :arrange,
    :pin(Place { name: "alto", at: 0 }, 64),
    :pin(Place { name: "bass", at: 0 }, 48),
    :pin(Place { name: "bass", at: 1 }, 50),  // This makes fifths with the melody.
    :voice("bass", Singer { ..bass, max_leap: 4 }),
    :unpin(Place { name: "alto", at: 0 }),
    :drop("alto"),
    :key(2),
    :agree,
    :finish,
    :forbid([]),
    :finish,
  ]
  for order in orders { give(edit server, edit leader, order) }
  expect leader.stage == :finished
}

// The ranges are close, so that their middles often tie, or are half a semitone apart.
test "voices that come and go in any order are placed as the model says" (seed: u64) {
  var rng = random.new(seed), server = Dialogue(""), leader = Director {}
  give(edit server, edit leader, :melody([
    Word { pitch: 64, chord: 0 },
    Word { pitch: 62, chord: 2 },
  ]))
  for _ in 0..20 {
    name = one_of(edit rng, ["a", "b", "c", "d", "e"])
    singer = Singer { low: 57 + rng.below(4), high: 64 + rng.below(4), max_leap: none }
    order: Order = match rng.below(10) {
      0 => :arrange
      1 | 2 => :drop(name)
      3 => :pin(Place { name, at: 0 }, 60)
      else => :voice(name, singer)
    }

    give(edit server, edit leader, order)

    // A draft's order is seen by arranging a copy.
    var shown = copy server, reader = copy leader
    give(edit shown, edit reader, :arrange)
  }
}

// Gives these orders and then random ones, and after each random one tries FINISH on a copy.
// Returns the director as it was after each of those tries.
fn rehearse(
  edit rng: random.Rng,
  repertoire: Repertoire,
  opening: [Order],
  turns: Size,
) -> List<Director> {
  var server = Dialogue(""), leader = Director {}, history = List<Director>()
  for order in opening { give(edit server, edit leader, order) }
  for _ in 0..turns {
    give(edit server, edit leader, rehearsal.next_order(edit rng, leader, repertoire))
    var last = copy server, leaving = copy leader
    give(edit last, edit leaving, :finish)
    history.push(leaving)
  }

  history
}

fn rehearse_from_nothing(seed: u64, repertoire: Repertoire) -> List<Director> {
  var rng = random.new(seed)
  rehearse(edit rng, repertoire, opening: [], turns: 50)
}

test "after each of a run of orders, the table and the parts agree with the model" (seed: u64) {
  set_time_limit(120s)
  _ = rehearse_from_nothing(seed, each(Repertoire.all))
}

fn rehearse_with_head_start(seed: u64, repertoire: Repertoire) -> List<Director> {
  var rng = random.new(seed)
  opening = rehearsal.head_start(edit rng, repertoire)
  rehearse(edit rng, repertoire, opening, turns: 5)
}

test "the table and the parts agree with the model when a run has a head start" (seed: u64) {
  set_time_limit(120s)
  _ = rehearse_with_head_start(seed, each(Repertoire.all))
}

// Whether the director has asked for all that the repertoire offers.
fn is_rich(leader: Director, repertoire: Repertoire) -> Bool {
  has_holds = not leader.holds.is_empty() and leader.choir.size > 1 and leader.barring is not none
  match repertoire {
    :plain => leader.melody.size > 12
      and leader.pins.size > 1
      and leader.shift != 0
      and not leader.forbidden.is_empty()
    :rhythm => has_holds and leader.sounds.size > leader.melody.size
    :verses => has_holds and leader.verses > 1
  }
}

// Whether the piece is stopped beyond its first table, by a hold, or between verses.
fn is_snagged(leader: Director, repertoire: Repertoire) -> Bool {
  leader.stage is :revising and match repertoire {
    :plain => leader.case().reach() >= 12
    :rhythm => leader.holds.has(leader.case().reach())
    :verses => leader.case().reach() == leader.melody.size
  }
}

// Any seeds would do. In ten sets of 50, no count was under 40.
test "runs with a head start often finish a rich piece, and are often stopped in one" {
  set_time_limit(120s)
  repertoire = each(Repertoire.all)
  rich = List
    .filled_by(50, seed => rehearse_with_head_start(u64(seed), repertoire))
    .flat_map(history => history.filter(leader => is_rich(leader, repertoire)))
  expect rich.count(leader => leader.stage is :finished) >= 20
  expect rich.count(leader => is_snagged(leader, repertoire)) >= 20
}

test "runs that start from nothing finish pieces with pins, and with any holds and verses" {
  set_time_limit(120s)
  repertoire = each(Repertoire.all)
  finished = List
    .filled_by(30, seed => rehearse_from_nothing(u64(seed), repertoire))
    .flat_map(history => history.filter(leader => leader.stage is :finished))
  expect finished.count(leader => not leader.pins.is_empty()) >= 20
  if repertoire is not :plain {
    expect finished.count(leader => is_rich(leader, repertoire)) >= 20
  }
}

fn chosen_notes(current: Session) -> List<Voicing>? {
  match current {
    :revising(arrangement) => arrangement.voicings
    :proposing(proposal) => proposal.tried.voicings
    else => none
  }
}

test "lengths, rests and bars never change which notes are chosen" (seed: u64) {
  set_time_limit(120s)
  var rng = random.new(seed), plain = Dialogue(""), timed = Dialogue("")
  var plain_leader = Director {}, timed_leader = Director {}
  for turn in 0..30 {
    if turn % 10 == 0 {
      give(edit timed, edit timed_leader, rehearsal.meter(edit rng))
    }

    order = rehearsal.next_order(edit rng, plain_leader, :plain)
    give(edit plain, edit plain_leader, order)
    give(edit timed, edit timed_leader, rehearsal.with_rhythm(edit rng, order))
    expect chosen_notes(timed.current) == chosen_notes(plain.current)
  }
}
