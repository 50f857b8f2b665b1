// Gives the built server short pieces for eight voices, which it mustn't refuse.
import net
import tasks
import server/listener
import ./choirs { arrange, divided, hold, hymn_of_sevenths, repeat_chant, wider, widest }
import ./client { notes_in, rows_for, with_director, with_server }

// Has one director get a table alone, and then several at once, who have to get the same.
fn get_same_tables(
  port: net.Port,
  directors: Size,
  talk: concurrent fn(edit listener.Connection) -> List<Text> fails listener.EndReason,
) {
  alone = with_director(port, director => talk(edit director))
  tables = tasks.map_index(directors, _ => with_director(port, director => talk(edit director)))
  if tables.any(table => table != alone) { panic("the same lines got different tables") }
}

fn arrange_cadences(port: net.Port) {
  for (choir, melody) in [
    (wider, "E5:C F5:Dm7/G G5 E5:C"),
    (widest, "E5:C F5:Dm7/G G5 E5:C"),
    (widest, "G5:C A5:Dm7/G G5 G5:C"),
  ] {
    get_same_tables(port, 2, director => arrange(edit director, choir, melody))
  }
}

// Sets the meter, which has to be quick and keep the notes. Returns the new table.
fn set_meter(edit director: listener.Connection, meter: Str, before: [Text]) -> List<Text> {
  start = Clock.monotonic()
  table = rows_for(edit director, "METER {meter}", "OK arranged")
  if Clock.monotonic() - start > 1s { panic("METER {meter} wasn't answered at once") }
  for part in 0..8 {
    if notes_in(table, "v{part}") != notes_in(before, "v{part}") { panic("METER changed v{part}") }
  }

  table
}

fn bar_hymn(edit director: listener.Connection) {
  table = arrange(edit director, divided, hymn_of_sevenths)
  for meter in ["4", "3 PICKUP 1"] { _ = set_meter(edit director, meter, table) }
  if set_meter(edit director, "none", table) != table { panic("METER none left a trace") }
}

fn hold_short_notes(port: net.Port) {
  get_same_tables(port, 8, director => {
    _ = arrange(edit director, divided, "E5:C G5:Dm7/G F5 E5 D5 C5:C")
    held = hold(edit director, 3, 5)
    barred = set_meter(edit director, "4", held)
    if notes_in(barred, "(bar)").join(" ") != "1 1 1 1 2 2" { panic("the bars are wrong") }
    barred
  })

  for (melody, first, last) in [
    ("E5:C G5:Dm7/G G5 G5 E5:C", 3, 4),
    ("G5:G7{" G5".repeat(15)} E5:C", 2, 16),
  ] {
    with_director(port, director => {
      _ = arrange(edit director, divided, melody)
      _ = hold(edit director, first, last)
    })
  }
}

fn main() {
  with_server("20s", port => {
    for melody in ["E5:Cmaj7 G5:G7 D5:Dm7", "F5:Dm7 F5:G7 G5:Cmaj7"] {
      with_director(port, director => repeat_chant(edit director, divided, melody))
    }
  })

  with_server("30s", port => {
    with_director(port, director => bar_hymn(edit director))
    arrange_cadences(port)
    hold_short_notes(port)
  })
}
