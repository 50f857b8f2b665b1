// Reads the server's tables back. It calls none of the server's code.
import ./model { Row, pitch_of }
import ./note { Pitch }

// `cells` has one for each voice, from the top.
pub data Column { number: Text, chord: Text, bar: Text?, cells: List<Text> }

// All of a piece's columns, however many lengths they were cut into.
pub data Table { voices: List<Text>, columns: List<Column> }

// Every one of the lines has to be part of the table.
pub fn read(lines: [Str]) -> Table {
  var table = Table { voices: [], columns: [] }
  for system in lines.split_where(line => line.is_blank()) {
    rows = system.map(line => line.words().list())
    (numbers, chords) = (rows[0], rows[1])
    expect chords.size == numbers.size and rows[2..].all(words => words.size == 1 + numbers.size)

    has_bars = rows[2][0] == "(bar)"
    parts = rows[if has_bars { 3 } else { 2 }..]
    voices = parts.map(words => Text(words[0]))
    expect table.columns.is_empty() or voices == table.voices
    table.voices = voices
    for at, number in numbers {
      table.columns.push(Column {
        number,
        chord: chords[at],
        bar: if has_bars { Text(rows[2][1 + at]) } else { none },
        cells: parts.map(words => Text(words[1 + at])),
      })
    }
  }

  table
}

// The table in a whole reply, without the status or any sentence above it.
pub fn in_reply(reply: Str) -> Table {
  read(reply.lines().filter(line => {
    line.starts_with("  ")
      and not line.starts_with("  Now allowed: ")
      and not line.starts_with("  Trying ")
  }))
}

pub fn Table.cells_of(self, voice: Str) -> List<Text> {
  part = @voices.find(voice) else panic("{voice} has no row")
  @columns.map(column => copy column.cells[part])
}

// The notes that are sung at each of the first few chords.
pub fn Table.rows(self, chords: Size) -> List<Row> {
  @columns[..chords].map(column => column.cells.map(cell => Pitch(pitch_of(name_in(cell)))))
}

// A cell's note, without the mark of a hold or a pin.
pub fn name_in(cell: Str) -> Text { cell.trim_prefix("~").trim_suffix("*") }
