import ./full_search
import ./samples { full_choir, hymn }

fn search(piece: Piece) -> Paths { full_search.follow(piece, full_search.openings(piece)).paths }

// Checks that every path that's stored leads on to the front, and returns how many steps have any.
fn stored_steps(paths: Paths) -> Int {
  earlier = paths.earlier else return 1
  expect Set.of(paths.front.map(path => path.from)).size == earlier.front.size
  1 + stored_steps(earlier)
}

test "no path is kept that leads nowhere" {
  piece = samples.piece("{full_choir}FORBID {each("none", "fifths octaves")}\n{hymn}")
  expect stored_steps(search(piece)) == 16
}

test "held steps aren't stored, but are sung" {
  var piece = samples.piece("{full_choir}MELODY E4:C F4 G4 A4 G4:G")
  piece.hold([1, 2, 3])
  paths = search(piece)
  expect stored_steps(paths) == 2

  verse = paths.voicings(piece, 0)
  expect verse.map(voicing => voicing[0]) == [64, 65, 67, 69, 67]
  expect verse[..4].all(voicing => voicing[1..] == paths.opening(0).last[1..])
}
