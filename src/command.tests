// The dialogues in the other tests mostly use small numbers, so these go through the whole range.

test "every chord's number is read as it's written" {
  for at in 0..=1000 {
    expect parse("PIN alto {at + 1} E4") is :pin("alto", pinned, 64) and pinned == at
    expect parse("UNPIN alto {at + 1}") is :unpin("alto", unpinned) and unpinned == at
  }
}

test "every leap is read as it's written" {
  for size in 0..=128 {
    expect parse("VOICE bass G2 C4 LEAP {size}") is :change(:voice(voice))
      and voice.max_leap == size
  }
}

test "every shift of up to two octaves is read as it's written, and no other" {
  for size in 0..=24 {
    for (word, expected) in [("{size}", size), ("+{size}", size), ("-{size}", -size)] {
      expect parse("KEY {word}") is :key(shift) and shift == expected
    }
  }

  expect parse("KEY {each("25", "-25", "1.5", "D")}") fails :bad_shift
}

test "every number of verses up to 8 is read as it's written, and no other" {
  for count in 1..=8 {
    expect parse("VERSES {count}") is :change(:verses(verses)) and verses == count
  }

  expect parse("VERSES {each("0", "9", "+2", "2.0", "99999999999999999999")}") fails :bad_verses
}
