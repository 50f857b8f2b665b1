// The dialogues in README.md.
import /src/samples { Dialogue }

const readme: [u8] = embed "../../README.md"

test "every example in README.md gets the replies that it shows" {
  text = readme.utf8() else panic("README.md isn't text")
  examples = text.split_text("\n\n").filter(paragraph => paragraph.starts_with("    > "))
  expect not examples.is_empty()
  for example in examples {
    var director = Dialogue(""), transcript = List<Text>()
    for typed in example.lines().filter_map(line => line.strip_prefix("    > ")) {
      transcript.push("    > {typed}")
      transcript += director.answer(typed).lines().map(line => "    {line}")
    }

    expect transcript.join("\n") == example
  }
}
