import system { FakeDisk }
import ./helpers { SmallRadius }
import ./samples { Sample }

with Fs, Disk, FileInfo, FileControl = FakeDisk.new()

fn read(text: [u8]) -> List<Flake> {
  Fs.files["drawings"] = copy text
  var drawings = open("drawings"), flakes = List<Flake>()
  while drawings.next() is some(flake) { flakes.push(flake) }
  flakes
}

fn drawn(flakes: [Flake]) -> List<u8> {
  var text = List<u8>()
  for flake in flakes {
    text.extend("flake 1\n")
    flake.draw(line => text.extend(line))
  }

  text
}

test "reading undoes drawing" (samples: List<(Sample, SmallRadius)>) {
  flakes = samples.map(((sample, radius)) => sample.flake(radius))
  expect read(drawn(flakes)) == flakes
}

table Ending | text: Str {
  newline    | "\n"
  old_mac    | "\r"
  windows    | "\r\n"
  spaced_out | " \r\t\n\r"
}

test "every drawing is read, whichever way each of its lines ends" (
  samples: List<(Sample, SmallRadius)>,
  first: Ending,
  others: List<Ending>,
) {
  flakes = samples.map(((sample, radius)) => sample.flake(radius))
  endings = [first] + others
  var text = List<u8>()
  for index, line in drawn(flakes).split('\n').list() {
    text.extend(line)
    text.extend(endings[index % endings.size].text)
  }

  expect read(text) == flakes
}

test "spaces, blank lines and the rest of a caption are ignored" {
  tidy = read("flake 1\n # .\n. # #\n . .\n")
  expect tidy.size == 1
  expect read("flake\n#.\n.##\n..") == tidy
  expect read("\n \t\r\n  flakes, café #2.\r\n\n#\t.\r\n\r\n . # # \n. .\r\n\n ") == tidy
  expect read("f l a k e\n#.\n.##\n..") == tidy
  expect read("") == [] and read("\n \r\n") == []
}

fn complaint(text: [u8]) -> Text {
  _ = read(text) catch Mistake(mistake) { return "{mistake.line}: {mistake.problem}" }
  "no mistake"
}

test "a mistake says what's wrong, and on which line" {
  no_caption = "a new drawing has to begin here, with \"flake\""
  expect complaint("\n#\n") == "2: {no_caption}"
  expect complaint("flak\ne\n#\n") == "1: {no_caption}"
  expect complaint("Flake\n#\n") == "1: {no_caption}"
  expect complaint("flake\n#\n\n#\n") == "4: {no_caption}"
  expect complaint("flake\n##\n#o#\n##\n") == "3: a row can only have # for ice and . for air"
  expect complaint("flake\n#flake\n") == "2: a row can only have # for ice and . for air"
  expect complaint("flake\n##\n##\n##\n") == "3: this row is too short: it needs 3 cells, not 2"
  expect complaint("flake\n##\n###\n###\n") == "4: this row is too long: it can only have 2 cells"
  expect complaint("flake\n##\nflake\n#\n")
    == "3: a drawing begins before the last one has all its rows"
}

test "a file that ends inside a drawing is blamed on its last line" {
  for (text, line) in [("flake", 1), ("flake\n", 1), ("flake\n##\n\n\n", 4), ("flake\n##\n ", 3)] {
    expect complaint(text) == "{line}: the file ends before the drawing's last row"
  }
}

test "a carriage return and a newline end one line only if they come together, in that order" {
  for (gap, line) in [("\r", 2), ("\r\n", 2), ("\n\r", 3), ("\r \n", 3), ("\r\r\n\n", 4)] {
    expect complaint("flake{gap}o").starts_with("{line}: ")
  }

  // Wherever the reader's buffer ends, one of these has an ending that's split by it.
  margin = each("", " ")
  expect complaint("{margin}{"\r\n".repeat(40_000)}o").starts_with("40001: ")
}

test "a first row can give any radius up to the largest" {
  row = "#".repeat(65_536)
  expect complaint("flake\n{row}\n{row}.\n") == "3: the file ends before the drawing's last row"
  expect complaint("flake\n{row}.\n#\n") == "2: this row is too long: it can only have 65536 cells"
}

// The plain version takes whole lines, and keeps a list of the widths that are still owed.
fn plain_bad_line(untidy: [u8]) -> Int? {
  text = untidy.replace("\r\n", "\n").replace("\r", "\n")
  var lines = text.split('\n').map(line => line.filter(byte => not " \t".bytes.has(byte)))
  if text.ends_with("\n") { _ = lines.pop() }

  var owed = List<Int>(), has_caption = false
  for index, line in lines {
    if line.is_empty() { continue }
    if owed.is_empty() and not has_caption {
      if not line.starts_with("flake") { return index + 1 }
      has_caption = true
      continue
    }

    if has_caption {
      upper = List.filled_by(line.size - 1, i => line.size + i)
      owed = upper + [2 * line.size - 1] + upper.reversed()
      has_caption = false
    }

    if owed.pop() != line.size or line.any(byte => not "#.".bytes.has(byte)) { return index + 1 }
  }

  if has_caption or not owed.is_empty() { lines.size } else { none }
}

type Slip = insert(u8) | delete | cut

test "a spoiled text is blamed on the line that the plain version blames" (
  radii: List<SmallRadius>,
  slips: List<(u16, Slip)>,
) {
  insertions = ["#", ".", " ", "\t", "\r", "\n", "\r\n", "flake", "\nflake\n", "f", "é"]
  var text = drawn(radii.map(radius => Flake.empty(radius % 3)))
  for (pick, slip) in slips {
    at = Int(pick) % (text.size + 1)
    text = match slip {
      :insert(which) => concat([text[..at], insertions[Int(which) % insertions.size], text[at..]])
      :delete => text[..at] + text[min(at + 1, text.size)..]
      :cut => copy text[..at]
    }
  }

  match plain_bad_line(text) {
    some(line) => expect complaint(text).starts_with("{line}: ")
    none => expect complaint(text) == "no mistake"
  }
}
