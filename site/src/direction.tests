import ./letters { letters_of }
import ./reader { Sample, bet, het, mem, samples, seen }

test "a 6 in a Hebrew line isn't stood on its head to read as 9" {
  expect seen("6 {het}{mem}") == "{mem}{het} 6"
}

// Latin letters are upside down on this tape, so here a number has to be too if its line is Latin.
test "a word that has no letters faces the same way as most of its own line" (
  number: Sample,
  places: [u8; 3],
  is_hebrew: [Bool; 3],
) {
  if samples[number].chars.any(c => unicode.is_letter(c)) { return }

  var text = ""
  for line in 0..3 {
    (most, other) = if is_hebrew[line] { (het + mem, "a") } else { ("ab", bet) }
    var row: List<Text> = [most, other, most]
    row.insert(places[line] % 4, samples[number])
    text.add("{row.join(" ")}\n")
  }

  lines = seen(text).words().list().reversed().chunks(4).map(row => row.map(word => Text(word)))
  for line in 0..3 {
    shown = lines[line][places[line] % 4]
    expect if is_hebrew[line] { shown == samples[number] } else { shown.starts_with("↓") }
  }
}

// The words of a mixed order. Each but the Hebrew looks just as it's typed when it's upright.
table Kind | choices: List<Text> {
  hebrew   | [bet, het + mem, bet + het + mem]
  english  | ["a", "to", "tea"]
  quantity | ["6", "x6", "600g", "B6", "9x9", "6-up", "3.5l", "$6ea", "\u{666}kg", "6шт"]
  sign     | ["?", "🥧"]
}

data Entry { kind: Kind, choice: u8 }

fn Entry.text(self) -> Text { @kind.choices[@choice % @kind.choices.size] }

fn letters_of_kind(line: [Entry], kind: Kind) -> Int {
  line.filter(it => it.kind == kind).sum(it => it.text().char_count())
}

// This is the rule as README.md gives it.
fn is_hebrew_line(lines: [List<Entry>], at: Int) -> Bool {
  nearest_first = lines[..at + 1].reversed() + lines[at + 1..]
  line = nearest_first.first_where(it => it.any(entry => entry.kind is :hebrew | :english))
    else return false
  letters_of_kind(line, :hebrew) > letters_of_kind(line, :english)
}

test "in any list, a quantity faces the way of its line, and reads as it was typed" (
  rows: [(Entry, Entry?, Entry?); 6],
) {
  lines = rows.map(((first, second, third)) => [some(first), second, third].filter_map(it => it))
  text = lines.map(line => line.map(it => it.text()).join(" ")).join("\n")
  var expected = List<Text>()
  for at, line in lines {
    for entry in line {
      letters = letters_of(entry.text())
      expected.push(match entry.kind {
        :hebrew => letters.reversed().join("")
        :quantity | :sign if is_hebrew_line(lines, at) => entry.text()
        else => letters.reversed().map(letter => "↓{letter}").join("")
      })
    }
  }

  expect seen(text) == expected.reversed().join(" ")
}

test "Dhivehi is read from right to left too" {
  expect seen("\u{790}\u{7a6}\u{787}\u{7a8} 6") == "6 \u{787}\u{7a8}\u{790}\u{7a6}"
}

// These are the scripts whose letters have the class R or AL in Unicode's own data.
const right_to_left_scripts = """
  Adlm Arab Armi Avst Chrs Cprt Elym Gara Hatr Hebr Hung Khar Lydi Mand Mani Mend Merc Mero Narb
  Nbat Nkoo Orkh Ougr Palm Phli Phlp Phnx Prti Rohg Samr Sarb Sidt Sogd Sogo Syrc Thaa Yezi
  """

test "each letter of every script is read the way that Unicode says" {
  var wrong = Set<Text>()
  for code in 0..0x20000 {
    c = Char.of(code) else continue
    script = unicode.script(c)
    if not unicode.is_letter(c) or script == :common { continue }
    expected: Direction = if right_to_left_scripts.contains(script.label) {
      :right_to_left
    } else {
      :left_to_right
    }

    if word_direction(["{c}"]) != expected { wrong.add(script.name) }
  }

  expect wrong == Set<Text>()
}
