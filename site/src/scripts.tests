// What a reader sees of a line, on tape that runs from right to left.
import ./lettering { glyphs }
import ./letters { letters_of }
import ./poster { Poster }
import ./printout { print }
import ./strokes { through }
import ./tape { lay }
import ./words { split }

// Lists the letters from left to right, and puts "↓" before any that's upside down.
fn seen(text: Str) -> Text {
  tape = lay(through([(1190, 300), (10, 300)]), 30.0)
  shown = print(split(letters_of(text)), tape, Poster {}.sheet(), false)
  expect shown.queue.is_empty()

  shown.printed()
    .reversed()
    .map(word => {
      placed = glyphs(word, tape).sorted_by(it => it.middle.x.to_int_clamped())
      placed.map(it => (if it.is_upside_down() { "↓" } else { "" }) + it.letter).join("")
    })
    .join(" ")
}

// An editor would reorder Hebrew that's written from left to right, so here it's spelled in codes.
const bet = "\u{5d1}"
const het = "\u{5d7}"
const mem = "\u{5dd}"

test "a number in a Hebrew word keeps its order, and brackets open inward" {
  expect seen("{bet}-25 ({het}{mem})") == "({mem}{het}) 25-{bet}"
}

// Each of these looks the same in a right-to-left word as it does by itself.
const samples: List<Text> = [
  "7 25 3.50 19:30 1,000 10-12 50% $5 30° \u{662}\u{665} \u{662}\u{66b}\u{665}",
  "Wi-Fi MP3 café чай (25) [ab] \{12} <ab> «ab» ‹ab› ? 🥧",
].flat_map(row => row.words().list().map(word => Text(word)))

type Sample = Int where 0 <= it < samples.size

test "whatever is set between right-to-left letters reads as it was typed" (chosen: [Sample; 4]) {
  var typed: Text = bet, expected: Text = bet
  for i, sample in chosen {
    letter = ["\u{62f}", het, "\u{631}", mem][i]
    typed.add(samples[sample] + letter)
    expected = letter + samples[sample] + expected
  }

  expect seen(typed) == expected
}

test "and so it does at either end of the word, with a stop after it" {
  sample = each(samples)
  expect seen("{sample}{bet}.") == ".{bet}{sample}"
  expect seen("{bet}-{sample}.") == ".{sample}-{bet}"
}

test "a 6 in a Hebrew line isn't stood on its head to read as 9" {
  expect seen("6 {het}{mem}") == "{mem}{het} 6"
}

// Latin letters are upside down on this tape, so here a number has to be too if its line is Latin.
test "a word that has no letters faces the same way as most of its own line" (
  number: Sample,
  places: [u8; 3],
  is_hebrew: [Bool; 3],
) {
  if samples[number].chars.any(c => unicode.is_letter(c)) { return }

  var text = ""
  for line in 0..3 {
    (most, other) = if is_hebrew[line] { (het + mem, "a") } else { ("ab", bet) }
    var row: List<Text> = [most, other, most]
    row.insert(places[line] % 4, samples[number])
    text.add("{row.join(" ")}\n")
  }

  lines = seen(text).words().list().reversed().chunks(4).map(row => row.map(word => Text(word)))
  for line in 0..3 {
    shown = lines[line][places[line] % 4]
    expect if is_hebrew[line] { shown == samples[number] } else { shown.starts_with("↓") }
  }
}

// The words of a mixed order. Each but the Hebrew looks just as it's typed when it's upright.
table Kind | choices: List<Text> {
  hebrew   | [bet, het + mem, bet + het + mem]
  english  | ["a", "to", "tea"]
  quantity | ["6", "x6", "600g", "B6", "9x9", "6-up", "3.5l", "$6ea", "\u{666}kg", "6шт"]
  sign     | ["?", "🥧"]
}

data Entry { kind: Kind, choice: u8 }

fn Entry.text(self) -> Text { @kind.choices[@choice % @kind.choices.size] }

fn letters_of_kind(line: [Entry], kind: Kind) -> Int {
  line.filter(it => it.kind == kind).sum(it => it.text().char_count())
}

// This is the rule as README.md gives it.
fn is_hebrew_line(lines: [List<Entry>], at: Int) -> Bool {
  nearest_first = lines[..at + 1].reversed() + lines[at + 1..]
  line = nearest_first.first_where(it => it.any(entry => entry.kind is :hebrew | :english))
    else return false
  letters_of_kind(line, :hebrew) > letters_of_kind(line, :english)
}

test "in any list, a quantity faces the way of its line, and reads as it was typed" (
  rows: [(Entry, Entry?, Entry?); 6],
) {
  lines = rows.map(((first, second, third)) => [some(first), second, third].filter_map(it => it))
  text = lines.map(line => line.map(it => it.text()).join(" ")).join("\n")
  var expected = List<Text>()
  for at, line in lines {
    for entry in line {
      letters = letters_of(entry.text())
      expected.push(match entry.kind {
        :hebrew => letters.reversed().join("")
        :quantity | :sign if is_hebrew_line(lines, at) => entry.text()
        else => letters.reversed().map(letter => "↓{letter}").join("")
      })
    }
  }

  expect seen(text) == expected.reversed().join(" ")
}

// Unicode marks 554 characters as mirrored, and BidiMirroring.txt pairs up 428 of those.
test "each character that Unicode pairs is printed as its mirror image, and no other is changed" {
  mirrorable = (unicode.property_ranges("Bidi_Mirrored") else panic("Unicode lists them")).chunks(2)
  var images = Map<Text, Text>()
  for code in 0..0x20000 {
    c = Char.of(code) else continue
    image = shaped(["{c}"], 0)
    if image == "{c}" { continue }
    images["{c}"] = image
    expect mirrorable.any(range => range[0] <= code <= range[1])
    if unicode.category(c).label == "Ps" {
      expect image.chars.all(it => unicode.category(it).label == "Pe")
    }
  }

  expect images.size == 428 and images.all((letter, image) => images.get(image) == letter)
}

// The last three have no pair.
test "a sign says the same in a Hebrew line, by itself, in a word or with a mark on it" {
  (typed, image) = each(
    ("<", ">"),
    ("≤", "≥"),
    ("≧", "≦"),
    ("⩽", "⩾"),
    ("≪", "≫"),
    ("≮", "≯"),
    ("∈", "∋"),
    ("⊇", "⊆"),
    ("＜", "＞"),
    ("⟨", "⟩"),
    ("【", "】"),
    ("<\u{338}", ">\u{338}"),
    ("≤\u{fe0e}", "≥\u{fe0e}"),
    ("√", "√"),
    ("→", "→"),
    ("∑", "∑"),
  )
  expect seen("{bet} {typed} 50") == "50 {image} {bet}"
  expect seen("{bet}{typed}{mem}") == "{mem}{image}{bet}"

  // It's either read from the left as typed, or mirrored and read from the right.
  expect seen("{bet} x{typed}5")
    == if image == typed { "x{typed}5 {bet}" } else { "5{image}x {bet}" }
}

test "Dhivehi is read from right to left too" {
  expect seen("\u{790}\u{7a6}\u{787}\u{7a8} 6") == "6 \u{787}\u{7a8}\u{790}\u{7a6}"
}

// These are the scripts whose letters have the class R or AL in Unicode's own data.
const leftward_scripts = """
  Adlm Arab Armi Avst Chrs Cprt Elym Gara Hatr Hebr Hung Khar Lydi Mand Mani Mend Merc Mero Narb
  Nbat Nkoo Orkh Ougr Palm Phli Phlp Phnx Prti Rohg Samr Sarb Sidt Sogd Sogo Syrc Thaa Yezi
  """

test "each letter of every script is read the way that Unicode says" {
  var wrong = Set<Text>()
  for code in 0..0x20000 {
    c = Char.of(code) else continue
    script = unicode.script(c)
    if not unicode.is_letter(c) or script == :common { continue }
    if is_right_to_left(["{c}"]) != leftward_scripts.contains(script.label) {
      wrong.add(script.name)
    }
  }

  expect wrong == Set<Text>()
}

// In Persian, U+200C keeps a prefix apart from its verb. U+0640 stretches a join.
test "an Arabic letter joins across a stretch, but not across a non-joiner" {
  (meem, yeh, khah, stretch) = ("\u{645}", "\u{6cc}", "\u{62e}", "\u{640}")
  expect shaped(letters_of("{meem}{yeh}\u{200c}{khah}"), 2) == khah
  expect shaped(letters_of("{meem}{stretch}{yeh}"), 0) == meem + joiner
}

// Says whether this joins the letter before it, and the one after, when both of those are willing.
fn joins(c: Char) -> (Bool, Bool) {
  letters = letters_of("\u{628}{c}\u{628}")
  (shaped(letters, 0).ends_with(joiner), shaped(letters, letters.size - 1).starts_with(joiner))
}

// Unicode has codes for the forms of many letters: four if it joins both ways, and two if it only
// joins the letter before. It lacks two of the four for U+06BA.
test "each Arabic letter joins on the sides that it has forms for" {
  var forms = Map<Text, Int>()
  for code in 0xfb50..0xff00 {
    c = Char.of(code) else continue
    if unicode.is_letter(c) { forms.get_or_insert(unicode.nfkc("{c}"), 0) += 1 }
  }

  var wrong = List<Text>(), tried = 0
  for letter, count in forms {
    [c] = letter.chars.list() else continue
    tried += 1
    if joins(c) != (count > 1, count > 2 or c == '\u{6ba}') { wrong.push(Int(c).hex(4)) }
  }

  expect wrong == [] and tried > 70
}

test "a stretch joins both ways, and no digit, stop, sign or non-joiner joins at all" {
  var wrong = List<Text>()
  for code in 0x20..0x900 {
    c = Char.of(code) else continue
    is_apart = unicode.is_digit(c) or unicode.is_punctuation_or_symbol(c)
    if is_apart and joins(c) != (false, false) { wrong.push(code.hex(4)) }
  }

  expect wrong == []
  expect joins('\u{640}') == (true, true) and joins('\u{200c}') == (false, false)
}
