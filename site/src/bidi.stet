// Which way the text field runs a paragraph, by rules P2 and P3 of Unicode's bidirectional
// algorithm. The queue follows this, and the tape doesn't.
import unicode
import ./direction { Direction, is_in_right_to_left_block }

const right_to_left_mark = '\u{200f}'

// The first character that has a direction decides, leaving out any between the marks of an
// isolate.
pub fn field_direction(paragraph: Str) -> Direction {
  var isolates = 0
  for c in paragraph.chars {
    match c {
      '\u{2066}'..='\u{2068}' => isolates += 1
      '\u{2069}' if isolates > 0 => isolates -= 1
      else => if isolates == 0 and not has_no_direction(c) {
        is_right_to_left = c == right_to_left_mark or is_in_right_to_left_block(c)
        return if is_right_to_left { :right_to_left } else { :left_to_right }
      }
    }
  }

  :left_to_right
}

// These are the accents, and the other characters whose class in Unicode 17 isn't L, R or AL. They
// aren't just those that aren't letters, since a flag or an Arabic question mark has a direction.
fn has_no_direction(c: Char) -> Bool {
  if unicode.category(c).label is "Mn" | "Me" { return true }
  Int(c) is 0x0..=0x40 | 0x5b..=0x60 | 0x7b..=0xa9 | 0xab..=0xb4 | 0xb6..=0xb9 | 0xbb..=0xbf | 0xd7
    | 0xf7 | 0x2b9..=0x2ba | 0x2c2..=0x2cf | 0x2d2..=0x2df | 0x2e5..=0x2ed | 0x2ef..=0x2ff
    | 0x374..=0x375 | 0x37e | 0x384..=0x385 | 0x387 | 0x3f6 | 0x58a..=0x58f | 0x600..=0x607
    | 0x609..=0x60a | 0x60c | 0x60e..=0x60f | 0x660..=0x66c | 0x6dd..=0x6de | 0x6e9 | 0x6f0..=0x6f9
    | 0x7f6..=0x7f9 | 0x890..=0x891 | 0x8e2 | 0x9f2..=0x9f3 | 0x9fb | 0xaf1 | 0xbf3..=0xbfa
    | 0xc78..=0xc7e | 0xe3f | 0xf3a..=0xf3d | 0x1390..=0x1399 | 0x1400 | 0x1680 | 0x169b..=0x169c
    | 0x17db | 0x17f0..=0x180e | 0x1940..=0x1945 | 0x19de..=0x19ff | 0x1fbd | 0x1fbf..=0x1fc1
    | 0x1fcd..=0x1fcf | 0x1fdd..=0x1fdf | 0x1fed..=0x1fef | 0x1ffd..=0x200d | 0x2010..=0x2070
    | 0x2074..=0x207e | 0x2080..=0x208e | 0x20a0..=0x2101 | 0x2103..=0x2106 | 0x2108..=0x2109
    | 0x2114 | 0x2116..=0x2118 | 0x211e..=0x2123 | 0x2125 | 0x2127 | 0x2129 | 0x212e
    | 0x213a..=0x213b | 0x2140..=0x2144 | 0x214a..=0x214d | 0x2150..=0x215f | 0x2189..=0x2335
    | 0x237b..=0x2394 | 0x2396..=0x249b | 0x24ea..=0x26ab | 0x26ad..=0x27ff | 0x2900..=0x2bff
    | 0x2ce5..=0x2cea | 0x2cf9..=0x2cff | 0x2e00..=0x3004 | 0x3008..=0x3020 | 0x3030
    | 0x3036..=0x3037 | 0x303d..=0x303f | 0x309b..=0x309c | 0x30a0 | 0x30fb | 0x31c0..=0x31ef
    | 0x321d..=0x321e | 0x3250..=0x325f | 0x327c..=0x327e | 0x32b1..=0x32bf | 0x32cc..=0x32cf
    | 0x3377..=0x337a | 0x33de..=0x33df | 0x33ff | 0x4dc0..=0x4dff | 0xa490..=0xa4c6
    | 0xa60d..=0xa60f | 0xa673..=0xa67f | 0xa700..=0xa721 | 0xa788 | 0xa828..=0xa82b
    | 0xa838..=0xa839 | 0xa874..=0xa877 | 0xab6a..=0xab6b | 0xfb29 | 0xfbc3..=0xfbd2
    | 0xfd3e..=0xfd4f | 0xfd90..=0xfd91 | 0xfdc8..=0xfdcf | 0xfdfd..=0xfe6b | 0xfeff..=0xff20
    | 0xff3b..=0xff40 | 0xff5b..=0xff65 | 0xffe0..=0xfffd | 0x10101 | 0x10140..=0x1018c
    | 0x10190..=0x101a0 | 0x102e1..=0x102fb | 0x1091f | 0x10b39..=0x10b3f | 0x10d30..=0x10d49
    | 0x10d6e | 0x10e60..=0x10e7e | 0x10ed0..=0x10ed8 | 0x11052..=0x11065 | 0x11660..=0x1166c
    | 0x11fd5..=0x11ff1 | 0x16fe2 | 0x1bca0..=0x1ccd5 | 0x1ccf0..=0x1cef0 | 0x1d173..=0x1d17a
    | 0x1d1e9..=0x1d245 | 0x1d300..=0x1d356 | 0x1d6c1 | 0x1d6db | 0x1d6fb | 0x1d715 | 0x1d735
    | 0x1d74f | 0x1d76f | 0x1d789 | 0x1d7a9 | 0x1d7c3 | 0x1d7ce..=0x1d7ff | 0x1e2ff
    | 0x1eef0..=0x1f10f | 0x1f12f | 0x1f16a..=0x1f16f | 0x1f1ad | 0x1f260..=0x1fbfa
    | 0xe0001..=0xe007f
}
