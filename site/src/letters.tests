test "cutting a text into letters loses nothing that can be seen" (text: Text) {
  visible = unicode.split_where(text, c => unicode.is_default_ignorable(c)).join("")
  kept = letters_of(text).join("")
  expect unicode.split_where(kept, c => unicode.is_default_ignorable(c)).join("") == visible
  expect letters_of(visible).join("") == visible
}

// The claims on `split` take on trust what's spacing, so this checks it against Unicode's own list.
test "spaces and control characters are spacing, and nothing that has a shape is" {
  var wrong = List<Int>()
  for code in 0..0x20000 {
    c = Char.of(code) else continue
    is_blank = unicode.category(c).label is "Zs" | "Zl" | "Zp" | "Cc"
      or code is 0x200b | 0xfeff | 0xfffe | 0xffff
    if is_spacing("{c}") != is_blank { wrong.push(code) }
  }

  expect wrong == []
}

test columns_of {
  "i"        => 1
  "7"        => 1
  "©"        => 1
  "ת"        => 1
  "e\u{301}" => 1
  "\u{301}"  => 1
  "寿"       => 2
  "🇯🇵"       => 2
  "👩‍🍳"       => 2
}
