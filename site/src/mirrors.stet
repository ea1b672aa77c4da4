// In right-to-left writing, an opening bracket has the shape of a closing one, and "≤" that of "≥".

// These are all the pairs in Unicode's BidiMirroring.txt. Those that are spelled in codes look
// just like other characters.
const pairs = """
  () <> [] \{} «» ༺༻ ༼༽ ᚛᚜ ‹› ⁅⁆ ⁽⁾ ₍₎ ∈∋ ∉∌ ∊∍ \u{2215}\u{29f5} ∟⯾ ∠⦣ ∡⦛ ∢⦠ ∤⫮ ∼∽ ≃⋍ ≅≌ ≒≓
  ≔≕ ≤≥ ≦≧ ≨≩ ≪≫ ≮≯ ≰≱ ≲≳ ≴≵ ≶≷ ≸≹ ≺≻ ≼≽ ≾≿ ⊀⊁ ⊂⊃ ⊄⊅ ⊆⊇ ⊈⊉ ⊊⊋ ⊏⊐ ⊑⊒ ⊘⦸ ⊢⊣ ⊦⫞ ⊨⫤ ⊩⫣ ⊫⫥ ⊰⊱ ⊲⊳
  ⊴⊵ ⊶⊷ ⊸⟜ ⋉⋊ ⋋⋌ ⋐⋑ ⋖⋗ ⋘⋙ ⋚⋛ ⋜⋝ ⋞⋟ ⋠⋡ ⋢⋣ ⋤⋥ ⋦⋧ ⋨⋩ ⋪⋫ ⋬⋭ ⋰⋱ ⋲⋺ ⋳⋻ ⋴⋼ ⋶⋽ ⋷⋾ ⌈⌉ ⌊⌋
  \u{2329}\u{232a} ❨❩ ❪❫ ❬❭ ❮❯ ❰❱ ❲❳ \u{2774}\u{2775} ⟃⟄ ⟅⟆ ⟈⟉ \u{27cb}\u{27cd} ⟕⟖ ⟝⟞ ⟢⟣ ⟤⟥
  ⟦⟧ ⟨⟩ ⟪⟫ ⟬⟭ ⟮⟯ ⦃⦄ ⦅⦆ ⦇⦈ ⦉⦊ ⦋⦌ ⦍⦐ ⦎⦏ ⦑⦒ ⦓⦔ ⦕⦖ ⦗⦘ ⦤⦥ ⦨⦩ ⦪⦫ ⦬⦭ ⦮⦯ ⧀⧁ ⧄⧅ ⧏⧐ ⧑⧒ ⧔⧕ ⧘⧙ ⧚⧛ ⧨⧩
  \u{29f8}\u{29f9} ⧼⧽ ⨫⨬ ⨭⨮ ⨴⨵ ⨼⨽ ⩤⩥ ⩹⩺ ⩻⩼ ⩽⩾ ⩿⪀ ⪁⪂ ⪃⪄ ⪅⪆ ⪇⪈ ⪉⪊ ⪋⪌ ⪍⪎ ⪏⪐ ⪑⪒ ⪓⪔ ⪕⪖ ⪗⪘ ⪙⪚ ⪛⪜
  ⪝⪞ ⪟⪠ ⪡⪢ ⪦⪧ ⪨⪩ ⪪⪫ ⪬⪭ ⪯⪰ ⪱⪲ ⪳⪴ ⪵⪶ ⪷⪸ ⪹⪺ ⪻⪼ ⪽⪾ ⪿⫀ ⫁⫂ ⫃⫄ ⫅⫆ ⫇⫈ ⫉⫊ ⫋⫌ ⫍⫎ ⫏⫐ ⫑⫒ ⫓⫔ ⫕⫖ ⫬⫭ ⫷⫸ ⫹⫺
  ⸂⸃ ⸄⸅ ⸉⸊ ⸌⸍ ⸜⸝ ⸠⸡ ⸢⸣ ⸤⸥ ⸦⸧ ⸨⸩ ⹕⹖ ⹗⹘ ⹙⹚ ⹛⹜ 〈〉 《》 「」 『』 【】 〔〕 〖〗 〘〙 〚〛
  ﹙﹚ \u{fe5b}\u{fe5c} ﹝﹞ ﹤﹥ （） ＜＞ ［］ \u{ff5b}\u{ff5d} ｟｠ ｢｣
  """

const images: Map<Char, Char> = images_in(pairs)

fn images_in(text: Str) -> Map<Char, Char> {
  var found = Map<Char, Char>()
  for pair in text.words() {
    [one, other] = pair.chars.list() else panic("a pair is two characters")
    found[one] = other
    found[other] = one
  }

  found
}

// A character that has no mirror image is left as it is, and so is any mark on the letter.
pub fn mirrored(letter: Str) -> Text {
  var image = ""
  for c in letter.chars { image.push_char(images.get(c) else c) }

  image
}
