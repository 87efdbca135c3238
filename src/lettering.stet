// Sizes a pupil's name to its room. The browser chooses the font, so sizes are overestimated.
// test/names.py checks the estimates against every character of DejaVu Sans.
import unicode
import ./svg { Font }

// Every estimate is a percentage of the font's size.
type Percent = Int

// A name's middle stays where it is, so a height is twice as far as the name might reach from
// there. The usual one has room for a letter's own accents and one more, and at size 12 it just
// fits a row of the marking page.
const usual_height: Percent = 166
const height_with_distant_mark: Percent = 210
const height_per_extra_accent: Percent = 66

// Returns a font of the size `largest`, or a smaller one if the name might not fit in a room of
// that width and height.
pub fn font_to_fit(name: Str, width: Int, height: Int, largest: Int) -> Font {
  across = size_to_fill(width, unicode.nfd(name).char_list().sum(generous_width))
  down = size_to_fill(height, generous_height(name))
  size = min(F64(largest), min(across, down))

  // Sizes are whole, except for a pile of accents so tall that even 1 is too large.
  Font { size: if size >= 1 { size.floor() } else { (size * 10).floor() / 10 } }
}

// A name that takes no room fits at any size, and then this is infinite.
fn size_to_fill(room: Int, extent: Percent) -> F64 { F64(room * 100) / F64(extent) }

fn generous_width(c: Char) -> Percent {
  match c {
    'm' | 'w' | 'M' | 'W' | '@' | '%' | 'ω' | 'ж' | 'м' | 'ф' | 'ш' | 'щ' | 'ы' | 'ю' => 102
    'ψ' | 'ъ' => 72
    ' ' | 'a'..='z' | 'α'..='ω' | 'а'..='я' => 70
    '!'..='~' => 84
    '\u{31b}' => 8  // the horn, which widens Ơ and Ư
    '\u{488}' | '\u{489}' => 42  // Cyrillic signs that go around a letter
    '\u{7eb}'..='\u{7f3}' => 88  // N'Ko's tones, which bring a dotted circle if they're misplaced
    _ if unicode.char_width(c) == 0 => 0  // such as an accent, which sits on its letter
    '\u{633}'..='\u{636}' | '\u{69a}'..='\u{69e}' => 128  // the Arabic seen and sad, ending a word
    '\u{370}'..='\u{6ff}' => 120  // from Greek and Cyrillic to Hebrew and Arabic
    '\u{1671}'..='\u{1676}' | '\u{fb17}' => 164  // Inuktitut's nng and an Armenian ligature
    _ if unicode.is_letter(c) => 150
    else => 200
  }
}

fn generous_height(name: Str) -> Percent {
  // Accents go on piling up across an invisible character.
  var visible = ""
  for c in unicode.nfc(name).chars {
    if not unicode.is_default_ignorable(c) { visible.push_char(c) }
  }

  unicode.graphemes(visible).map(letter => letter_height(letter.char_list())).max() else 0
}

// `letter` is a character and its marks.
fn letter_height(letter: [Char]) -> Percent {
  first_level = if has_distant_mark(letter) { height_with_distant_mark } else { usual_height }
  first_level + height_per_extra_accent * max(letter.count(piles_up) - 1, 0)
}

// Some letters hold their marks far above or below the line, and Lao puts a tone on top of a vowel.
fn has_distant_mark(letter: [Char]) -> Bool {
  marks = letter.size - 1
  letter.any(c => match c {
    'ꟾ' | 'ḋ' | 'Ḓ' | 'ḓ' | 'ງ' => marks >= 1
    _ if unicode.script(c) == :arabic => marks >= 1
    _ if unicode.script(c) == :lao => marks >= 2
    else => false
  })
}

// In DejaVu Sans, marks of other kinds are drawn over one another.
fn piles_up(c: Char) -> Bool {
  match c {
    '\u{300}'..='\u{36f}' | '\u{1dc0}'..='\u{1dff}' | '\u{20d0}'..='\u{20ff}' => true
    '\u{615}' | '\u{64b}'..='\u{65f}' | '\u{670}' => true  // Arabic's
    else => false
  }
}

test "an ordinary name is printed in full size, and a wide one smaller" {
  expect font_to_fit("María Fernanda Rodríguez de la Peña Ruiz", 720, 32, 18).size == 18
  expect font_to_fit("Александра Константиновна Преображенская", 720, 32, 18).size == 18
  expect font_to_fit("W".repeat(40), 720, 32, 18).size == 17
  expect font_to_fit("李".repeat(40), 720, 32, 18).size == 12
}

test "accents take no room, even with no letter to sit on" {
  expect font_to_fit("é".repeat(40), 300, 32, 18) == font_to_fit("e".repeat(40), 300, 32, 18)
  expect font_to_fit("\u{301}", 300, 32, 18).size == 18
}

test "a real name's accents leave it in full size, and a pile of them makes it smaller" {
  name = each("Nguyễn Thị Ẩn", "Ọ̀ṣọ́", "Ю́лия", "שָׁלוֹם", "ສົມ", "ที่", "कुंजिका", "أحمد", "🐝", "\u{200d}")
  expect font_to_fit(each(name, unicode.nfd(name)), 300, 20, 12).size == 12
  expect font_to_fit("x" + "\u{30a}".repeat(3), 300, 20, 12).size == 6
}

test "the tallest name is still printed" {
  // This character is two accents.
  expect font_to_fit("\u{344}".repeat(40), 300, 20, 12).size == 0.3
}
