// Sizes a pupil's name to its room. The browser chooses the font, so widths are overestimated.
import unicode
import ./svg { Font }

// Returns a font of the size `largest`, or a smaller one if the name might be wider than `room`.
pub fn font_to_fit(name: Str, room: Int, largest: Int) -> Font {
  width = unicode.nfd(name).char_list().sum(generous_width)
  Font { size: if width * largest <= room * 100 { largest } else { room * 100 / width } }
}

// In hundredths of the font's size, for Helvetica, Arial and DejaVu Sans alike.
fn generous_width(c: Char) -> Int {
  match c {
    'm' | 'w' | 'M' | 'W' | '@' | '%' | 'ω' | 'ж' | 'м' | 'ф' | 'ш' | 'щ' | 'ы' | 'ю' => 102
    ' ' | 'a'..='z' | 'α'..='ω' | 'а'..='я' => 70
    '!'..='~' => 84
    _ if unicode.char_width(c) == 0 => 0  // such as an accent, which sits on its letter
    '\u{370}'..='\u{6ff}' => 120          // from Greek and Cyrillic to Hebrew and Arabic
    _ if unicode.is_letter(c) => 150
    else => 200
  }
}

test "an ordinary name is printed in full size, and a wide one smaller" {
  expect font_to_fit("María Fernanda Rodríguez de la Peña Ruiz", 720, 18).size == 18
  expect font_to_fit("Александра Константиновна Преображенская", 720, 18).size == 18
  expect font_to_fit("W".repeat(40), 720, 18).size == 17
  expect font_to_fit("李".repeat(40), 720, 18).size == 12
}

test "accents take no room, even with no letter to sit on" {
  expect font_to_fit("é".repeat(40), 300, 18) == font_to_fit("e".repeat(40), 300, 18)
  expect font_to_fit("\u{301}", 300, 18).size == 18
}
