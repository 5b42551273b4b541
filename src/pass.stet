// The pass that tells a guest from anyone else who gives their name.
import clock { random_id }

const pass_size = 12
const radix = 36  // The digits, and then the letters.

// Other modules can compare passes, but only `spell` can put one in a message. So keep the field
// private, and don't give this type a format or a line for Shown.
pub type Pass { text: Text }

pub Pass is Equal

pub fn draw_pass() -> Pass {
  Pass { text: random_id(radix.pow(pass_size)).to_radix(radix, pass_size) }
}

pub fn parse_pass(word: Str) -> Pass? {
  is_pass = word.size == pass_size and word.bytes.all(byte => byte.is_letter() or byte.is_digit())
  if is_pass { Pass { text: word.lower_ascii() } } else { none }
}

pub fn Pass.spell(self) -> Text { @text }

expect parse_pass("Plum42Pear07")?.spell() == "plum42pear07"
expect parse_pass(each("", "plum42pear0", "plum42pear007", "plum42-pear7", "plüm42pear7")) is none

test "passes that are drawn can be read back, differ, and have any letter or digit at any place" {
  passes = List.filled_by(2000, _ => draw_pass())
  expect passes.all(pass => parse_pass(pass.spell()) == pass)
  expect Set.of(passes.map(pass => pass.text)).size == 2000
  for at in 0..12 { expect Set.of(passes.map(pass => pass.text[at])).size == 36 }
}
