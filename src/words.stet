// The kinds of text that a user types into a drawing.
import unicode

// Free text on one line, such as a part's value.
pub type Line = Text where is_one_line(it), "can't have control characters"

// What a part's name begins with. It has no digits, or R1 number 1 would read as R number 11.
pub type Prefix = Text where is_capitals(it), "has to be letters from A to Z"

// The name of a label or a pin. It's in capitals, so that gnd and GND can't be two nets.
pub type Word = Text where is_word(it), "has to be one word, in capitals"

// Pasted text can have characters that don't show, and an accented letter can be one character or
// two. Neither may keep two labels apart.
pub fn word_from(typed: Str) -> Word? {
  visible = unicode.split_where(typed, char => unicode.is_default_ignorable(char)).join("")
  Word.of(unicode.nfc(visible).upper_ascii())
}

// Whether a name is a voltage, such as +9V, 4.5V or 3V3.
pub fn is_voltage(name: Str) -> Bool {
  unsigned = name.strip_prefix("+") else name.strip_prefix("-") else name
  (number, some(after)) = unsigned.cut('V') else return false
  (whole, fraction) = number.cut('.')
  is_digits(whole) and is_digits(fraction else "0") and (after.is_empty() or is_digits(after))
}

fn is_digits(text: Str) -> Bool {
  not text.is_empty() and text.bytes.all(byte => byte.is_digit())
}

fn is_word(text: Str) -> Bool {
  not text.is_empty()
    and is_one_line(text)
    and not text.chars.any(char => char.is_space() or char is 'a'..='z')
}

fn is_one_line(text: Str) -> Bool { not text.chars.any(char => char.is_unsafe_to_print()) }

fn is_capitals(text: Str) -> Bool {
  not text.is_empty() and text.bytes.all(byte => byte is 'A'..='Z')
}
