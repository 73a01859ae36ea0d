// Makes text from outside safe to log, when it may be a card number in the wrong place.
import unicode

// Every digit goes, since a number may be grouped in any way, or cut to its last few digits.
pub fn without_digits(text: Str) -> Text {
  claim every byte in result.bytes { byte is not '0'..='9' }

  var masked = ""
  for char in text.chars {
    if char.is_digit() or unicode.is_digit(char) {
      masked.push('#')
    } else {
      masked.push_char(char)
    }
  }

  masked
}
