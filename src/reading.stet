// Reads a drawing from JSON, and rounds its numbers to three decimal places. That's done to their
// digits, since a float can't tell an exact half from the numbers next to it.
import decimal
import json
import ./drawings { Drawing }
import ./geometry { Mm }

const number_bytes = ascii_set("0123456789+-.eE")

// It stands for a number that's too large to round, so that it's refused for its size.
const far_out_of_range = "1e99"

pub fn drawing(source: [u8]) -> Drawing fails json.Error {
  // Most drawings need no rounding, and are quicker to read without it.
  json.decode_strict<Drawing>(source) catch _ { json.decode_strict<Drawing>(with_rounding(source)) }
}

// Every number in a drawing is a coordinate, a radius or an angle. It may be in quotes, but a
// setting's name is no number. Nothing moves, so that an error still gives the right place.
fn with_rounding(source: [u8]) -> List<u8> {
  var output = List<u8>(), last_string = source[..0], at = 0
  while at < source.size {
    token = first_token(source[at..])
    at += token.size
    is_string = token[0] == '"'
    written = if is_string { token[1..].strip_suffix(`"`) else token } else { token }
    if rounded(written) is some(number) and not (is_string and is_setting(last_string)) {
      replacement = if is_string { json.quote(number) } else { number }
      output.extend(replacement.pad_end(token.size))
    } else {
      output.extend(token)
    }

    if is_string { last_string = token }
  }

  output
}

// Returns a string with its quotes, or what may be a number, or else one byte.
fn first_token(source: [u8]) -> [u8] {
  if source[0] != '"' { return source[..max(source.skip(0, number_bytes), 1)] }
  var at = 1
  while at < source.size {
    if source[at] == '"' { return source[..at + 1] }
    at += if source[at] == '\\' { 2 } else { 1 }
  }

  source
}

fn is_setting(name: [u8]) -> Bool { json.unquote(name.utf8_lossy()) == "setting" }

// Returns the nearest thousandth, with a half going away from zero, in no more bytes than it came
// in. It's none for anything that's not a number with too many places.
fn rounded(written: [u8]) -> Text? {
  text = try written.utf8()
  number = try decimal.split(text)
  if number.scale() >= -3 or json.Number.of(text) is none { return none }

  digits = number.digits()
  to_fourth_place = digits[..max(digits.size + number.scale() + 4, 0)]
  tenths = ("0" + to_fourth_place).to_int() else return far_out_of_range
  size = tenths / 10 + if tenths % 10 >= 5 { 1 } else { 0 }
  thousandths = if number.is_negative { -size } else { size }
  plain = Mm.units(thousandths).text().without_trailing_zeros()
  if plain.size <= text.size { plain } else { "{thousandths}e-3" }
}
