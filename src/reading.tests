test "an exact half goes away from zero, by its digits" {
  (written, expected) = each(
    ("0.30000000000000004", "0.3"),
    ("1.0005", "1.001"),
    ("-1.0005", "-1.001"),
    ("1.00049999999999999999999", "1"),
    ("9.9995", "10"),
    ("-0.0004", "0"),
    ("5e-4", "1e-3"),
    ("9e-5", "0"),
    ("0.0000000000000000000000012345e+24", "1.235"),
    ("5e-324", "0"),
    ("1E-99999999999999999999999", "0"),
  )

  expect rounded(written) == expected
}

type Exponent = Int where -25 <= it <= 10

test "rounding never lengthens a number" (digits: Int, places: decimal.Places, exponent: Exponent) {
  plain = decimal.text(digits, places)
  written = each(plain, "{plain}e{exponent}")
  if rounded(written) is some(number) { expect number.size <= written.size }
}

test "a setting's name isn't rounded" {
  (field, name) = (each("setting", `s\u0065tting`), each("0.12345", `a " 0.12345 \`))
  source = `{"cut": [{"`
    + field
    + `": `
    + json.quote(name)
    + `, "lines": [`
    + `{"from": [0.12345, 0], "to": [1, 1]}]}]}`
  layer = drawing(source).cut[0]
  expect layer.setting == name and layer.lines[0].from.x == 0.123
}

fn error_in(first: Str, second: Str) -> Text? {
  source = `{"cut": [{"setting": "a", "arcs": [{"radius": 1, "center": [X, Y]}]}]}`
  _ = drawing(source.replace("X", first).replace("Y", second)) catch e { return "{e}" }
  none
}

test "a mistake is reported in the same words and place after a number that's rounded" {
  mistake = each("01.00001", "+1.00001", ".00001", "1.00001e", "1.00001.2", `"1.00001`, "1e400")
  expect error_in("1.00001", mistake) is not none
  expect error_in("1.00001", mistake) == error_in("123.456", mistake)
}

test "a number is only out of range once it's rounded" {
  expect error_in("0", "1000000.0004") is none
  expect error_in("0", "1000000.0005") == error_in("0", "1000000.001")
  expect error_in("0", "123456789012345678901.00001") == error_in("0", "1e400")
}
