fn number(text: Str) -> Number { Number.parse(text) else panic("not a number: {text}") }

fn thousandths(count: Int) -> Number { number("{count}e-3") }

test "a number prints in its shortest plain form" {
  expect number("19.90").text() == "19.9"
  expect number("-0.050").text() == "-0.05"
  expect number("-0.0").text() == "0"
  expect number("1.2e3").text() == "1200"
  expect number("007").text() == "7"
  expect number("123456789012345678901234567890.01").text() == "123456789012345678901234567890.01"
}

test "what isn't a number, or is absurdly long, is refused" {
  expect Number.parse(each("", "-", ".", "1,5", "1 ", "NaN", "1e99999999", "1e-99999999")) is none
  expect Number.parse(each("1e5000", "1e-5001")) is none
  expect Number.parse(each("1e4999", "1e-5000", "0e99999999")) is not none
}

test "a Brazilian number has a comma, and dots only between thousands" {
  expect Number.parse_with_comma("1.234.567,50") == number("1234567.5")
  expect Number.parse_with_comma("-0,99") == number("-0.99")
  expect Number.parse_with_comma("1234") == number("1234")
  expect Number.parse_with_comma(
    each("19.90", "0.500", "1234.567", "1,234.56", ",5", "5,", "1e3", "1,5e3", "--1", "")
  ) is none
}

test "arithmetic agrees with whole numbers of thousandths" (left: i32, right: i32) {
  (a, b) = (Int(left), Int(right))
  expect thousandths(a).plus(thousandths(b)) == thousandths(a + b)
  expect thousandths(a).negated() == thousandths(-a)
  expect thousandths(a).times(thousandths(b)) == number("{a * b}e-6")
  expect thousandths(a).compare(thousandths(b)).sign() == (a - b).sign()
  expect thousandths(a).rounded(2) == thousandths(a.sign() * ((a.abs() + 5) / 10 * 10))
  expect number(thousandths(a).text()) == thousandths(a)
  if b != 0 {
    expect thousandths(a * b).divided_by(thousandths(b)) == Number.from_int(a)
  }
}

test "cents add up exactly, and a quotient has twelve places" {
  expect number("0.1").plus(number("0.2")).text() == "0.3"
  expect number("-2").divided_by(number("3")) == number("-0.666666666667")
  expect number("1").divided_by(number("0")) is none
}
