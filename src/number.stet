// Exact decimal numbers. They can't overflow, so working out a value never fails. The compiler
// relies on that when it computes something early, for output that may turn out not to be wanted.
import big { Integer }
import decimal

// Without a limit, the ten bytes "1e99999999" would take minutes to read.
pub const max_digits = 5_000

pub const quotient_places = 12

// The number `units / 10^places`. It has no spare zero after the point, so equal numbers are `==`.
pub type Number { units: Integer, places: Size }

fn power_of_ten(exponent: Size) -> Integer { Integer.from_int(10).pow(exponent) }

fn normalized(take units: Integer, places: Size) -> Number {
  claim result.is_exactly(units.value(), places)

  var number = Number { units, places }
  while number.places > 0 and not number.units.magnitude.is_odd() {
    tenth = number.units.div_rem_truncated(Integer.from_int(10)) else panic("ten isn't zero")
    if not tenth.remainder.is_zero() { break }
    number = Number { units: tenth.quotient, places: number.places - 1 }
  }

  number
}

// The number times 10^places.
pub spec fn Number.scaled(self, places: Int) -> Int {
  require places >= @places

  @units.value() * big.power(10, places - @places)
}

// Whether the number is `units / 10^places`.
pub spec fn Number.is_exactly(self, units: Int, places: Int) -> Bool {
  @places <= places and @scaled(places) == units
}

pub spec fn Number.is_whole(self, n: Int) -> Bool { @places == 0 and @units.value() == n }

pub proof fn Number.whole_is_unique(self, other: Number, n: Int) {
  require @is_whole(n), other.is_whole(n)
  claim self == other

  @units.equals_by_value(other.units)
}

pub fn Number.from_int(n: Int) -> Number {
  claim result.is_whole(n)

  Number { units: Integer.from_int(n), places: 0 }
}

// Reads text such as "-19.90" or "1e3". Returns none for anything else, or if it has more than
// `max_digits` digits on one side of the point.
pub fn Number.parse(text: Str) -> Number? {
  written = try decimal.split(text)
  (digits, exponent) = written.significant()
  if digits.is_empty() { return Number.from_int(0) }
  if not -max_digits <= exponent <= max_digits - digits.size { return none }

  magnitude = try Integer.parse_decimal(digits, 2 * max_digits)
  units = if written.is_negative { magnitude.neg() } else { magnitude }
  if exponent <= 0 { return Number { units, places: -exponent } }
  Number { units: units.mul(power_of_ten(exponent)), places: 0 }
}

// Reads a number as it's written in Brazil, such as "1.234,56". A dot has to separate thousands, so
// "19.90" is refused and not read as 1990.
pub fn Number.parse_with_comma(text: Str) -> Number? {
  (whole, fraction) = text.cut(',')
  unsigned = whole.trim_prefix("-")
  groups = unsigned.split('.').list()
  if not groups.all(is_digits) { return none }
  if groups.size > 1 {
    if groups[0].size > 3 or unsigned.starts_with("0") { return none }
    if groups[1..].any(group => group.size != 3) { return none }
  }

  if fraction is some(digits) and not is_digits(digits) { return none }
  Number.parse("{whole.replace(".", "")}.{fraction else ""}")
}

fn is_digits(text: Str) -> Bool { not text.is_empty() and text.bytes.all(b => b.is_digit()) }

pub fn Number.text(self) -> Text {
  sign = if @units.negative { "-" } else { "" }
  digits = @units.magnitude.decimal().pad_start(@places + 1, '0')
  if @places == 0 { return "{sign}{digits}" }
  point = digits.size - @places
  "{sign}{digits[..point]}.{digits[point..]}"
}

// Returns none unless the number is whole, isn't negative and fits.
pub fn Number.to_size(self) -> Size? {
  if @places > 0 { none } else { Size.of(try @units.to_int()) }
}

fn Number.units_at(self, places: Size) -> Integer {
  require places >= @places
  claim result.value() == @scaled(places)

  if places == @places { @units } else { @units.mul(power_of_ten(places - @places)) }
}

pub fn Number.plus(self, other: Number) -> Number {
  spec common = max(@places, other.places)
  claim result.is_exactly(@scaled(common) + other.scaled(common), common)
  claim if @is_whole(0) { result == other }
  claim every n: Int {
    if @is_whole(n) and other.is_whole(1) { result.is_whole(n + 1) }
  }

  if @units.is_zero() { return other }
  places = max(@places, other.places)
  normalized(@units_at(places).add(other.units_at(places)), places)
}

pub fn Number.negated(self) -> Number {
  claim result.is_exactly(-@units.value(), @places)

  Number { units: @units.neg(), places: @places }
}

pub fn Number.times(self, other: Number) -> Number {
  claim result.is_exactly(@units.value() * other.units.value(), @places + other.places)

  normalized(@units.mul(other.units), @places + other.places)
}

// Rounds to `quotient_places`, with halves going away from zero. Returns none if `other` is zero.
pub fn Number.divided_by(self, other: Number) -> Number? {
  places = max(@places, other.places)
  dividend = @units_at(places + quotient_places)
  normalized(try dividend.div_rounded(other.units_at(places), :half_up), quotient_places)
}

// Halves go away from zero.
pub fn Number.rounded(self, places: Size) -> Number {
  if places >= @places { return self }
  divisor = power_of_ten(@places - places)
  units = @units.div_rounded(divisor, :half_up) else panic("a power of ten isn't zero")
  normalized(units, places)
}

// Returns a number that's below, at or above zero, as this one is below, at or above `other`.
pub fn Number.compare(self, other: Number) -> Int {
  spec common = max(@places, other.places)
  claim result.sign() == (@scaled(common) - other.scaled(common)).sign()

  places = max(@places, other.places)
  @units_at(places).compare(other.units_at(places))
}

// Whether the number is at least `numerator / denominator`, with nothing rounded.
pub spec fn Number.reaches(self, numerator: Int, denominator: Int) -> Bool {
  @units.value() * denominator >= numerator * big.power(10, @places)
}

pub fn Number.is_at_least(self, numerator: Int, denominator: Size) -> Bool {
  claim result == @reaches(numerator, denominator)

  @units.mul(Integer.from_int(denominator)).compare(Number.from_int(numerator).units_at(@places))
    >= 0
}
