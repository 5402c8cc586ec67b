// A place as someone types it, in meters.
import unicode
import ./pitch
import ./plan { Spot }

type Meters = Decimal(1)

pub data TypedPlace { across: Text, along: Text }

pub table Misfit | reason: Str {
  too_wide       | "The pitch is 0 to 44 m across."
  too_long       | "The pitch is 0 to 30 m long."
  not_tenths     | "Type a place in meters to a tenth, such as 22.5."
}

pub fn TypedPlace.of(spot: Spot) -> TypedPlace {
  TypedPlace { across: Meters.units(spot.x).text(), along: Meters.units(spot.y).text() }
}

pub fn TypedPlace.spot(self) -> Spot fails Misfit {
  (across, along) = (respelled(@across), respelled(@along))
  if is_beyond(across, pitch.width) { fail Misfit.too_wide }
  if is_beyond(along, pitch.depth) { fail Misfit.too_long }

  (some(x), some(y)) = (Meters.read(across), Meters.read(along)) else fail Misfit.not_tenths
  Spot { x: x.units, y: y.units }
}

// Whether each number will do, whatever the other is.
pub fn TypedPlace.fits_across(self) -> Bool { fits(@across, pitch.width) }
pub fn TypedPlace.fits_along(self) -> Bool { fits(@along, pitch.depth) }

fn fits(typed: Str, most: F64) -> Bool {
  number = respelled(typed)
  not is_beyond(number, most) and Meters.read(number) is not none
}

fn is_beyond(number: Str, most: F64) -> Bool {
  number.to_float() is some(meters) and not (0.0 <= meters <= most)
}

// A keyboard may have its own digits, point and minus. The comma in 1,000 may not be a point.
fn respelled(typed: Str) -> Text {
  number = unicode.trim(typed)
  is_comma_a_point = number.cut(',').1?.char_count() != 3
  var plain = ""
  for c in number.chars {
    match c {
      ',' if is_comma_a_point => plain.add(".")
      '٫' | '．' => plain.add(".")
      '−' => plain.add("-")
      else => if unicode.digit_value(c) is some(digit) {
        plain.add("{digit}")
      } else {
        plain.push_char(c)
      }
    }
  }

  plain
}
