fn read(across: Str, along: Str) -> Spot { TypedPlace { across, along }.spot() }

test "every tenth on the pitch reads back as it's shown, and the next one out is refused" {
  for x in 0..=440 {
    spot = Spot { x, y: x % 301 }
    expect TypedPlace.of(spot).spot() == spot
  }

  expect read(each("-0.1", "44.1"), "5") fails Misfit.too_wide
  expect read("5", each("-0.1", "30.1")) fails Misfit.too_long
}

test "a number that's beyond the pitch gets its size, whatever else is wrong" {
  expect read(each("45.25", "44.01", "−3", "99999999999999999999"), "x") fails Misfit.too_wide
  expect read("", "31") fails Misfit.too_long
}

test "anything else that isn't meters to a tenth is never rounded or guessed at" {
  typed = each("30.25", "0.01", "", " ", "x", "5 m", "1 2", "1,000", "2,55", "nan", "1.2.3")
  expect read(typed, "5") fails Misfit.not_tenths
  expect read("5", typed.replace("30", "3")) fails Misfit.not_tenths
}

test "a place is taken just when both numbers fit, and neither depends on the other" {
  (across, fits_across) =
    each(("44", true), ("30,5", true), ("44.1", false), ("2.55", false), ("", false))
  (along, fits_along) =
    each(("30", true), ("0", true), ("30,5", false), ("-1", false), ("x", false))
  place = TypedPlace { across, along }
  expect place.fits_across() == fits_across and place.fits_along() == fits_along
  if fits_across and fits_along {
    expect place.spot() succeeds
  } else {
    expect place.spot() fails _
  }
}

expect read(" 2.50 ", ".5") == Spot { x: 25, y: 5 }
expect read("2,5", "7.") == Spot { x: 25, y: 70 }
