fn read(across: Str, along: Str) -> Spot { Entry { across, along }.spot() }

test "every tenth on the pitch reads back as it's shown, and the next one out is refused" {
  for x in 0..=440 {
    spot = Spot { x, y: x % 301 }
    expect Entry.of(spot).spot() == spot
  }

  expect read(each("-0.1", "44.1"), "5") fails Misfit.too_wide
  expect read("5", each("-0.1", "30.1")) fails Misfit.too_long
}

test "a number that's beyond the pitch gets its size, whatever else is wrong" {
  expect read(each("45.25", "44.01", "−3", "99999999999999999999"), "x") fails Misfit.too_wide
  expect read("", "31") fails Misfit.too_long
}

test "anything else that isn't meters to a tenth is never rounded or guessed at" {
  typed = each("30.25", "0.01", "", " ", "x", "5 m", "1 2", "1,000", "2,55", "nan", "1.2.3")
  expect read(typed, "5") fails Misfit.not_tenths
  expect read("5", typed.replace("30", "3")) fails Misfit.not_tenths
}

expect read(" 2.50 ", ".5") == Spot { x: 25, y: 5 }
expect read("2,5", "7.") == Spot { x: 25, y: 70 }
