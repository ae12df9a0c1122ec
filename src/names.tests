test "each control or format character is found, wherever it is" {
  var tried = 0
  for category in ["Cc", "Cf"] {
    for range in (try unicode.category_ranges(category)).chunks(2) {
      for code in range[0]..=range[1] {
        char = try Char.of(u32(code))
        expect not ["{char}", "{char}E7", "É{char}7", "E7{char}"].any(text => hides_nothing(text))
        tried += 1
      }
    }
  }

  // Unicode has 65 control characters and 170 format characters.
  expect tried == 235
}

test "no other character is taken for one" {
  set_time_limit(120s)
  var hidden = 0
  for code in 0..=0x10_ffff {
    if Char.of(u32(code)) is some(char) and not hides_nothing("{char}") { hidden += 1 }
  }

  expect hidden == 235
}
