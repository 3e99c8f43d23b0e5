test "a share is compared exactly" {
  for tenths in [0, 1, 125, 250, 333, 334, 999, 1000] {
    percent = Number.parse("{tenths / 10}.{tenths % 10}")
    for kept in 0..10 {
      for set_aside in 0..10 {
        expect Tally { kept, set_aside }.is_enough(percent)
          == (kept > 0 and 1000 * set_aside <= tenths * (kept + set_aside))
      }
    }
  }

  third = Tally { kept: 2, set_aside: 1 }
  expect not third.is_enough(Number.parse("33.{"3".repeat(40)}"))
  expect third.is_enough(Number.parse("33.{"3".repeat(40)}4"))
}
