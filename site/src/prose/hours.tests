test "you leave early at 8:00, just in time up to 8:05, and late after that" {
  (time, words) = each(
    (0, "8:00, early."),
    (1, "8:01, just in time."),
    (5, "8:05, just in time."),
    (6, "8:06, 1 minute late."),
    (60, "9:00, 55 minutes late."),
    (239, "11:59, 234 minutes late."),
    (240, "12:00 noon, 235 minutes late."),
  )

  expect setting_off(time).starts_with("You leave at {words}")
}
