test "a time is exactly HH:MM:SS, within one day" {
  expect ["00:00:00", "07:01:02", "23:59:59"].map(parse_clock) == [0, 25_262, 86_399]
  for text in [
    "24:00:00", "23:60:00", "23:59:60", "7:00:00", "07:00", "07:00:00.0", "07:00:00Z", " 07:00:00",
    "+7:00:00", "",
  ] {
    expect parse_clock(text) is none
  }
}
