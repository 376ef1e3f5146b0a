import time

test "times are written in hours, minutes and seconds" {
  expect [0s, 250ms, 90s, 1h, 25h + 1s].map(time_text) == ["0s", "0.25s", "1m30s", "1h", "25h1s"]
}

test "a printed time can be given as a limit" (micros: u32, minutes: u16) {
  length = 1us * Int(micros) + 1m * Int(minutes)
  expect time.parse_duration(time_text(length)) == length
}
