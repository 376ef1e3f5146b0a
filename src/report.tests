import time
import ./samples { recipe }

test "times are written in hours, minutes and seconds" {
  expect [0s, 250ms, 90s, 1h, 25h + 1s].map(time_text) == ["0s", "0.25s", "1m30s", "1h", "25h1s"]
}

test "a printed time can be given as a limit" (micros: u32, minutes: u16) {
  length = 1us * Int(micros) + 1m * Int(minutes)
  expect time.parse_duration(time_text(length)) == length
}

test "a name can't send control codes to the terminal, or pass for another step" {
  name = "a\u{1b}[2J\n  2. rm"
  text = steps(name, Rebuild { sources: ["b"], steps: [recipe(name, ["b"], 1s)] })
  expect text.lines().size == 2 and not text.has(0x1b)
}
