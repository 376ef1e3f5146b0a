import time
import ./samples { recipe, record_of }

test "times are written in hours, minutes and seconds" {
  expect [0s, 250ms, 90s, 1h, 25h + 1s].map(time_text) == ["0s", "0.25s", "1m30s", "1h", "25h1s"]
}

test "a printed time can be given as a limit" (micros: u32, minutes: u16) {
  length = 1us * Int(micros) + 1m * Int(minutes)
  expect time.parse_duration(time_text(length)) == length
}

test "a name can't send control codes to the terminal, or pass for another step" {
  name = "a\u{1b}[2J\n  2. rm"
  text = steps(name, Rebuild { sources: ["b"], steps: [recipe(name, ["b"], 1s)] })
  expect text.lines().size == 2 and not text.has(0x1b)
}

test "nor can it in a list of work, or pass for another file that can't come back" {
  name = "a\u{1b}[2J\n  2. rm"
  record = record_of([(name, 1), ("c", 1)], [recipe(name, ["b"], 1s), recipe("c", [name], 1s)])
  text = work_list(record, WorkList.new(record, ["c"], record.recipes))
  expect text.lines().size == 4 and not text.has(0x1b)

  line = loss(name, Fault { path: name, cause: :no_tool(name) })
  expect line.lines().size == 1 and not line.has(0x1b)
}
