import time
import ./samples { episode, recipe, record_of }

test "times are written in hours, minutes and seconds" {
  expect [0s, 250ms, 90s, 1h, 25h + 1s].map(time_text) == ["0s", "0.25s", "1m30s", "1h", "25h1s"]
}

test "a printed time can be given as a limit" (micros: u32, minutes: u16) {
  length = 1us * Int(micros) + 1m * Int(minutes)
  expect time.parse_duration(time_text(length)) == length
}

test "a name can't send control codes to the terminal, or pass for another step" {
  name = "a\u{1b}[2J\n  2. rm"
  text = steps(name, Rebuild { sources: ["b"], steps: [recipe(name, ["b"], 1s)] })
  expect text.lines().size == 2 and not text.has(0x1b)
}

test "nor can it in a list of work, or pass for another file that can't come back" {
  name = "a\u{1b}[2J\n  2. rm"
  record = record_of([(name, 1), ("c", 1)], [recipe(name, ["b"], 1s), recipe("c", [name], 1s)])
  text = work_list(record, WorkList.new(record, ["c"], record.recipes))
  expect text.lines().size == 4 and not text.has(0x1b)

  line = loss(name, Fault { path: name, cause: :no_tool(name) })
  expect line.lines().size == 1 and not line.has(0x1b)
}

test "a rename has a line straight before its step, and comes last in that step's JSON" {
  list = WorkList.new(episode(), ["listen"], episode().recipes, Set.of<Text>(["listen"]))
  expect work_list(episode(), list) == """
    To remake 1 file (5 B) in 1m40s, with 70 B free:
      1. sox: upload -> clean (1m)
      2. sox: clean -> mix (30s)
      3. delete clean
      4. rename listen -> listen.old
      5. sox: mix -> listen (10s)
      6. delete mix

    """

  text = work_list_json(list)
  expect text.count("rename_to") == 1
  expect text.ends_with("      ],\n      \"rename_to\": \"listen.old\"\n    }\n  ]\n}\n")
}
