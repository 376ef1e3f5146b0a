#!/usr/bin/env python3
"""Prunes a large library with the built program, and then follows all of its instructions, and
one list that brings everything back. Then it cuts those files short, and has them redone.

Pass a number of episodes to try another size.
"""
import json
import os
import subprocess
import sys
import time

EPISODES = int(sys.argv[1]) if len(sys.argv) > 1 else 2000
CHAIN = 300
LIMIT = 600

files, recipes, live = {}, [], []


def add_file(path, size):
    files[path] = {"bytes": size}
    os.makedirs(os.path.dirname(f"audio/{path}"), exist_ok=True)
    with open(f"audio/{path}", "wb") as file:
        file.truncate(size)


def add_recipe(output, tool, inputs, seconds):
    recipes.append({"output": output, "tool": tool, "inputs": inputs, "seconds": seconds})


def derive(path, size, tool, inputs, seconds):
    add_file(path, size)
    add_recipe(path, tool, inputs, seconds)


def run(*arguments):
    start = time.monotonic()
    done = subprocess.run([os.environ["PROGRAM"], *arguments], check=True, stdout=subprocess.PIPE)
    print(f"{arguments[0]}: {time.monotonic() - start:.1f} s")
    return done.stdout


# Every mix uses the jingle, so removing it changes the steps of every episode.
add_file("show/theme.wav", 900)
derive("show/jingle.wav", 10, "sox", ["show/theme.wav"], 2)
for number in range(EPISODES):
    wav, flac, guest, clean, mix, mp3, opus = (
        f"ep{number}/{name}"
        for name in "host.wav host.flac guest.wav clean.wav mix.wav listen.mp3 listen.opus".split()
    )
    derive(wav, 800, "flac", [flac], 10)
    derive(flac, 400, "flac", [wav], 20)
    add_file(guest, 800)
    derive(clean, 700, "retired" if number % 7 == 0 else "sox", [wav], 100 + number % 500)
    derive(mix, 900, "sox", [clean, guest, "show/jingle.wav"], 60)
    derive(mp3, 90, "lame", [mix], 30)
    derive(opus, 50, "opusenc", [mix], 30)
    live.append(mp3)

# Each edit is made from the two before it, which makes long routes with shared steps.
add_file("edits/0.wav", 100)
for number in range(1, CHAIN):
    earlier = [f"edits/{before}.wav" for before in range(max(number - 2, 0), number)]
    derive(f"edits/{number}.wav", 100 + number, "sox", earlier, 1)

tools = ["flac", "sox", "lame", "opusenc"]
feeds = [{"name": "main", "live": True, "files": live}]
archive = [path for path in files if path.endswith(".opus")] + [f"edits/{CHAIN - 1}.wav"]
feeds.append({"name": "archive", "live": False, "files": archive})
with open("record.json", "w") as file:
    json.dump({"files": files, "recipes": recipes, "available_tools": tools, "feeds": feeds}, file)

for limit in [LIMIT // 5, LIMIT]:
    run("plan", "audio", "--record", "record.json", "--limit", f"{limit}s", "--out", "plan.json")
    run("apply", "audio", "--record", "record.json", "--plan", "plan.json")
run("steps", "audio")

kept = {path for path in files if os.path.exists(f"audio/{path}")}
with open("audio/rebuild-instructions.json") as file:
    instructions = json.load(file)["files"]

assert kept.issuperset(live)
assert set(instructions) == set(files) - kept
assert len(instructions) > 3 * EPISODES and "show/jingle.wav" in instructions

recorded = {json.dumps(recipe, sort_keys=True) for recipe in recipes}
for path, rebuild in instructions.items():
    made = set()
    for step in rebuild["steps"]:
        assert json.dumps(step, sort_keys=True) in recorded and step["tool"] in tools
        assert all(needed in kept or needed in made for needed in step["inputs"])
        made.add(step["output"])
    assert path in made and sum(step["seconds"] for step in rebuild["steps"]) <= LIMIT

remake = ["remake", "audio", "--record", "record.json", "--feed", "archive"]
work = json.loads(run(*remake, "--json"))
made, in_use, peak = set(), 0, 0
for step in work["steps"]:
    deleted, output = step.pop("delete"), step["output"]
    assert json.dumps(step, sort_keys=True) in recorded and step["tool"] in tools
    assert all(os.path.exists(f"audio/{needed}") for needed in step["inputs"])
    assert output not in kept and output not in made
    add_file(output, files[output]["bytes"])
    made.add(output)
    in_use += files[output]["bytes"]
    peak = max(peak, in_use)
    for path in deleted:
        assert path in made
        os.remove(f"audio/{path}")
        in_use -= files[path]["bytes"]

assert len(made) > 2 * EPISODES and peak == work["peak_bytes"]
assert {path for path in files if os.path.exists(f"audio/{path}")} == kept | set(archive)
assert run(*remake) == b"There are no steps to run.\n"

for path in archive:
    os.truncate(f"audio/{path}", 1)
steps = json.loads(run(*remake, "--redo", "--json"))["steps"]
renames = [(step["output"], step["rename_to"]) for step in steps if "rename_to" in step]
assert sorted(renames) == sorted((path, f"{path}.old") for path in archive)
for step in steps:
    output = step["output"]
    if "rename_to" in step:
        assert not os.path.exists(f"audio/{step['rename_to']}")
        os.rename(f"audio/{output}", f"audio/{step['rename_to']}")
    assert all(os.path.getsize(f"audio/{path}") == files[path]["bytes"] for path in step["inputs"])
    assert not os.path.exists(f"audio/{output}")
    add_file(output, files[output]["bytes"])
    for path in step["delete"]:
        os.remove(f"audio/{path}")

assert {path for path in files if os.path.exists(f"audio/{path}")} == kept | set(archive)
assert run(*remake, "--redo") == b"There are no steps to run.\n"
