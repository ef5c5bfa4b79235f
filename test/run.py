#!/usr/bin/env python3
# Runs the built program, $PROGRAM, against the demo's servers over real sockets.
import os
import pathlib
import sys

demo = pathlib.Path(__file__).resolve().parent.parent / "demo"
sys.dont_write_bytecode = True
sys.path.insert(0, str(demo))
import servers


def check(*arguments, **options):
    command = [os.environ["PROGRAM"], *arguments]
    return servers.run(command, capture_output=True, encoding="utf-8", timeout=120, **options)


result = check(demo / "references.txt")
assert (result.returncode, result.stderr) == (1, ""), result
assert result.stdout == (demo / "report.txt").read_text("utf-8"), result.stdout

# A list as long as a book's keeps every number and every typed line, in order.
bodies = ["Cole A.  Coffee cures colds. 2011 ", "Bell B.\tAnnual tea survey", "Unheard of"]
numbers = range(1, 3001)
typed = [f"{number}. {bodies[number % 3]}" for number in numbers]
lines = check(input="\n".join(typed)).stdout.splitlines()
assert [line.split()[0] for line in lines if line.startswith("[")] == [f"[{number}]" for number in numbers]
assert [line for line in lines if line.startswith("    typed: ")] == [f"    typed: {line}" for line in typed]
assert lines.count("    ** WITHDRAWN, DUPLICATE **") == 1000

assert check("missing").returncode == 2
assert "usage" in check("--help").stdout
