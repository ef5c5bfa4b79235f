#!/usr/bin/env python3
# Runs the built program, $PROGRAM, against the demo's servers over real sockets.
import os
import pathlib
import sys

demo = pathlib.Path(__file__).resolve().parent.parent / "demo"
sys.dont_write_bytecode = True
sys.path.insert(0, str(demo))
import servers


def check(*arguments, **options):
    command = [os.environ["PROGRAM"], *arguments]
    return servers.run(command, capture_output=True, encoding="utf-8", timeout=120, **options)


result = check(demo / "references.txt")
assert result.stdout.startswith("[1] Ames JD, Müller F. Dietary salt and disturbed sleep"), result
assert check("missing").returncode == 2
assert "usage" in check("--help").stdout
