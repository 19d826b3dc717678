"""What the Python scripts share. They work in the same Go module as those that use helpers.sh."""
import json
import os
import random
import shutil
import subprocess
import sys
from pathlib import Path

TESTS = Path(__file__).resolve().parent


def seeded_rng():
    """A number on the command line is the seed."""
    return random.Random(int(sys.argv[1]) if len(sys.argv) > 1 else 1)


def enter_module():
    """Makes the module notas, with the families v3 and v4, what they share in comum, and the output in conv."""
    os.mkdir("work")  # Go ignores a go.mod at the top of the temporary folder.
    os.chdir("work")
    Path("go.mod").write_text("module notas\ngo 1.21\n")
    write_package("conv", "")


def write_package(folder, code, name=None):
    os.makedirs(folder, exist_ok=True)
    Path(f"{folder}/{folder}.go").write_text(f"package {name or folder}\n{code}")


def generate(roots, hints, exit_codes=(0,), seconds=None):
    """Runs the program with a list of hints, and returns the finished process."""
    Path("hints.txt").write_bytes("".join(f"{hint}\n" for hint in hints).encode())
    options = "--from ./v3 --to ./v4 --hints hints.txt --out conv/gen.go".split()
    run = subprocess.run([os.environ["PROGRAM"], *options, *roots], capture_output=True, timeout=seconds)

    # Text mode would take a carriage return in a hint's value for the end of a line.
    run.stdout, run.stderr = run.stdout.decode(), run.stderr.decode()
    assert run.returncode in exit_codes, (run.returncode, run.stderr, run.stdout[-200:])
    return run


def go(*arguments):
    subprocess.run(["go", *arguments], check=True)


def build_driver(roots, inspector=""):
    """`inspector` is Go code whose init function sets the `inspect` of driver.go."""
    converters = ", ".join(f'"{root}": conv.Convert{root}' for root in roots)
    os.makedirs("driver", exist_ok=True)
    shutil.copy(TESTS / "driver.go", "driver")
    setup = f'import "notas/conv"\nfunc init() {{ converters = map[string]any{{{converters}}} }}\n'
    Path("driver/setup.go").write_text(f"package main\n{setup}")
    Path("driver/inspector.go").write_text(f"package main\n{inspector}")
    go("build", "-o", "driver/run", "./driver")


def convert(cases):
    """Takes pairs of a root and a value, and returns for each the new value or the error's text."""
    given = "".join(f"{json.dumps(root)} {json.dumps(value)}\n" for root, value in cases)
    lines = subprocess.check_output(["driver/run"], input=given.encode()).splitlines()
    assert len(lines) == len(cases)
    return [json.loads(line) if line.startswith(b"{") else line.decode() for line in lines]
