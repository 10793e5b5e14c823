"""Data that earlier releases wrote, for the scripts that start today's on it.

Each such script has a folder of the same name. That has one or more copies of the data, and in
facts.json, what only the run that wrote them knew, such as keys. `SCRIPT --write PROGRAM...` writes
the folder with builds of those releases. Delete its old copies, and then run that in an empty
folder, with PORT and URL set.
"""
import contextlib
import json
import os
import pathlib
import shutil
import sys

FOLDER = pathlib.Path(sys.argv[0]).resolve().with_suffix("")


def use_program(program):
    os.environ["PROGRAM"] = program


def save(copy="data"):
    # state.room is only disk space that the store keeps in reserve.
    shutil.copytree("data", FOLDER / copy, ignore=shutil.ignore_patterns("state.room"))


@contextlib.contextmanager
def restored(copy="data"):
    """Puts a saved copy where the service will open it, until the block ends."""
    shutil.copytree(FOLDER / copy, "data")
    yield
    shutil.rmtree("data")


def main(write, check):
    """`write` takes the programs and returns the facts, and `check` takes the facts."""
    facts = FOLDER / "facts.json"
    if sys.argv[1:2] == ["--write"]:
        facts.write_text(json.dumps(write(*sys.argv[2:]), indent=2) + "\n")
    else:
        check(json.loads(facts.read_text()))
