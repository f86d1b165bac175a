"""Runs the built program, and reads back what it made."""
import os
import subprocess
from pathlib import Path
from typing import NamedTuple
from xml.etree.ElementTree import Element

from picture import read_picture


class Made(NamedTuple):
    printed: list
    sky: Element
    key: Element


class Refused(Exception):
    """Its arguments are the program's exit code and its message."""


def run(arguments, drawings=None):
    """`drawings` is the text of a file of patterns, if the order has one."""
    print("running", arguments, flush=True)
    command = [os.environ["PROGRAM"], "-o", "out", *arguments.split()]
    if drawings is not None:
        print(*(row for row in drawings.splitlines() if not row.startswith("#")), sep="\n", flush=True)
        Path("p.txt").write_bytes(drawings.encode())
        command.append("p.txt")

    done = subprocess.run(command, capture_output=True, text=True)
    if done.returncode != 0:
        raise Refused(done.returncode, done.stderr)
    return Made(done.stdout.splitlines(), read_picture("out/sky.svg"), read_picture("out/key.svg"))


def shipped_file(name):
    """Returns the text of a file of patterns that comes with the program."""
    return (Path(__file__).parent.parent / "patterns" / name).read_text(encoding="utf-8")
