#!/usr/bin/env python3
"""Plants each mistake in mistakes.txt in a copy of the project, and fails if one isn't caught.

It takes about ten minutes. With arguments, it plants just those whose titles contain one of them.
"""
import shutil
import subprocess
import sys
import tempfile
from concurrent.futures import ThreadPoolExecutor
from pathlib import Path
from typing import NamedTuple

ROOT = Path(__file__).resolve().parent.parent
AT_ONCE = 4


class Mistake(NamedTuple):
    title: str
    file: str
    right: str
    wrong: str
    catcher: str


def read_mistakes():
    for block in (ROOT / "slow/mistakes.txt").read_text().split("\n\n"):
        if not block.startswith("#"):
            title, *rest = block.splitlines()
            yield Mistake(title, *(line.strip().partition(" ")[2] for line in rest))


def stet(folder, arguments):
    return subprocess.run(["stet", *arguments.split()], cwd=folder, capture_output=True, text=True)


def plant(mistake):
    with tempfile.TemporaryDirectory() as temporary:
        folder = Path(temporary, "project")
        shutil.copytree(ROOT, folder, ignore=shutil.ignore_patterns(".git", "tmp", "out", "data"))
        source = (folder / mistake.file).read_text()
        if source.count(mistake.right) != 1:
            return "NOT PLANTED, since its text isn't there just once"
        (folder / mistake.file).write_text(source.replace(mistake.right, mistake.wrong))
        if stet(folder, "check").returncode != 0:
            return "NOT PLANTED, since it doesn't compile"
        return "MISSED" if stet(folder, mistake.catcher).returncode == 0 else "caught"


def main():
    words = sys.argv[1:] or [""]
    mistakes = [it for it in read_mistakes() if any(word in it.title for word in words)]

    # Any failure counts as a catch, so each command has to pass without its mistake.
    for catcher in sorted({it.catcher for it in mistakes}):
        if stet(ROOT, catcher).returncode != 0:
            return f"`stet {catcher}` fails with no mistake planted."

    caught = 0
    with ThreadPoolExecutor(AT_ONCE) as pool:
        for mistake, outcome in zip(mistakes, pool.map(plant, mistakes)):
            print(f"{outcome}: {mistake.title}", flush=True)
            caught += outcome == "caught"
    print(f"{caught} of {len(mistakes)} were caught.")
    return 0 if caught == len(mistakes) else 1


if __name__ == "__main__":
    sys.exit(main())
