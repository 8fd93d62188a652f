#!/usr/bin/env python3
# Gives the built program, $PROGRAM, files that are no supported picture and too large for memory.
# They're sparse, so they take no room on the disk.
import os
import subprocess

COMMANDS = [
    "embed in out --note x",
    "embed in out --note x --replace",
    "extract in --restore out",
]


def refusal(command):
    done = subprocess.run([os.environ["PROGRAM"], *command.split()], capture_output=True, timeout=5)
    assert done.returncode == 2 and not done.stdout, (command, done.returncode, done.stderr[:99])
    assert not os.path.exists("out")
    return done.stderr.decode()


def refusals_of_file(start, size):
    with open("in", "wb") as file:
        file.write(start)
        file.truncate(size)
    try:
        return [refusal(command) for command in COMMANDS]
    finally:
        os.remove("in")


for start, reason in [
    (b"II+\0\x08\0\0\0\x10\0\0\0\0\0\0\0", "this TIFF isn't supported: it's a BigTIFF"),
    (b"", "it isn't a binary PGM picture (P5) or a TIFF"),
]:
    for size in [16, 40 << 30, 5 << 30]:
        assert set(refusals_of_file(start, size)) == {f"picture-notes: in: {reason}\n"}
