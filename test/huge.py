#!/usr/bin/env python3
# Gives the built program, $PROGRAM, files that are no supported picture and too large for memory.
# They're sparse, so they take no room on the disk.
import os
import random
import struct
import subprocess

COMMANDS = [
    "embed in out --note x",
    "embed in out --note x --replace",
    "extract in --restore out",
]


def refusal(command):
    done = subprocess.run([os.environ["PROGRAM"], *command.split()], capture_output=True, timeout=5)
    assert done.returncode == 2 and not done.stdout, (command, done.returncode, done.stderr[:99])
    assert not os.path.exists("out")
    return done.stderr.decode()


def refusals_of_file(start, size):
    with open("in", "wb") as file:
        file.write(start)
        file.truncate(size)
    try:
        return [refusal(command) for command in COMMANDS]
    finally:
        os.remove("in")


for start, reason in [
    (b"II+\0\x08\0\0\0\x10\0\0\0\0\0\0\0", "this TIFF isn't supported: it's a BigTIFF"),
    (b"", "it isn't a binary PGM picture (P5) or a TIFF"),
]:
    for size in [16, 40 << 30, 5 << 30]:
        assert set(refusals_of_file(start, size)) == {f"picture-notes: in: {reason}\n"}


def refusals_of_pipe(start):
    """The pipe is never closed, so a program that waits for its end times out."""
    refusals = []
    for command in COMMANDS:
        os.mkfifo("in")
        with open("in", "r+b", buffering=0) as pipe:
            pipe.write(start)
            refusals.append(refusal(command))
        os.remove("in")
    return refusals


def tiff_start(changes):
    """The header and the directory of a picture that's supported, but for these changes."""
    tags = {256: 40_000, 257: 40_000, 258: 8, 262: 1, 273: 999, 279: 40_000**2, **changes}
    order, signature = rng.choice([("<", b"II*\0"), (">", b"MM\0*")])
    entries = [struct.pack(f"{order}HHII", tag, 4, 1, value) for tag, value in tags.items()]
    return signature + struct.pack(f"{order}IH", 8, len(entries)) + b"".join(entries) + bytes(4)


def unsupported_starts():
    yield from [b"MM\0+", b"II*\1", b"MM*\0", b"P6 1", b"\x89PNG", b"II*\0\0\0\0\0"]
    yield rng.randbytes(rng.randrange(4, 99))
    yield rng.choice([b"P5", b"P5 9", b"P5 9 9\n"]) + rng.choice([b"\0\0", b"-1", b"xy"])
    comment = b"#" * rng.randrange(1, 9000)
    yield b"P5 200000 %s\n100000 %d\n" % (comment, rng.choice([1, 254, 4095, 65_535]))
    yield b"P5 0 100000 255\n" + bytes(128)
    for tag, value in [(256, 0), (258, 32), (259, 5), (262, 2), (266, 2), (322, 16), (339, 3)]:
        yield tiff_start({254: rng.randrange(2), tag: value})


# However a file's start shows that it's unsupported, what follows makes no difference.
rng = random.Random(1)
for _ in range(5):
    for start in unsupported_starts():
        expected = refusals_of_file(start, len(start))
        assert refusals_of_file(start, 40 << 30) == expected, start
        assert refusals_of_pipe(start) == expected, start
