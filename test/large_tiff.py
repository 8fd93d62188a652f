#!/usr/bin/env python3
# Runs 100-megapixel 16-bit TIFFs, with one row to a strip, through the built program, $PROGRAM, and
# prints the times.
import os
import random
import re
import struct
import subprocess
import time

rng = random.Random(1)


def rows(width, height, order):
    """Grainy soil, which runs from clipped black to clipped white, with specks of both."""

    def pixel(x):
        if rng.random() < 0.002:
            return rng.choice([0, 65_535])
        return min(max(round(x // 2 * 140_000 / width - 2000 + rng.gauss(0, 4)), 0), 65_535)

    kinds = [struct.pack(f"{order}{width}H", *map(pixel, range(width))) for _ in range(31)]
    return rng.choices(kinds, k=height)


def tiff(width, height, order, other_tags):
    """The strips are shuffled. Each of the other tags has all of StripByteCounts as its value."""
    places = list(range(height))
    rng.shuffle(places)
    offsets_at = 8 + 2 * width * height
    sizes_at = offsets_at + 4 * height
    entries = [(256, 1, width), (257, 1, height), (258, 1, 16), (262, 1, 0), (278, 1, 1)]
    entries += [(273, height, offsets_at), (279, height, sizes_at)]
    entries += [(40_000, height, sizes_at)] * other_tags
    return b"".join(
        [
            b"II*\0" if order == "<" else b"MM\0*",
            struct.pack(f"{order}I", sizes_at + 4 * height),
            *rows(width, height, order),
            struct.pack(f"{order}{height}I", *(8 + 2 * width * place for place in places)),
            struct.pack(f"{order}I", 2 * width) * height,
            struct.pack(f"{order}H", len(entries)),
            *(struct.pack(f"{order}HHII", tag, 4, count, value) for tag, count, value in entries),
            bytes(4),
        ]
    )


def write(name, data):
    with open(name, "wb") as file:
        file.write(data)


def read(name):
    with open(name, "rb") as file:
        return file.read()


def run(exit_code, arguments):
    start = time.monotonic()
    command = [os.environ["PROGRAM"], *arguments.split()]
    done = subprocess.run(command, capture_output=True, timeout=30)
    print(f"{time.monotonic() - start:.2f} s  {arguments}")
    assert done.returncode == exit_code, (done.returncode, done.stderr)
    return done


def embed(exit_code, note):
    write("note", note)
    return run(exit_code, "embed dig.tif marked.tif --note-file note")


def check(width, height, order, other_tags):
    original = tiff(width, height, order, other_tags)
    write("dig.tif", original)
    refusal = embed(1, bytes(width * height // 8)).stderr.decode()
    room = int(re.search(r"room for ([\d,]+)", refusal)[1].replace(",", ""))
    assert room > width * height // 32, room
    embed(1, bytes(room + 1))
    assert not os.path.exists("marked.tif")

    note = rng.randbytes(room)
    print(embed(0, note).stdout.decode(), end="")
    marked, end = read("marked.tif"), 8 + 2 * width * height
    assert marked[:8] == original[:8] and marked[end:] == original[end:]
    assert run(0, "extract marked.tif --restore back.tif").stdout == note
    assert read("back.tif") == original
    os.remove("back.tif")

    # A note that fills the picture only fits again once it's been taken out.
    report = run(0, "embed marked.tif fixed.tif --replace --note-file note").stdout
    assert report.startswith(f"removed a note of {room:,} bytes\n".encode())
    assert read("fixed.tif") == marked
    os.remove("marked.tif")
    os.remove("fixed.tif")


check(11_650, 8_741, ">", 0)

# A million strips, and as many tags as a directory can hold.
check(100, 1_000_000, "<", 65_528)
