#!/usr/bin/env python3
# Runs 100-megapixel 16-bit TIFFs, with one row to a strip, through the built program, $PROGRAM, and
# prints the times.
import os
import random
import struct

from runs import embed, find_room, read, run, write

rng = random.Random(1)


def rows(width, height, order):
    """Grainy soil, which runs from clipped black to clipped white, with specks of both."""

    def pixel(x):
        if rng.random() < 0.002:
            return rng.choice([0, 65_535])
        return min(max(round(x // 2 * 140_000 / width - 2000 + rng.gauss(0, 4)), 0), 65_535)

    kinds = [struct.pack(f"{order}{width}H", *map(pixel, range(width))) for _ in range(31)]
    return rng.choices(kinds, k=height)


def tiff(width, height, order, other_tags):
    """The strips are shuffled. Each of the other tags has all of StripByteCounts as its value."""
    places = list(range(height))
    rng.shuffle(places)
    offsets_at = 8 + 2 * width * height
    sizes_at = offsets_at + 4 * height
    entries = [(256, 1, width), (257, 1, height), (258, 1, 16), (262, 1, 0), (278, 1, 1)]
    entries += [(273, height, offsets_at), (279, height, sizes_at)]
    entries += [(40_000, height, sizes_at)] * other_tags
    return b"".join(
        [
            b"II*\0" if order == "<" else b"MM\0*",
            struct.pack(f"{order}I", sizes_at + 4 * height),
            *rows(width, height, order),
            struct.pack(f"{order}{height}I", *(8 + 2 * width * place for place in places)),
            struct.pack(f"{order}I", 2 * width) * height,
            struct.pack(f"{order}H", len(entries)),
            *(struct.pack(f"{order}HHII", tag, 4, count, value) for tag, count, value in entries),
            bytes(4),
        ]
    )


def check(width, height, order, other_tags):
    original = tiff(width, height, order, other_tags)
    write("dig.tif", original)
    room = find_room("dig.tif", too_many=width * height // 8)
    assert room > width * height // 32, room

    note = rng.randbytes(room)
    print(embed(0, "dig.tif", "marked.tif", note).stdout.decode(), end="")
    marked, end = read("marked.tif"), 8 + 2 * width * height
    assert marked[:8] == original[:8] and marked[end:] == original[end:]
    assert run(0, "extract marked.tif --restore back.tif").stdout == note
    assert read("back.tif") == original
    os.remove("back.tif")

    # A note that fills the picture only fits again once it's been taken out.
    report = run(0, "embed marked.tif fixed.tif --replace --note-file note").stdout
    assert report.startswith(f"removed a note of {room:,} bytes\n".encode())
    assert read("fixed.tif") == marked
    os.remove("marked.tif")
    os.remove("fixed.tif")


check(11_650, 8_741, ">", 0)

# A million strips, and as many tags as a directory can hold.
check(100, 1_000_000, "<", 65_528)
