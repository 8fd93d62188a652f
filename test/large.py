#!/usr/bin/env python3
# Runs a 100-megapixel picture through the built program, $PROGRAM, with a short note and with the
# longest that fits, replaces each, and prints the times.
import os
import random

from runs import embed, find_room, read, run, write

WIDTH, HEIGHT = 11_649, 8_741  # Both are odd, so pairs cross rows and a pixel is left over.
rng = random.Random(1)


def picture():
    """Grainy soil, which runs from clipped black to clipped white, with specks of both."""

    def pixel(x):
        if rng.random() < 0.002:
            return rng.choice([0, 255])
        return min(max(round(x * 295 / WIDTH - 20 + rng.gauss(0, 4)), 0), 255)

    rows = [bytes(pixel(x) for x in range(WIDTH)) for _ in range(31)]
    return b"P5\n%d %d\n255\n" % (WIDTH, HEIGHT) + b"".join(rng.choices(rows, k=HEIGHT))


def check_round_trip(note):
    print(embed(0, "dig.pgm", "marked.pgm", note).stdout.decode(), end="")
    assert run(0, "extract marked.pgm --restore back.pgm").stdout == note
    assert read("back.pgm") == original
    os.remove("back.pgm")

    report = run(0, "embed marked.pgm fixed.pgm --replace --note-file other").stdout
    assert report == f"removed a note of {len(note):,} bytes\n".encode() + other_report
    assert read("fixed.pgm") == read("other.pgm")
    os.remove("fixed.pgm")

    turned = b"P5\n%d %d\n255\n" % (HEIGHT, WIDTH)
    write("marked.pgm", turned + read("marked.pgm")[len(turned) :])
    refused = run(1, "extract marked.pgm --restore back.pgm")
    assert b"it has been altered" in refused.stderr and not refused.stdout
    assert not os.path.exists("back.pgm")
    os.remove("marked.pgm")


original = picture()
write("dig.pgm", original)
write("other", rng.randbytes(len(original) // 24))
other_report = run(0, "embed dig.pgm other.pgm --note-file other").stdout
assert run(0, "extract /dev/stdin", piped=read("other.pgm")).stdout == read("other")
check_round_trip(b"SF 1042")

room = find_room("dig.pgm", too_many=len(original) // 8)
assert room > len(original) // 24, room
check_round_trip(rng.randbytes(room))
