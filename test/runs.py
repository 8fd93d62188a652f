# What large.py and large_tiff.py share. It has no #! line, so it isn't run as a test.
import os
import re
import subprocess
import time


def write(name, data):
    with open(name, "wb") as file:
        file.write(data)


def read(name):
    with open(name, "rb") as file:
        return file.read()


def run(exit_code, arguments, piped=None):
    """Runs the built program, $PROGRAM, prints its time, and checks its exit code."""
    start = time.monotonic()
    command = [os.environ["PROGRAM"], *arguments.split()]
    done = subprocess.run(command, input=piped, capture_output=True, timeout=30)
    print(f"{time.monotonic() - start:.2f} s  {arguments}")
    assert done.returncode == exit_code, (done.returncode, done.stderr)
    return done


def embed(exit_code, picture, marked, note):
    write("note", note)
    return run(exit_code, f"embed {picture} {marked} --note-file note")


def find_room(picture, too_many):
    """Returns the room that a refusal names, once one byte more has been refused too."""
    refusal = embed(1, picture, "refused", bytes(too_many)).stderr.decode()
    room = int(re.search(r"room for ([\d,]+)", refusal)[1].replace(",", ""))
    embed(1, picture, "refused", bytes(room + 1))
    assert not os.path.exists("refused")
    return room
