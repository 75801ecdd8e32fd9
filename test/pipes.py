#!/usr/bin/env python3
# Runs the built program, PROGRAM, with a named pipe that nobody writes to in place of each of its
# files. The simulated disk has no pipes that wait.
import fcntl
import os
import pty
import re
import select
import struct
import subprocess
import termios
import time

FILES = {
    "site.json": """{"name": "Hill", "markers": [{"name": "A", "east_m": 0, "north_m": 0}],
                     "levels": [{"name": "Watch", "mm_per_day": 3}]}""",
    "movement.csv": "time,marker,mm,event\n",
    "rain.csv": "time,mm\n",
    "saved/warnings.json": '{"lamps": {}}',
}


def wait_for(terminal, text):
    output, deadline = b"", time.monotonic() + 20
    while True:
        shown = " ".join(re.sub(rb"\x1b\[[^a-zA-Z]*.", b" ", output).decode(errors="replace").split())
        if text in shown:
            return
        assert time.monotonic() < deadline, f"it didn't show {text!r}, but {shown!r}"
        if select.select([terminal], [], [], 1)[0]:
            output += os.read(terminal, 65536)


def check(folder, pipe, message, exit_code):
    os.makedirs(f"{folder}/saved")
    for name, contents in FILES.items():
        if name == pipe:
            os.mkfifo(f"{folder}/{name}")
        else:
            with open(f"{folder}/{name}", "w") as file:
                file.write(contents)

    terminal, other_end = pty.openpty()
    fcntl.ioctl(terminal, termios.TIOCSWINSZ, struct.pack("HHHH", 24, 80, 0, 0))
    program = subprocess.Popen(
        [os.environ["PROGRAM"], folder], stdin=other_end, stdout=other_end, stderr=other_end
    )
    try:
        wait_for(terminal, message)
        os.write(terminal, b"q")
        assert program.wait(20) == exit_code
    finally:
        program.kill()


check("a", "movement.csv", "Can't read a/movement.csv: it's a pipe", 0)
check("b", "rain.csv", "Can't read b/rain.csv: it's a pipe", 0)
check("c", "site.json", "can't use site.json: \"c/site.json\": it's a pipe", 2)
check("d", "saved/warnings.json", "\"d/saved/warnings.json\": it's a pipe", 2)
