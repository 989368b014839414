#!/usr/bin/env python3
"""Checks that a device gets just the saw file from the built program, $PROGRAM, however it's named."""
import os
import pty
import select
import subprocess
import tty

# Its saw file is more than a terminal takes at once.
PARTS = "".join(f"part {20 * n} 0 10 10 x Block {n}\n" for n in range(4000))
with open("blocks.txt", "w") as layout:
    layout.write("sheet 90000 600 x\nblade 3\ntrim 0\n" + PARTS)

WRITE = [os.environ["PROGRAM"], "write", "blocks.txt"]
expected = subprocess.run(WRITE, capture_output=True, check=True).stdout

saw, device = pty.openpty()
tty.setraw(device)
os.symlink(os.ttyname(device), "link")
for name in [os.ttyname(device), "link", "/dev/stdout"]:
    stdout = device if name == "/dev/stdout" else subprocess.DEVNULL
    writing = subprocess.Popen([*WRITE, "--out", name], stdout=stdout, stderr=subprocess.DEVNULL)
    received = b""
    while len(received) < len(expected) and select.select([saw], [], [], 60)[0]:
        received += os.read(saw, 65536)
    assert writing.wait(60) == 0 and received == expected, name
    assert not select.select([saw], [], [], 0)[0], name
