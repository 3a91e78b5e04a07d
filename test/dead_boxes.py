#!/usr/bin/env python3
"""Runs the built hub with boxes whose machines lose power, or drop out for a while.

A socket filter makes a box's system drop every packet. Stet can't attach one, so this is in Python.
"""
import contextlib
import ctypes
import os
import socket
import struct
import subprocess
import sys
import time
from concurrent.futures import ThreadPoolExecutor

SO_ATTACH_FILTER, SO_DETACH_FILTER = 26, 27
DROP_EVERYTHING = ctypes.create_string_buffer(struct.pack("HBBI", 0x06, 0, 0, 0))  # BPF's `ret #0`

KEYBOARD = b"\x01K"
BOX = b"\x07B\xff\xff\x00\x7f\x03\x00"


def strike(pitch):
    """A keyboard's frame for part 0, which is the same as the hub's for voice 0."""
    return bytes([4, ord("N"), 0, pitch, 100])


@contextlib.contextmanager
def hub():
    command = [os.environ["PROGRAM"], "--listen", "127.0.0.1:0"]
    with subprocess.Popen(command, stdout=subprocess.PIPE) as process:
        try:
            yield int(process.stdout.readline().rsplit(b":", 1)[1])
        finally:
            process.kill()


def expect(client, frame):
    """Expects this frame next, apart from heartbeats."""
    deadline = time.monotonic() + 10
    while (size := client.recv(1)) == b"\0":
        assert time.monotonic() < deadline, f"{frame} never came"
    received = size and size + client.recv(size[0], socket.MSG_WAITALL)
    assert received == frame, f"expected {frame}, but got {received}"


def join(port, hello):
    client = socket.create_connection(("127.0.0.1", port), timeout=10)
    client.sendall(hello)
    expect(client, b"\x01W")
    return client


def cut_off(client):
    program = struct.pack("HP", 1, ctypes.addressof(DROP_EVERYTHING))
    client.setsockopt(socket.SOL_SOCKET, SO_ATTACH_FILTER, program)


def check_dead_boxes():
    with hub() as port:
        boxes = [join(port, BOX) for _ in range(256)]
        for box in boxes:
            cut_off(box)
        time.sleep(30)
        _newcomers = [join(port, hello) for hello in [KEYBOARD] + [BOX] * 255]


def check_dropout():
    with hub() as port:
        box = join(port, BOX)
        cut_off(box)
        time.sleep(10)
        box.setsockopt(socket.SOL_SOCKET, SO_DETACH_FILTER, 0)
        time.sleep(30)
        ann = join(port, KEYBOARD + strike(60))
        expect(box, strike(60))


if sys.platform != "linux":
    with open(os.environ["SKIP_FILE"], "w") as reason:
        reason.write("only Linux has socket filters")
    sys.exit()

# The checks mostly wait, so they run side by side, each with its own hub.
with ThreadPoolExecutor(8) as pool:
    for check in [pool.submit(check_dead_boxes), pool.submit(check_dropout)]:
        check.result()
