#!/usr/bin/env python3
"""Runs the built hub with boxes whose machines lose power, or drop out for a while.

A socket filter makes a box's system drop every packet. Stet can't attach one, so this is in Python.
"""
import contextlib
import ctypes
import os
import socket
import struct
import subprocess
import sys
import time
from concurrent.futures import ThreadPoolExecutor

SO_ATTACH_FILTER, SO_DETACH_FILTER = 26, 27
DROP_EVERYTHING = ctypes.create_string_buffer(struct.pack("HBBI", 0x06, 0, 0, 0))  # BPF's `ret #0`

# Python can't import frames.stet, so the few frames that this needs are written out again.
KEYBOARD = b"\x01K"
B_BOX = b"\x07B\xff\xff\x00\x7f\x03\x00"
V_BOX = b"\x07V\x00\x00\xff\xff\x00\x7f"


def arpeggio_box(step_ms):
    return b"\x07B\xff\xff\x00\x7f\x01" + bytes([step_ms])


def strike(pitch):
    """A keyboard's frame for part 0, which is the same as the hub's for voice 0."""
    return bytes([4, ord("N"), 0, pitch, 100])


@contextlib.contextmanager
def hub():
    command = [os.environ["PROGRAM"], "--listen", "127.0.0.1:0"]
    with subprocess.Popen(command, stdout=subprocess.PIPE) as process:
        try:
            yield int(process.stdout.readline().rsplit(b":", 1)[1])
        finally:
            process.kill()


def expect(client, frame):
    """Expects this frame next, apart from heartbeats."""
    deadline = time.monotonic() + 10
    while (size := client.recv(1)) == b"\0":
        assert time.monotonic() < deadline, f"{frame} never came"
    received = size and size + client.recv(size[0], socket.MSG_WAITALL)
    assert received == frame, f"expected {frame}, but got {received}"


def connect(port):
    """Connects with the small receive buffer that README.md advises."""
    client = socket.socket()
    client.settimeout(10)
    client.setsockopt(socket.SOL_SOCKET, socket.SO_RCVBUF, 1024)
    client.connect(("127.0.0.1", port))
    return client


def join(port, hello):
    client = connect(port)
    client.sendall(hello)
    expect(client, b"\x01W")
    return client


def cut_off(client):
    program = struct.pack("HP", 1, ctypes.addressof(DROP_EVERYTHING))
    client.setsockopt(socket.SOL_SOCKET, SO_ATTACH_FILTER, program)


def check_dead_boxes():
    with hub() as port:
        boxes = [join(port, B_BOX) for _ in range(256)]
        for box in boxes:
            cut_off(box)
        time.sleep(30)
        _newcomers = [join(port, hello) for hello in [KEYBOARD] + [B_BOX] * 255]


def check_every_death():
    """Whatever a client was doing when its machine died, its place is free 30 seconds later."""
    with hub() as port:
        ann = join(port, KEYBOARD + strike(60) + strike(64))

        # These die before they've acknowledged anything, even the welcome.
        early = []
        for opening in [b"", B_BOX[:3], b"\x01?", B_BOX, V_BOX, KEYBOARD]:
            early.append(connect(port))
            cut_off(early[-1])
            early[-1].sendall(opening)

        # None of these reads. At their death, the quickest arpeggio has filled its box's buffer.
        hellos = [B_BOX, V_BOX, KEYBOARD] + [arpeggio_box(step_ms) for step_ms in [1, 10, 255]]
        last_words = [b"", b"\0", b"\x01?", None]
        late = [(join(port, hello), words) for hello in hellos for words in last_words]
        time.sleep(1)
        for client, words in late:
            cut_off(client)
            if words is None:
                client.shutdown(socket.SHUT_WR)
            else:
                client.sendall(words)

        deadline = time.monotonic() + 30
        while time.monotonic() < deadline:
            ann.sendall(b"\0")
            time.sleep(0.1)
        _newcomers = [join(port, B_BOX) for _ in range(255)]


def check_dropouts():
    """Wherever a dropout falls between two heartbeats, the box stays, though it never sends."""
    with hub() as port:
        steady = join(port, B_BOX)
        boxes = [join(port, hello) for hello in [B_BOX, V_BOX] * 5]
        with ThreadPoolExecutor(len(boxes)) as pool:
            list(pool.map(drop_out, boxes, [0.13 * i for i in range(len(boxes))]))
        time.sleep(30)
        _ann = join(port, KEYBOARD + strike(60))
        for box in [steady] + boxes:
            expect(box, strike(60))


def drop_out(box, delay):
    time.sleep(delay)
    cut_off(box)
    time.sleep(10)
    box.setsockopt(socket.SOL_SOCKET, SO_DETACH_FILTER, 0)


if sys.platform != "linux":
    with open(os.environ["SKIP_FILE"], "w") as reason:
        reason.write("only Linux has socket filters")
    sys.exit()

# The checks mostly wait, so they run side by side, each with its own hub.
checks = [check_every_death, check_dead_boxes, check_dropouts]
with ThreadPoolExecutor(len(checks)) as pool:
    for running in [pool.submit(check) for check in checks]:
        running.result()
