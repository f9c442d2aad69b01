#!/usr/bin/env python3
"""Checks that a caller's note is let go when its machine vanishes, whatever it was being sent.

Run it on Linux as `slow/vanish.py tmp/main`. It takes three to four minutes.
"""
import ctypes
import socket
import struct
import subprocess
import sys
import time

GET_STATUS, PRESS, SET_PEDAL, WATCH = 0x01, 0x02, 0x04, 0x09
HELD = 1
SO_ATTACH_FILTER = 26
BPF_RET = 6
PATIENCE = 230  # seconds


class Caller:
    def __init__(self, address, note):
        self.note = note
        self.socket = socket.create_connection(address, timeout=10)
        self.input = self.socket.makefile("rb")
        self.ask(PRESS, note)

    def send(self, *request):
        self.socket.sendall(struct.pack(">H", len(request)) + bytes(request))

    def receive(self):
        return self.input.read(struct.unpack(">H", self.input.read(2))[0])

    def ask(self, *request):
        self.send(*request)
        return self.receive()

    def vanish(self):
        """Has this one socket discard every packet that reaches it, so it acknowledges nothing."""
        keep_nothing = ctypes.create_string_buffer(struct.pack("HBBI", BPF_RET, 0, 0, 0))
        program = struct.pack("HP", 1, ctypes.addressof(keep_nothing))
        self.socket.setsockopt(socket.SOL_SOCKET, SO_ATTACH_FILTER, program)


def held_notes(observer):
    status = observer.ask(GET_STATUS)
    return {note for state, note in zip(status[4::10], status[5::10]) if state == HELD}


def check(address):
    observer, bystander, idler, watcher, asker = (Caller(address, note) for note in range(60, 65))
    watcher.ask(WATCH)
    watcher.receive()
    time.sleep(1)  # Everything so far gets acknowledged.

    gone = {"an idle caller": idler, "a watcher": watcher, "a caller that's owed a reply": asker}
    for caller in gone.values():
        caller.vanish()
    asker.send(SET_PEDAL, 1)

    staying = {observer.note, bystander.note}
    deadline = time.monotonic() + PATIENCE
    while (held := held_notes(observer)) != staying:
        assert held >= staying, "a caller that's only silent was let go"
        hanging = [name for name, caller in gone.items() if caller.note in held]
        assert time.monotonic() < deadline, f"notes still hang for {hanging}"
        time.sleep(1)

    assert bystander.ask(GET_STATUS)[2] == 0, "the pedal is still down"


def main():
    command = [sys.argv[1], "--listen", "127.0.0.1:0"]
    with subprocess.Popen(command, stdout=subprocess.PIPE, text=True) as server:
        try:
            port = int(server.stdout.readline().rpartition(":")[2])
            check(("127.0.0.1", port))
        finally:
            server.terminate()
    print("passed")


main()
