#!/usr/bin/env python3
"""Runs the built server on disks that are damaged or failing. It uses strace to make the faults."""
import contextlib
import glob
import os
import shutil
import subprocess
import sys
import time
from concurrent.futures import ThreadPoolExecutor
from pathlib import Path

sys.dont_write_bytecode = True
from harness import check_saved, new_phone, run, server
from phone import FINISHED


@contextlib.contextmanager
def fault(calls, effect, paths):
    """Alters these system calls of the server's, on these files or folders."""
    command = ["strace", "-f", "-o", "calls", "-p", str(server.process.pid),
               "-e", f"trace={calls}", "-e", f"inject={calls}:{effect}"]
    for path in paths:
        command += ["-P", os.path.abspath(path)]
    with subprocess.Popen(command, stderr=subprocess.PIPE) as tracer:
        try:
            assert b"attached" in tracer.stderr.readline()
            yield
        finally:
            tracer.terminate()


def reply_to(phone, datagram):
    phone.send(datagram)
    return phone.receive()


def tables():
    return glob.glob("data/store/*.table")


def flip_bit(path, at):
    with open(path, "r+b") as file:
        os.pwrite(file.fileno(), bytes([os.pread(file.fileno(), 1, at)[0] ^ 1]), at)


def an_entry_that_cant_be_read_silences_only_the_requests_that_need_it():
    phones = [new_phone(12, 1000 + at, 10, order=b"ORDER-%d" % at) for at in range(300)]
    with ThreadPoolExecutor(50) as pool:
        list(pool.map(lambda phone: phone.upload(), phones))
    for transfer in range(5):
        new_phone(13, 10 + transfer, 16 << 20).upload()
    server.stop()

    phone = phones[150]
    phone.hop()
    damage = [(path, at) for path in tables() if (at := Path(path).read_bytes().find(phone.digest)) >= 0]
    assert damage
    for path, at in damage:
        flip_bit(path, at)
    with open("log", "w") as log:
        server.start(log)

    def upload_another():
        began = time.monotonic()
        other = new_phone(14, 2, 3 << 20)
        other.upload()
        assert time.monotonic() - began < 5
        check_saved(other)

    with ThreadPoolExecutor() as pool:
        upload = pool.submit(upload_another)
        while True:
            assert reply_to(phone, phone.ask_packet()) is None
            assert reply_to(phone, phone.open_packet()) is None
            if upload.done():
                break
        upload.result()
    assert "stored data can't be read" in Path("log").read_text()
    server.stop()

    for path, at in damage:
        flip_bit(path, at)
    server.start()
    with fault("pread64,preadv,preadv2", "error=EIO", []):
        for _ in range(3):
            assert reply_to(phone, phone.ask_packet()) is None
    assert phone.ask()[:3] == (2, 1, 1150)
    assert phone.request(phone.open_packet(), FINISHED) == phone.digest


if not shutil.which("strace"):
    Path(os.environ["SKIP_FILE"]).write_text("it needs strace")
    sys.exit()

run([an_entry_that_cant_be_read_silences_only_the_requests_that_need_it])
