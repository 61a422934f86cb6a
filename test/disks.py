#!/usr/bin/env python3
"""Runs the built server on disks that are damaged or failing. It uses strace to make the faults."""
import contextlib
import glob
import os
import shutil
import subprocess
import sys
import time
from concurrent.futures import ThreadPoolExecutor
from pathlib import Path

sys.dont_write_bytecode = True
from harness import (check_saved, last_piece, new_phone, recorded_files, reply_to, run,
                     send_all_but_the_last_piece, send_next, send_part, server, serving)
from phone import FINISHED, LISTING, PROGRESS, RESEND_AFTER, STATUS

READS, RENAMES = "pread64,preadv,preadv2", "renameat,renameat2"


@contextlib.contextmanager
def fault(effects, paths=()):
    """Alters these system calls of the server's, on these files or folders or else on any."""
    command = ["strace", "-f", "-o", "calls", "-p", str(server.process.pid),
               "-e", "trace=" + ",".join(effects)]
    for calls, effect in effects.items():
        command += ["-e", f"inject={calls}:{effect}"]
    for path in paths:
        command += ["-P", os.path.abspath(path)]
    with subprocess.Popen(command, stderr=subprocess.PIPE) as tracer:
        try:
            assert b"attached" in tracer.stderr.readline()
            yield
        finally:
            tracer.kill()  # If it were asked to stop, it would wait for a call that it was holding.


def check_heard(phone, kind, seconds=1):
    tries = range(int(seconds / RESEND_AFTER))
    replies = (phone.receive(to_packet=phone.last_packet) for _ in tries)
    assert next(filter(None, replies), [None])[0] == kind


def check_reply(phone, datagram, kind):
    phone.send(datagram)
    check_heard(phone, kind)


def tables():
    return glob.glob("data/store/*.table")


def flip_bit(path, at):
    with open(path, "r+b") as file:
        os.pwrite(file.fileno(), bytes([os.pread(file.fileno(), 1, at)[0] ^ 1]), at)


def an_entry_that_cant_be_read_silences_only_the_requests_that_need_it():
    phones = [new_phone(12, 1000 + at, 10, order=b"ORDER-%d" % at) for at in range(300)]
    with ThreadPoolExecutor(50) as pool:
        list(pool.map(lambda phone: phone.upload(), phones))
    for transfer in range(5):
        new_phone(13, 10 + transfer, 16 << 20).upload()
    server.stop()

    # The files are compressed, which now and then splits a SHA-256.
    files = {path: Path(path).read_bytes() for path in tables()}
    phone = next(phone for phone in phones[150:] if phone.digest in b"".join(files.values()))
    phone.hop()
    damage = [(path, at) for path in files if (at := files[path].find(phone.digest)) >= 0]
    for path, at in damage:
        flip_bit(path, at)
    with open("log", "w") as log:
        server.start(log)

    def upload_another():
        began = time.monotonic()
        other = new_phone(14, 2, 3 << 20)
        other.upload()
        assert time.monotonic() - began < 5
        check_saved(other)

    with ThreadPoolExecutor() as pool:
        upload = pool.submit(upload_another)
        while True:
            assert reply_to(phone, phone.ask_packet()) is None
            assert reply_to(phone, phone.open_packet()) is None
            if upload.done():
                break
        upload.result()
    assert "stored data can't be read" in Path("log").read_text()
    server.stop()

    for path, at in damage:
        flip_bit(path, at)
    server.start()
    with fault({READS: "error=EIO"}):
        for _ in range(3):
            assert reply_to(phone, phone.ask_packet()) is None
    assert phone.ask()[:3] == (2, 1, phone.transfer)
    assert phone.request(phone.open_packet(), FINISHED) == phone.digest


# About one new piece in a hundred has to be looked for in the files, as its change is made.
def a_piece_that_needs_what_cant_be_read_holds_up_none_of_its_batch():
    stuck, other = new_phone(16, 1, 16 << 20), new_phone(17, 1, 2500)
    send_part(stuck, 4000)
    new_phone(16, 2, 16 << 20).upload()  # so that those pieces are in a file
    server.stop()
    server.start()
    send_part(other, 0)
    with fault({READS: "error=EIO"}):
        tries = 0
        while tries < 5:
            before = stuck.first_missing
            kind = send_next(stuck, stuck.piece_count)
            tries = 0 if stuck.first_missing > before else tries + (kind is None)
    assert stuck.first_missing < stuck.piece_count

    with fault({READS: "error=EIO", "fdatasync": "delay_enter=200ms"}):
        # The others wait for the first one's sync, and then share a batch.
        other.send(other.open_packet())
        time.sleep(0.05)
        stuck.send_pieces(stuck.piece_count)
        other.send(other.open_packet())
        stuck.send(stuck.piece_packet(stuck.first_missing))
        check_heard(other, PROGRESS, seconds=5)
    stuck.upload()
    check_saved(stuck)


def a_rename_that_hangs_holds_up_no_reply():
    new_phone(12, 42, 2500, order=b"GF-5005").upload()  # so that the folders are there
    other = new_phone(13, 2, 2500)
    send_part(other, 0)
    plain = new_phone(12, 43, 2500)
    pickup = new_phone(12, 44, 2500, order=b"GF-5005", stage="pickup")
    for phone, folder in [(plain, "photos/12"), (pickup, "photos/orders")]:
        send_all_but_the_last_piece(phone)
        with fault({RENAMES: "delay_enter=12s:when=1"}, [folder]):
            began = time.monotonic()
            check_reply(phone, last_piece(phone), PROGRESS)
            while time.monotonic() - began < 11:
                check_reply(phone, phone.open_packet(), PROGRESS)
                check_reply(other, other.piece_packet(0), PROGRESS)
                time.sleep(0.3)
        assert phone.request(phone.open_packet(), FINISHED) == phone.digest
        check_saved(phone)
    assert recorded_files("GF-5005") == [("12/44.photo", True), ("12/42.photo", True)]


def a_rename_that_hangs_holds_up_no_other_photo_and_no_shutdown():
    for transfer, folder in [(50, "photos/12"), (51, "photos/orders")]:
        phone = new_phone(12, transfer, 2500, order=b"GF-%d" % transfer)
        send_all_but_the_last_piece(phone)
        with fault({RENAMES: "delay_enter=60s"}, [folder]):
            phone.send(last_piece(phone))
            time.sleep(1)
            began = time.monotonic()
            # A plain photo has no record, so it needs no rename in either folder.
            new_phone(14, transfer, 2500).upload()
            assert time.monotonic() - began < 5
            server.process.terminate()
            # strace keeps the thread that it's holding, so only the first is seen to end.
            began, status = time.monotonic(), Path(f"/proc/{server.process.pid}/status")
            while "zombie" not in status.read_text():
                assert time.monotonic() - began < 5
                time.sleep(0.01)
        assert server.process.wait(30) == 0
        server.start()
        assert phone.request(phone.open_packet(), FINISHED) == phone.digest
        check_saved(phone)
        assert recorded_files(f"GF-{transfer}") == [(f"12/{transfer}.photo", True)]


# The store also keeps a change waiting, for 10 s at a time, once damage has stopped its merges.
def a_change_that_waits_holds_up_no_request_that_saves_nothing():
    done, stuck = new_phone(15, 1, 10, order=b"GF-7007"), new_phone(15, 2, 1 << 20)
    done.upload()
    done.hop()
    send_part(stuck, 0)
    while stuck.receive():  # It may have repeated its open.
        pass
    with fault({"fdatasync": "delay_enter=60s"}, glob.glob("data/state.[01]")):
        for _ in range(100):  # more than the server will keep waiting
            for index in range(64):
                stuck.send(stuck.piece_packet(index))
            time.sleep(0.01)
        assert stuck.receive() is None
        check_reply(done, done.ask_packet(), STATUS)
        check_reply(done, done.list_packet(0), LISTING)
        check_reply(done, done.open_packet(), FINISHED)


if not shutil.which("strace"):
    Path(os.environ["SKIP_FILE"]).write_text("it needs strace")
    sys.exit()


with serving():
    run([an_entry_that_cant_be_read_silences_only_the_requests_that_need_it,
         a_piece_that_needs_what_cant_be_read_holds_up_none_of_its_batch,
         a_rename_that_hangs_holds_up_no_reply,
         a_rename_that_hangs_holds_up_no_other_photo_and_no_shutdown,
         a_change_that_waits_holds_up_no_request_that_saves_nothing])
