#!/usr/bin/env python3
"""Has one courier complete or retake 100 of the largest photos at once, and times another's replies.

Run it from the project's top, after `stet build`. It takes a few minutes, and 5 GB of disk.
"""
import os
import socket
import subprocess
import sys
import tempfile
import time

sys.dont_write_bytecode = True
sys.path.insert(0, "demo")
from phone import ANSWER, CHALLENGE, FINISHED, PROGRESS, Phone

KEY = bytes(32)
LONGEST_WAIT = 3  # seconds, well inside the 10 that a challenge lasts


def free_address():
    with socket.socket(socket.AF_INET, socket.SOCK_DGRAM) as probe:
        probe.bind(("127.0.0.1", 0))
        return probe.getsockname()


def ask(phone, datagram):
    """Returns the kind and body of the reply, however long that takes."""
    phone.send(datagram)
    for _ in range(200):
        if reply := phone.receive():
            return reply
    sys.exit("the server doesn't answer")


def join(phone):
    kind, body = ask(phone, phone.open_packet())
    return ask(phone, phone.packet(ANSWER, body)) if kind == CHALLENGE else (kind, body)


def send_all_but_the_last_piece(phone):
    join(phone)
    phone.piece_count -= 1
    while phone.first_missing < phone.piece_count:
        phone.send_pieces()
        kind, body = phone.receive() or (None, b"")
        if kind == PROGRESS:
            phone.note_progress(body)


def take_of(server, transfer, photo, order, take):
    phone = Phone(server, 1, KEY, transfer, photo, order=b"GF-%d" % order, stage="dropoff")
    phone.take = take
    return phone


def completing_plain_photos(server, photos):
    photo = os.urandom(16 << 20)
    return time_completing(server, photos, [Phone(server, 1, KEY, at, photo) for at in range(100)])


def completing_photos_of_orders(server, photos):
    photo = os.urandom(16 << 20)
    return time_completing(server, photos, [take_of(server, at, photo, at, 1) for at in range(100)])


def retaking_photos(server, photos):
    photo = os.urandom(16 << 20)
    for at in range(100):
        send_all_but_the_last_piece(take_of(server, at, photo, at, 1))
    retakes = [take_of(server, 100 + at, b"x", at, 2) for at in range(100)]
    for phone in retakes:
        phone.send(phone.open_packet())

    bystander, waits, ends_at = Phone(server, 2, KEY, 0, b"x"), [], time.monotonic() + 30
    while time.monotonic() < ends_at:
        began = time.monotonic()
        kind, _ = ask(bystander, bystander.open_packet())
        waits.append(time.monotonic() - began)
        assert kind == CHALLENGE
        time.sleep(0.02)
    for phone in retakes:
        phone.hop()
        assert phone.ask()[:3] == (1, 2, phone.transfer)
    return max(waits)


def time_completing(server, photos, phones):
    for phone in phones:
        send_all_but_the_last_piece(phone)
    for phone in phones:
        phone.send(phone.piece_packet(phone.piece_count))

    bystander, waits = Phone(server, 2, KEY, 0, b"x"), []
    for phone in phones:
        while True:
            began = time.monotonic()
            assert join(bystander)[0] == PROGRESS
            phone.hop()  # so that the next reply is to this packet
            kind, _ = ask(phone, phone.open_packet())
            waits.append(time.monotonic() - began)
            if kind == FINISHED:
                break
            time.sleep(0.02)
        with open(f"{photos}/1/{phone.transfer}.photo", "rb") as saved:
            assert saved.read() == phone.photo
    return max(waits)


for backlog in [completing_plain_photos, completing_photos_of_orders, retaking_photos]:
    with tempfile.TemporaryDirectory() as folder:
        with open(f"{folder}/couriers", "w") as couriers:
            couriers.write(f"1 {KEY.hex()}\n2 {KEY.hex()}\n")
        address = free_address()
        process = subprocess.Popen(
            [os.path.abspath("tmp/main"), "--listen", "%s:%d" % address, "--couriers", "couriers",
             "--data", "data", "--photos", "photos"],
            cwd=folder, stdout=subprocess.PIPE, stderr=subprocess.DEVNULL)
        try:
            assert process.stdout.readline().startswith(b"listening")
            longest = backlog(address, f"{folder}/photos")
        finally:
            process.kill()
            process.wait()
    print(f"{backlog.__name__}: the longest wait for replies was {longest:.1f} s")
    assert longest < LONGEST_WAIT
