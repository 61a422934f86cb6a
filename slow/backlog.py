#!/usr/bin/env python3
"""Has one courier complete or retake 100 of the largest photos at once, and times another's replies.

Run it after `stet build`. It takes a few minutes, and 5 GB of disk.
"""
import contextlib
import os
import subprocess
import sys
import tempfile
import time
from pathlib import Path

sys.dont_write_bytecode = True
sys.path.insert(0, str(Path(__file__).resolve().parent.parent / "test"))
from harness import (SERVER, check_saved, key_of, last_piece, new_phone, reply_to,
                     send_all_but_the_last_piece, serving)
from phone import ANSWER, CHALLENGE, FINISHED, GIVE_UP_AFTER, PROGRESS, Phone

LONGEST_WAIT = 3  # seconds, well inside the 10 that a challenge lasts
PHOTO = os.urandom(16 << 20)  # The phones share it, to save memory.


def wait_for_reply(phone, datagram):
    return reply_to(phone, datagram, GIVE_UP_AFTER) or sys.exit("the server doesn't answer")


def join(phone):
    kind, body = wait_for_reply(phone, phone.open_packet())
    return wait_for_reply(phone, phone.packet(ANSWER, body)) if kind == CHALLENGE else (kind, body)


def nearly_complete_uploads(has_orders):
    phones = [Phone(SERVER, 1, key_of(1), at, PHOTO, order=b"GF-%d" % at if has_orders else None,
                    stage="dropoff") for at in range(100)]
    for phone in phones:
        send_all_but_the_last_piece(phone)
    return phones


def time_completing(phones):
    for phone in phones:
        phone.send(last_piece(phone))

    bystander, waits = new_phone(2, 0, 1), []
    for phone in phones:
        while True:
            began = time.monotonic()
            assert join(bystander)[0] == PROGRESS
            phone.hop()  # so that the next reply is to this packet
            kind, _ = wait_for_reply(phone, phone.open_packet())
            waits.append(time.monotonic() - began)
            if kind == FINISHED:
                break
            time.sleep(0.02)
        check_saved(phone)
    return max(waits)


def completing_plain_photos():
    return time_completing(nearly_complete_uploads(has_orders=False))


def completing_photos_of_orders():
    return time_completing(nearly_complete_uploads(has_orders=True))


def retaking_photos():
    retakes = [new_phone(1, 100 + first.transfer, 1, order=first.order)
               for first in nearly_complete_uploads(has_orders=True)]
    for phone in retakes:
        phone.take = 2
        phone.send(phone.open_packet())

    bystander, waits, ends_at = new_phone(2, 0, 1), [], time.monotonic() + 30
    while time.monotonic() < ends_at:
        began = time.monotonic()
        kind, _ = wait_for_reply(bystander, bystander.open_packet())
        waits.append(time.monotonic() - began)
        assert kind == CHALLENGE
        time.sleep(0.02)
    for phone in retakes:
        phone.hop()
        assert phone.ask()[:3] == (1, 2, phone.transfer)
    return max(waits)


for backlog in [completing_plain_photos, completing_photos_of_orders, retaking_photos]:
    with tempfile.TemporaryDirectory() as folder, contextlib.chdir(folder):
        with serving(log=subprocess.DEVNULL):
            longest = backlog()
    print(f"{backlog.__name__}: the longest wait for replies was {longest:.1f} s")
    assert longest < LONGEST_WAIT
