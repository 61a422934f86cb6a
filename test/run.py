#!/usr/bin/env python3
"""Runs the built server on real sockets, at its largest sizes. Behavior is in src/main.tests."""
import hashlib
import json
import os
import random
import select
import socket
import subprocess
import sys
import time
from concurrent.futures import ThreadPoolExecutor

sys.dont_write_bytecode = True
sys.path.insert(0, os.path.join(os.path.dirname(os.path.abspath(__file__)), "..", "demo"))
from phone import ANSWER, CHALLENGE, Phone

SERVER = ("127.0.0.1", int(os.environ["PORT"]))
COURIERS = range(1, 41)


def key_of(courier):
    return hashlib.sha256(b"key %d" % courier).digest()


def new_phone(courier, transfer, size, loss=0.0):
    return Phone(SERVER, courier, key_of(courier), transfer, random.randbytes(size), loss)


def start():
    global server
    server = subprocess.Popen(
        [os.environ["PROGRAM"], "--listen", "%s:%d" % SERVER, "--couriers", "couriers",
         "--data", "data", "--photos", "photos"], stdout=subprocess.PIPE)
    assert server.stdout.readline().startswith(b"listening")


def check_saved(phone):
    """Checks the photo's file, and returns its history."""
    name = f"photos/{phone.courier}/{phone.transfer}"
    with open(name + ".photo", "rb") as photo, open(name + ".json") as text:
        assert photo.read() == phone.photo
        history = json.load(text)
    assert sum(path["pieces"] for path in history["paths"]) == phone.piece_count
    return history


def the_largest_photo_survives_hops_and_a_kill():
    phone = new_phone(1, 2**64 - 1, 16 << 20)
    with ThreadPoolExecutor() as pool:
        upload = pool.submit(phone.upload, hop_every=1000)
        while phone.first_missing < 8000 and not upload.done():
            time.sleep(0.005)
        server.kill()
        server.wait()
        start()
        upload.result()
    assert sum(event["turn"] == "confirmed" for event in check_saved(phone)["events"]) >= 10


def many_couriers_hop_at_once_on_lossy_networks():
    phones = [new_phone(courier, 2, 300_000 + courier, loss=0.05) for courier in COURIERS]
    with ThreadPoolExecutor(len(phones)) as pool:
        list(pool.map(lambda phone: phone.upload(hop_every=50), phones))
    for phone in phones:
        check_saved(phone)


def an_address_that_never_answers_gets_at_most_three_times_its_bytes():
    phone = new_phone(1, 3, 1025)
    victim = socket.socket(socket.AF_INET, socket.SOCK_DGRAM)

    def check(datagrams):
        for datagram in datagrams:
            victim.sendto(datagram, SERVER)
        assert select.select([victim], [], [], 30)[0]
        sizes = []
        while select.select([victim], [], [], 0.5)[0]:
            sizes.append(len(victim.recv(2048)))
        assert len(sizes) <= len(datagrams)
        assert sum(sizes) <= 3 * sum(map(len, datagrams))

    for _ in range(2):  # before the photo is finished, and after
        check([phone.open_packet()])
        check([phone.piece_packet(1) for _ in range(50)])  # the smallest piece
        check([phone.packet(ANSWER, bytes(8)) for _ in range(50)])
        phone.upload()


def a_long_history_counts_the_events_that_it_leaves_out():
    phone = new_phone(1, 4, 1)
    sockets = [phone.new_socket(), phone.new_socket()]
    for hop in range(5100):  # Each but the first abandons one trial and begins another.
        phone.socket = sockets[hop % 2]
        phone.send(phone.open_packet())
        phone.socket.settimeout(30)
        assert phone.socket.recv(2048)[1] == CHALLENGE
    phone.upload()
    history = check_saved(phone)
    assert len(history["events"]) == 10_000 and history["events_left_out"] == 200
    # The second address was confirmed only after the events had run out.
    paths = [(path["pieces"], path["confirmed"]) for path in history["paths"]]
    assert paths == [(0, False), (1, True)]


with open("couriers", "w") as couriers:
    couriers.writelines(f"{courier} {key_of(courier).hex()}\n" for courier in COURIERS)
start()
try:
    for test in [the_largest_photo_survives_hops_and_a_kill,
                 many_couriers_hop_at_once_on_lossy_networks,
                 an_address_that_never_answers_gets_at_most_three_times_its_bytes,
                 a_long_history_counts_the_events_that_it_leaves_out]:
        began = time.monotonic()
        test()
        print(f"{test.__name__}: {time.monotonic() - began:.1f} s")
    server.terminate()
    assert server.wait(30) == 0
finally:
    server.kill()
