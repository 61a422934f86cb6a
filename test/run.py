#!/usr/bin/env python3
"""Runs the built server on real sockets, at its largest sizes. Behavior is in src/main.tests."""
import os
import select
import socket
import subprocess
import sys
import time
from concurrent.futures import ThreadPoolExecutor

sys.dont_write_bytecode = True
from harness import (COURIERS, SERVER, check_saved, key_of, new_phone, recorded_files, run,
                     send_part, server, serving)
import phone as demo
from phone import ANSWER, CHALLENGE, LISTING, Failed


def the_largest_photo_survives_hops_and_a_kill():
    phone = new_phone(1, 2**64 - 1, 16 << 20)
    with ThreadPoolExecutor() as pool:
        upload = pool.submit(phone.upload, hop_every=1000)
        while phone.first_missing < 8000 and not upload.done():
            time.sleep(0.005)
        server.kill()
        server.start()
        upload.result()
    assert sum(event["turn"] == "confirmed" for event in check_saved(phone)["events"]) >= 10


def many_couriers_hop_at_once_on_lossy_networks():
    phones = [new_phone(courier, 2, 300_000 + courier, loss=0.05) for courier in COURIERS]
    with ThreadPoolExecutor(len(phones)) as pool:
        list(pool.map(lambda phone: phone.upload(hop_every=50), phones))
    for phone in phones:
        check_saved(phone)


def an_address_that_never_answers_gets_at_most_three_times_its_bytes():
    phone, asker = new_phone(1, 3, 1025), new_phone(1, 0, 1, order=b"A")
    victim = socket.socket(socket.AF_INET, socket.SOCK_DGRAM)

    def check(datagrams):
        for datagram in datagrams:
            victim.sendto(datagram, SERVER)
        assert select.select([victim], [], [], 30)[0]
        sizes = []
        while select.select([victim], [], [], 0.5)[0]:
            sizes.append(len(victim.recv(2048)))
        assert len(sizes) <= len(datagrams)
        assert sum(sizes) <= 3 * sum(map(len, datagrams))

    for transfer in [30, 31]:  # so that the whole list is too large
        send_part(new_phone(1, transfer, 1), 0)
    for _ in range(2):  # before the photo is finished, and after
        check([phone.open_packet()])
        check([phone.piece_packet(1) for _ in range(50)])  # the smallest piece
        check([phone.packet(ANSWER, bytes(8)) for _ in range(50)])
        check([asker.ask_packet() for _ in range(50)])  # the smallest ask
        check([asker.list_packet(0) for _ in range(50)])
        phone.upload()


def a_long_history_counts_the_events_that_it_leaves_out():
    phone = new_phone(1, 4, 1)
    sockets = [phone.new_socket(), phone.new_socket()]
    for hop in range(5100):  # Each but the first abandons one trial and begins another.
        phone.socket = sockets[hop % 2]
        phone.send(phone.open_packet())
        phone.socket.settimeout(30)
        assert phone.socket.recv(2048)[1] == CHALLENGE
    phone.upload()
    history = check_saved(phone)
    assert len(history["events"]) == 10_000 and history["events_left_out"] == 200
    # The second address was confirmed only after the events had run out.
    paths = [(path["pieces"], path["confirmed"]) for path in history["paths"]]
    assert paths == [(0, False), (1, True)]


def the_demo_phone_carries_on_or_sends_the_next_take():
    order = "Z" * 32

    def run_demo(transfer, photo):
        with open("key", "w") as key, open("photo", "wb") as file:
            key.write(key_of(2).hex())
            file.write(photo)
        return subprocess.check_output(
            [sys.executable, demo.__file__, "%s:%d" % SERVER, "2", "key", str(transfer), "photo",
             "--order", order, "--stage", "pickup"], text=True)

    lost = new_phone(2, 10, 16 << 20, order=order.encode(), stage="pickup")
    lost.last_packet = 2**63  # far ahead of the clock that the next run starts from
    send_part(lost, 8000)
    for transfer in [11, 12]:  # while it's unfinished, and then once it's finished
        assert run_demo(transfer, lost.photo) == "finished take 1, as transfer 10\n"

    send_part(new_phone(2, 13, 16 << 20, order=order.encode(), stage="pickup"), 16_383)
    assert run_demo(14, b"sharp") == "finished take 3, as transfer 14\n"

    damaged = new_phone(2, 15, 10, order=order.encode(), stage="pickup")
    photo, damaged.photo = damaged.photo, bytes(10)
    try:
        damaged.upload()
    except Failed as failure:
        assert str(failure) == "refused: damaged"
    assert run_demo(16, photo) == "finished take 5, as transfer 16\n"
    assert recorded_files(order) == [("2/10.photo", False), ("2/14.photo", False),
                                     ("2/16.photo", True)]


def many_couriers_retake_one_order_at_once_through_a_kill():
    def send_takes(courier):
        for transfer in range(20, 25):
            phone = new_phone(courier, transfer, 2500, loss=0.05, order=b"GF-1")
            phone.upload()
            assert (f"{courier}/{transfer}.photo", True) in recorded_files("GF-1")
            assert check_saved(phone)["take"] == transfer - 19

    with ThreadPoolExecutor(len(COURIERS)) as pool:
        results = pool.map(send_takes, COURIERS)
        for _ in range(6000):
            if os.path.exists("photos/orders/GF-1.json") and len(recorded_files("GF-1")) >= 60:
                break
            time.sleep(0.005)
        server.kill()
        server.start()
        list(results)
    assert recorded_files("GF-1") == [(f"{courier}/{transfer}.photo", transfer == 24)
                                      for courier in COURIERS for transfer in range(20, 25)]


def the_demo_phone_prints_the_longest_list():
    def run_demo():
        with open("key", "w") as key:
            key.write(key_of(3).hex())
        return subprocess.check_output(
            [sys.executable, demo.__file__, "%s:%d" % SERVER, "3", "key", "--list", "--loss", "0.02"],
            text=True).splitlines()

    assert run_demo() == []
    phones = [new_phone(3, 2**64 - 100 + at, 1, order=b"%032d" % at) for at in range(99)]
    phones.append(new_phone(3, 2**64 - 1, 16 << 20))
    lines = []
    for phone in phones:
        send_part(phone, 0)
        label = f", order {phone.order.decode()}, dropoff, take 1" if phone.order else ""
        lines.append(f"transfer {phone.transfer}, packet {phone.last_packet}, "
                     f"size {len(phone.photo)}, SHA-256 {phone.digest.hex()}{label}")

    # The demo's own address isn't confirmed, so it gets one entry at a time, and this gets 12.
    confirmed = phones[-1]
    assert len(confirmed.request(confirmed.list_packet(0), LISTING)) == 1 + 12 * 87
    assert [entry[0] for entry in confirmed.list_uploads()] == [phone.transfer for phone in phones]
    assert run_demo() == lines


with serving():
    run([the_largest_photo_survives_hops_and_a_kill,
         many_couriers_hop_at_once_on_lossy_networks,
         an_address_that_never_answers_gets_at_most_three_times_its_bytes,
         a_long_history_counts_the_events_that_it_leaves_out,
         the_demo_phone_carries_on_or_sends_the_next_take,
         many_couriers_retake_one_order_at_once_through_a_kill,
         the_demo_phone_prints_the_longest_list])
