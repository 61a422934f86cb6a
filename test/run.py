#!/usr/bin/env python3
"""Runs the built server on real sockets, at its largest sizes. Behavior is in src/main.tests."""
import os
import select
import socket
import subprocess
import sys
import time
from concurrent.futures import ThreadPoolExecutor
from pathlib import Path

sys.dont_write_bytecode = True
from harness import (COURIERS, SERVER, check_saved, key_of, new_phone, recorded_files, reply_to,
                     run, send_part, server, serving, write_keys)
import phone as demo
from phone import ANSWER, CHALLENGE, LISTING, PROGRESS, Failed


def run_demo(courier, *arguments):
    """Returns the demo phone's exit code, its output and its errors."""
    Path("key").write_text(key_of(courier).hex())
    command = [sys.executable, demo.__file__, "%s:%d" % SERVER, str(courier), "key", *arguments]
    ended = subprocess.run(command, capture_output=True, text=True)
    return ended.returncode, ended.stdout, ended.stderr


def send_by_demo(courier, transfer, photo, order, stage):
    Path("photo").write_bytes(photo)
    return run_demo(courier, str(transfer), "photo", "--order", order, "--stage", stage)


def the_largest_photo_survives_hops_and_a_kill():
    phone = new_phone(1, 2**64 - 1, 16 << 20)
    with ThreadPoolExecutor() as pool:
        upload = pool.submit(phone.upload, hop_every=1000)
        while phone.first_missing < 8000 and not upload.done():
            time.sleep(0.005)
        server.kill()
        server.start()
        upload.result()
    assert sum(event["turn"] == "confirmed" for event in check_saved(phone)["events"]) >= 10


def many_couriers_hop_at_once_on_lossy_networks():
    phones = [new_phone(courier, 2, 300_000 + courier, loss=0.05) for courier in COURIERS]
    with ThreadPoolExecutor(len(phones)) as pool:
        list(pool.map(lambda phone: phone.upload(hop_every=50), phones))
    for phone in phones:
        check_saved(phone)


def an_address_that_never_answers_gets_at_most_three_times_its_bytes():
    phone, asker = new_phone(1, 3, 1025), new_phone(1, 0, 1, order=b"A")
    victim = socket.socket(socket.AF_INET, socket.SOCK_DGRAM)

    def check(datagrams):
        for datagram in datagrams:
            victim.sendto(datagram, SERVER)
        assert select.select([victim], [], [], 30)[0]
        sizes = []
        while select.select([victim], [], [], 0.5)[0]:
            sizes.append(len(victim.recv(2048)))
        assert len(sizes) <= len(datagrams)
        assert sum(sizes) <= 3 * sum(map(len, datagrams))

    for transfer in [30, 31]:  # so that the whole list is too large
        send_part(new_phone(1, transfer, 1), 0)
    for _ in range(2):  # before the photo is finished, and after
        check([phone.open_packet()])
        check([phone.piece_packet(1) for _ in range(50)])  # the smallest piece
        check([phone.packet(ANSWER, bytes(8)) for _ in range(50)])
        check([asker.ask_packet() for _ in range(50)])  # the smallest ask
        check([asker.list_packet(0) for _ in range(50)])
        phone.upload()


def a_long_history_counts_the_events_that_it_leaves_out():
    phone = new_phone(1, 4, 1)
    sockets = [phone.new_socket(), phone.new_socket()]
    for hop in range(5100):  # Each but the first abandons one trial and begins another.
        phone.socket = sockets[hop % 2]
        phone.send(phone.open_packet())
        phone.socket.settimeout(30)
        assert phone.socket.recv(2048)[1] == CHALLENGE
    phone.upload()
    history = check_saved(phone)
    assert len(history["events"]) == 10_000 and history["events_left_out"] == 200
    # The second address was confirmed only after the events had run out.
    paths = [(path["pieces"], path["confirmed"]) for path in history["paths"]]
    assert paths == [(0, False), (1, True)]


def the_demo_phone_carries_on_or_sends_the_next_take():
    order = "Z" * 32

    def check_demo(transfer, photo, line):
        assert send_by_demo(2, transfer, photo, order, "pickup") == (0, line + "\n", "")

    lost = new_phone(2, 10, 16 << 20, order=order.encode(), stage="pickup")
    lost.last_packet = 2**63  # far ahead of the clock that the next run starts from
    send_part(lost, 8000)
    for transfer in [11, 12]:  # while it's unfinished, and then once it's finished
        check_demo(transfer, lost.photo, "finished take 1, as transfer 10")

    send_part(new_phone(2, 13, 16 << 20, order=order.encode(), stage="pickup"), 16_383)
    check_demo(14, b"sharp", "finished take 3, as transfer 14")

    damaged = new_phone(2, 15, 10, order=order.encode(), stage="pickup")
    photo, damaged.photo = damaged.photo, bytes(10)
    try:
        damaged.upload()
    except Failed as failure:
        assert str(failure) == "refused: damaged"
    check_demo(16, photo, "finished take 5, as transfer 16")
    assert recorded_files(order) == [("2/10.photo", False), ("2/14.photo", False),
                                     ("2/16.photo", True)]


def the_demo_phone_sends_no_take_after_the_last():
    last = new_phone(19, 1, 2500, order=b"GF-8008")
    last.take = 255
    last.request(last.open_packet(), CHALLENGE)
    last.upload()
    assert send_by_demo(19, 2, bytes(2500), "GF-8008", "dropoff") == (
        1, "", "this order and stage have had their last take\n")
    assert send_by_demo(19, 2, last.photo, "GF-8008", "dropoff") == (
        0, "finished take 255, as transfer 1\n", "")


def many_couriers_retake_one_order_at_once_through_a_kill():
    def send_takes(courier):
        for transfer in range(20, 25):
            phone = new_phone(courier, transfer, 2500, loss=0.05, order=b"GF-1")
            phone.upload()
            assert (f"{courier}/{transfer}.photo", True) in recorded_files("GF-1")
            assert check_saved(phone)["take"] == transfer - 19

    with ThreadPoolExecutor(len(COURIERS)) as pool:
        results = pool.map(send_takes, COURIERS)
        for _ in range(6000):
            if os.path.exists("photos/orders/GF-1.json") and len(recorded_files("GF-1")) >= 60:
                break
            time.sleep(0.005)
        server.kill()
        server.start()
        list(results)
    assert recorded_files("GF-1") == [(f"{courier}/{transfer}.photo", transfer == 24)
                                      for courier in COURIERS for transfer in range(20, 25)]


def the_demo_phone_prints_the_longest_list():
    def check_demo(lines):
        assert run_demo(3, "--list", "--loss", "0.02") == (0, "".join(lines), "")

    check_demo([])
    phones = [new_phone(3, 2**64 - 100 + at, 1, order=b"%032d" % at) for at in range(99)]
    phones.append(new_phone(3, 2**64 - 1, 16 << 20))
    lines = []
    for phone in phones:
        send_part(phone, 0)
        label = f", order {phone.order.decode()}, dropoff, take 1" if phone.order else ""
        lines.append(f"transfer {phone.transfer}, packet {phone.last_packet}, "
                     f"size {len(phone.photo)}, SHA-256 {phone.digest.hex()}{label}\n")

    # The demo's own address isn't confirmed, so it gets one entry at a time, and this gets 12.
    confirmed = phones[-1]
    assert len(confirmed.request(confirmed.list_packet(0), LISTING)) == 1 + 12 * 87
    assert [entry[0] for entry in confirmed.list_uploads()] == [phone.transfer for phone in phones]
    check_demo(lines)


def an_upload_carries_on_under_a_new_key_and_not_the_old():
    phone, new_key = new_phone(18, 1, 2500), os.urandom(32)
    send_part(phone, 2)
    server.stop()
    write_keys({18: new_key})
    server.start()
    phone.hop()  # so that no earlier reply is waiting
    phone.send(phone.piece_packet(2))
    phone.send(phone.list_packet(0))
    assert not select.select([phone.socket], [], [], 1)[0]

    phone.key = new_key
    token = phone.request(phone.open_packet(), CHALLENGE)
    assert phone.request(phone.packet(ANSWER, token), PROGRESS) == bytes([0, 2]) + bytes(32)
    phone.upload()
    check_saved(phone)


with serving():
    run([the_largest_photo_survives_hops_and_a_kill,
         many_couriers_hop_at_once_on_lossy_networks,
         an_address_that_never_answers_gets_at_most_three_times_its_bytes,
         a_long_history_counts_the_events_that_it_leaves_out,
         the_demo_phone_carries_on_or_sends_the_next_take,
         the_demo_phone_sends_no_take_after_the_last,
         many_couriers_retake_one_order_at_once_through_a_kill,
         the_demo_phone_prints_the_longest_list,
         an_upload_carries_on_under_a_new_key_and_not_the_old])
