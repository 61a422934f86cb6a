#!/usr/bin/env python3
"""Floods the built server with copied packets, which needs no key, and times other couriers."""
import contextlib
import glob
import itertools
import multiprocessing
import socket
import sys
import time
from collections import namedtuple
from pathlib import Path

sys.dont_write_bytecode = True
from harness import SERVER, check_saved, new_phone, run, send_part, server, serving
from phone import ANSWER, CHALLENGE, LISTING

# How many copies are sent each second, and how many seconds an upload may take under them.
Pace = namedtuple("Pace", ["rate", "time_limit"])

transfers = itertools.count(1)


def new_socket():
    return socket.socket(socket.AF_INET, socket.SOCK_DGRAM)


def replay(datagrams, senders, rate, seconds):
    copies = zip(itertools.cycle(datagrams), itertools.cycle(senders))
    began, sent = time.monotonic(), 0
    while (elapsed := time.monotonic() - began) < seconds:
        if sent > rate * elapsed:
            time.sleep(0.0005)
            continue
        for datagram, sender in itertools.islice(copies, 50):
            sender.sendto(datagram, SERVER)
        sent += 50
    return sent


@contextlib.contextmanager
def flood(datagrams, senders, rate):
    stranger = multiprocessing.get_context("fork").Process(
        target=replay, args=(datagrams, senders, rate, 20))
    stranger.start()
    try:
        time.sleep(0.5)
        yield
    finally:
        stranger.kill()
        stranger.join()


def processor_time():
    threads = glob.glob(f"/proc/{server.process.pid}/task/*/schedstat")
    return sum(int(Path(thread).read_text().split()[0]) for thread in threads) / 1e9


def time_upload():
    phone, began = new_phone(14, next(transfers), 3 << 20), time.monotonic()
    phone.upload()
    check_saved(phone)
    return time.monotonic() - began


def open_100_uploads():
    """Gives courier 9 the longest list, and returns the phone whose packets are to be copied."""
    phones = [new_phone(9, at, 2500, order=b"%032d" % at) for at in range(100)]
    for phone in phones:
        send_part(phone, 1)
    return phones[-1]


def measure_pace(owner):
    """The rate is 100,000, unless the server can't easily keep up with so many copied asks."""
    before = processor_time()
    sent = replay([owner.ask_packet()], [new_socket()], 10_000, 1)
    rate = min(100_000, 0.5 * sent / (processor_time() - before))
    with flood([owner.ask_packet()], [new_socket()], rate):
        time_limit = max(3, 3 * time_upload())
    print(f"{rate:.0f} copies a second, and {time_limit:.1f} s for 3 MiB")
    return Pace(rate, time_limit)


def check_flood(pace, datagrams, senders):
    with flood(datagrams, senders, pace.rate):
        assert time_upload() < pace.time_limit
        phone, began = new_phone(9, 0, 1), time.monotonic()
        assert phone.request(phone.list_packet(0), LISTING)[0] == 100
        assert time.monotonic() - began < 3


def a_copied_list_stalls_nobody(owner, pace):
    check_flood(pace, [owner.list_packet(0)], [new_socket()])


def nor_does_any_other_kind_of_copy(owner, pace):
    done, refused = new_phone(8, 1, 10), new_phone(9, 100, 10)
    done.upload()
    for datagram in [owner.open_packet(), owner.piece_packet(0), owner.packet(ANSWER, bytes(8)),
                     done.open_packet(), refused.open_packet()]:
        check_flood(pace, [datagram], [new_socket()])


def nor_do_many_lists_or_many_addresses(owner, pace):
    for datagrams in [[owner.list_packet(0)], [owner.list_packet(at % 10) for at in range(5000)]]:
        check_flood(pace, datagrams, [new_socket() for _ in range(499)])

        # The phone's own address may be forged, and it gets the longest replies.
        owner.hop()
        owner.send(owner.packet(ANSWER, owner.request(owner.open_packet(), CHALLENGE)))
        check_flood(pace, datagrams, [owner.socket])


def main():
    owner = open_100_uploads()
    run([a_copied_list_stalls_nobody,
         nor_does_any_other_kind_of_copy,
         nor_do_many_lists_or_many_addresses], owner, measure_pace(owner))


with serving():
    main()
