"""What the scripts here and in slow/ share: the built server, and phones that talk to it."""
import contextlib
import hashlib
import json
import os
import random
import socket
import subprocess
import sys
import time
from pathlib import Path

PROJECT = Path(__file__).resolve().parent.parent
sys.path.insert(0, str(PROJECT / "demo"))
from phone import Phone


def free_port():
    with socket.socket(socket.AF_INET, socket.SOCK_DGRAM) as probe:
        probe.bind(("127.0.0.1", 0))
        return probe.getsockname()[1]


# `stet test` sets these two variables. A script that's run by hand gets what `stet build` wrote.
PROGRAM = os.environ.get("PROGRAM") or PROJECT / "tmp" / "main"
SERVER = ("127.0.0.1", int(os.environ.get("PORT") or free_port()))
COURIERS = range(1, 41)


def key_of(courier):
    return hashlib.sha256(b"key %d" % courier).digest()


def new_phone(courier, transfer, size, loss=0.0, order=None, stage="dropoff"):
    photo = random.randbytes(size)
    return Phone(SERVER, courier, key_of(courier), transfer, photo, loss, order, stage)


class Server:
    def start(self, log=None):
        self.process = subprocess.Popen(
            [PROGRAM, "--listen", "%s:%d" % SERVER, "--couriers", "couriers",
             "--data", "data", "--photos", "photos"], stdout=subprocess.PIPE, stderr=log)
        assert self.process.stdout.readline().startswith(b"listening")

    def stop(self):
        self.process.terminate()
        assert self.process.wait(30) == 0

    def kill(self):
        self.process.kill()
        self.process.wait()


server = Server()


def write_keys(new_keys):
    """Writes the file of couriers. Those who aren't given a new key have their usual one."""
    with open("couriers", "w") as couriers:
        for courier in COURIERS:
            print(courier, new_keys.get(courier, key_of(courier)).hex(), file=couriers)


@contextlib.contextmanager
def serving(log=None):
    """Runs the server in the current folder."""
    write_keys({})
    server.start(log)
    try:
        yield
        server.stop()
    finally:
        server.kill()


def check_saved(phone):
    """Checks the photo's file, and returns its history."""
    name = f"photos/{phone.courier}/{phone.transfer}"
    with open(name + ".photo", "rb") as photo, open(name + ".json") as text:
        assert photo.read() == phone.photo
        history = json.load(text)
    assert sum(path["pieces"] for path in history["paths"]) == phone.piece_count
    return history


def recorded_files(order):
    """Returns each file in the order's record, with whether it's the latest."""
    with open(f"photos/orders/{order}.json") as text:
        return [(photo["file"], photo["latest"]) for photo in json.load(text)["photos"]]


def reply_to(phone, datagram, seconds=0):
    """Sends it once, and returns the next reply, or none. It waits for at least so many seconds."""
    phone.send(datagram)
    deadline = time.monotonic() + seconds
    while (reply := phone.receive()) is None and time.monotonic() < deadline:
        pass
    return reply


def send_next(phone, end):
    """Sends the open, or else the pieces before `end` that are due. Returns the reply's kind."""
    if phone.is_open:
        phone.send_pieces(end)
    else:
        phone.send(phone.open_packet())
    return phone.follow_reply()[0]


def send_part(phone, piece_count):
    """Opens the phone's upload or next take, and stops once so many pieces are acknowledged."""
    if phone.order is not None:
        phone.choose_take()
    while not phone.is_open or phone.first_missing < piece_count:
        send_next(phone, piece_count)


def send_all_but_the_last_piece(phone):
    send_part(phone, phone.piece_count - 1)


def last_piece(phone):
    return phone.piece_packet(phone.piece_count - 1)


def run(tests, *arguments):
    """Runs the tests in order, and gives each the same arguments."""
    for test in tests:
        began = time.monotonic()
        test(*arguments)
        print(f"{test.__name__}: {time.monotonic() - began:.1f} s")
