#!/usr/bin/env python3
"""Uploads a photo as a courier's phone would, hopping to a new address as it goes.

With --list, it prints the courier's unfinished uploads instead.
"""
import argparse
import hashlib
import hmac
import os
import random
import socket
import struct
import sys
import time
from pathlib import Path

OPEN, PIECE, ANSWER, OPEN_TAKE, ASK, LIST = 0x01, 0x02, 0x03, 0x04, 0x05, 0x06
PROGRESS, CHALLENGE, FINISHED, REFUSED, STATUS, LISTING = 0x81, 0x82, 0x83, 0x84, 0x85, 0x86
REFUSALS = {1: "unknown", 2: "conflict", 3: "bad size", 4: "too many", 5: "bad piece",
            6: "damaged", 7: "expired", 8: "bad order, stage or take", 9: "superseded"}
STAGES = {"pickup": 1, "dropoff": 2}
STAGE_NAMES = {code: name for name, code in STAGES.items()}
STATES = {0: None, 1: "unfinished", 2: "finished", 3: "damaged", 4: "expired"}
HEADER, STATUS_BODY = struct.Struct(">cBIQQ"), struct.Struct(">BBQQI32s")
LIST_ENTRY = struct.Struct(">QQI32sBBB")  # and then the order
PIECE_SIZE, WINDOW, TAG_SIZE = 1024, 256, 16
MAX_IN_FLIGHT, RESEND_AFTER, GIVE_UP_AFTER = 64, 0.3, 60


class Failed(Exception):
    pass


def read_entries(rest):
    entries = []
    while rest:
        *fields, order_size = LIST_ENTRY.unpack_from(rest)
        end = LIST_ENTRY.size + order_size
        entries.append((*fields, rest[LIST_ENTRY.size:end].decode()))
        rest = rest[end:]
    return entries


class Phone:
    def __init__(self, server, courier, key, transfer, photo, loss=0.0, order=None, stage=None):
        self.server, self.courier, self.key = server, courier, key
        self.transfer, self.photo, self.loss = transfer, photo, loss
        self.order, self.stage, self.take = order, stage, None  # none for a plain upload
        self.digest = hashlib.sha256(photo).digest()
        self.piece_count = -(-len(photo) // PIECE_SIZE)
        self.first_missing, self.ahead = 0, set()  # what has been acknowledged
        self.in_flight = {}  # when each piece was last sent
        self.is_open = False
        # Starting from the clock keeps the numbers rising if the app is restarted.
        self.last_packet = time.time_ns() // 1000
        self.socket = self.new_socket()

    def new_socket(self):
        family = socket.AF_INET6 if ":" in self.server[0] else socket.AF_INET
        return socket.socket(family, socket.SOCK_DGRAM)

    def hop(self):
        """Takes a new address. Whatever is on its way to the old one is lost."""
        old, self.socket = self.socket, self.new_socket()
        old.close()

    def tag(self, signed):
        return hmac.digest(self.key, signed, "sha256")[:TAG_SIZE]

    def packet(self, kind, body):
        self.last_packet += 1
        signed = HEADER.pack(b"S", kind, self.courier, self.transfer, self.last_packet) + body
        return signed + self.tag(signed)

    def open_packet(self):
        body = struct.pack(">I", len(self.photo)) + self.digest
        if self.order is None:
            return self.packet(OPEN, body)
        return self.packet(OPEN_TAKE, body + bytes([STAGES[self.stage], self.take]) + self.order)

    def ask_packet(self):
        return self.packet(ASK, bytes([STAGES[self.stage]]) + self.order)

    def list_packet(self, lowest):
        return self.packet(LIST, struct.pack(">Q", lowest))

    def piece_packet(self, index):
        start = index * PIECE_SIZE
        return self.packet(PIECE, struct.pack(">H", index) + self.photo[start:start + PIECE_SIZE])

    def send(self, datagram):
        if random.random() >= self.loss:
            self.socket.sendto(datagram, self.server)

    def receive(self, to_packet=None):
        """Returns the kind and body of the next reply, or none if the server is silent."""
        self.socket.settimeout(RESEND_AFTER)
        while True:
            try:
                datagram = self.socket.recv(2048)
            except socket.timeout:
                return None
            signed, tag = datagram[:-TAG_SIZE], datagram[-TAG_SIZE:]
            if hmac.compare_digest(tag, self.tag(signed)) and random.random() >= self.loss:
                _, kind, _, transfer, packet = HEADER.unpack_from(signed)
                if transfer == self.transfer and kind >= PROGRESS and to_packet in (None, packet):
                    return kind, signed[HEADER.size:]

    def request(self, datagram, reply_kind):
        """Repeats the datagram that was built last, and returns the body of its reply."""
        began_at = time.monotonic()
        while time.monotonic() - began_at < GIVE_UP_AFTER:
            self.send(datagram)
            # A reply doesn't repeat its question, so only its numbers say what it's about.
            kind, body = self.receive(to_packet=self.last_packet) or (None, b"")
            if kind == REFUSED:
                raise Failed("refused: " + REFUSALS[body[0]])
            if kind == reply_kind:
                return body
        raise Failed("the server doesn't answer")

    def ask(self):
        """Returns the fields of this courier's highest take of the order and stage."""
        return STATUS_BODY.unpack(self.request(self.ask_packet(), STATUS))

    def list_uploads(self):
        """Returns the fields of each of this courier's unfinished uploads, lowest number first."""
        uploads = []
        while True:
            body = self.request(self.list_packet(uploads[-1][0] + 1 if uploads else 0), LISTING)
            entries = read_entries(body[1:])
            uploads += entries
            if body[0] == len(entries):
                return uploads

    def choose_take(self):
        """Carries on with the highest take if that's this photo, and otherwise picks the next."""
        state, take, transfer, packet, size, digest = self.ask()
        is_this_photo = (size, digest) == (len(self.photo), self.digest)
        if is_this_photo and STATES[state] in ("unfinished", "finished"):
            self.take, self.transfer = take, transfer
            self.last_packet = max(self.last_packet, packet)
        elif take == 255:
            raise Failed("this order and stage have had their last take")
        else:
            self.take = take + 1

    def note_progress(self, body):
        first, bits = struct.unpack_from(">H", body)[0], int.from_bytes(body[2:], "little")
        self.is_open = True
        self.first_missing = max(self.first_missing, first)
        self.ahead |= {first + at for at in range(bits.bit_length()) if bits >> at & 1}
        self.ahead = {index for index in self.ahead if index >= self.first_missing}
        self.in_flight = {index: at for index, at in self.in_flight.items()
                          if index >= self.first_missing and index not in self.ahead}

    def follow_reply(self):
        """Returns the next reply's kind and body. It answers a challenge, and notes progress."""
        kind, body = self.receive() or (None, b"")
        if kind == CHALLENGE:
            self.send(self.packet(ANSWER, body))
        if kind == PROGRESS:
            self.note_progress(body)
        return kind, body

    def send_pieces(self, end):
        """Sends the pieces before `end` that are new or overdue, and none that's acknowledged."""
        now = time.monotonic()
        for index in range(self.first_missing, min(self.first_missing + WINDOW, end)):
            if index in self.in_flight:
                is_due = now - self.in_flight[index] >= RESEND_AFTER
            else:
                is_due = index not in self.ahead and len(self.in_flight) < MAX_IN_FLIGHT
            if is_due:
                self.in_flight[index] = now
                self.send(self.piece_packet(index))

    def upload(self, hop_every=None):
        """Returns once the photo is finished. It hops each time that so many pieces are in."""
        if self.order is not None:
            self.choose_take()
        hopped_at, heard_at = 0, time.monotonic()
        self.send(self.open_packet())
        while time.monotonic() - heard_at < GIVE_UP_AFTER:
            kind, body = self.follow_reply()
            if kind is not None:
                heard_at = time.monotonic()
            if kind == FINISHED and body == self.digest:
                return
            if kind == REFUSED:
                raise Failed("refused: " + REFUSALS[body[0]])
            acknowledged = self.first_missing + len(self.ahead)
            if hop_every and hopped_at + hop_every <= acknowledged < self.piece_count:
                hopped_at = acknowledged
                self.hop()
            if self.is_open and self.first_missing < self.piece_count:
                self.send_pieces(self.piece_count)
            elif kind is None:
                self.send(self.open_packet())
        raise Failed("the server doesn't answer")


def print_uploads(phone):
    for transfer, packet, size, digest, stage, take, order in phone.list_uploads():
        line = f"transfer {transfer}, packet {packet}, size {size}, SHA-256 {digest.hex()}"
        print(f"{line}, order {order}, {STAGE_NAMES[stage]}, take {take}" if order else line)


def send_photo(phone, hop_every):
    phone.upload(hop_every)
    if phone.order is None:
        print("finished")
    else:
        print(f"finished take {phone.take}, as transfer {phone.transfer}")


def main():
    parser = argparse.ArgumentParser(description=__doc__)
    parser.add_argument("server", help="HOST:PORT")
    parser.add_argument("courier", type=int)
    parser.add_argument("key_file", help="a file with the courier's key, in hex")
    parser.add_argument("transfer", type=int, nargs="?", help="an unused number, for a new transfer")
    parser.add_argument("photo", nargs="?")
    parser.add_argument("--list", action="store_true", help="in place of a transfer and a photo")
    parser.add_argument("--order", type=os.fsencode, help="the order's code, as in GF-1001")
    parser.add_argument("--stage", choices=STAGES)
    parser.add_argument("--hop-every", type=int, metavar="PIECES")
    parser.add_argument("--loss", type=float, default=0.0, help="the share of datagrams to drop")
    args = parser.parse_intermixed_args()
    if args.list and (args.transfer, args.order, args.stage, args.hop_every) != (None,) * 4:
        parser.error("--list sends no photo")
    if not args.list and args.photo is None:
        parser.error("give a transfer and a photo, or --list")
    if (args.order is None) != (args.stage is None):
        parser.error("--order and --stage go together")
    host, port = args.server.rsplit(":", 1)
    server, key = (host.strip("[]"), int(port)), bytes.fromhex(Path(args.key_file).read_text())
    try:
        if args.list:
            print_uploads(Phone(server, args.courier, key, 0, b"", args.loss))
        else:
            photo = Path(args.photo).read_bytes()
            send_photo(Phone(server, args.courier, key, args.transfer, photo, args.loss, args.order,
                             args.stage), args.hop_every)
    except Failed as failure:
        sys.exit(str(failure))


if __name__ == "__main__":
    main()
