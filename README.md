# Uploads from a moving scooter
This is a UDP server for couriers who upload delivery photos while their phones hop between networks. It recognizes an upload by its transfer number, so it keeps accepting the photo's pieces from a new address. It moves its replies there only once that address has answered a challenge, which makes the address *confirmed*.

Each finished photo is saved with a history of the paths that it used. A photo can also be filed under an order, where dispatch can find it and its courier can retake it.

## Trying it
You need `stet` and Python 3. Run all of these commands in one shell, starting at the project's top.

First build the server, give courier 7 a key, and start the server in a scratch folder. It warns that it has no data and no backup, as you'd expect on a first run, and prints `listening on 127.0.0.1:9000`.

```sh
stet build
project=$PWD
cd "$(mktemp -d)"
python3 -c 'import secrets; print(secrets.token_hex(32))' > key
echo "7 $(cat key)" > couriers
"$project/tmp/main" --listen 127.0.0.1:9000 --couriers couriers --data data --photos photos &
```

Then have the demo phone upload a made-up photo as transfer 42. The phone loses 5% of its datagrams, and changes its address about every 100 pieces.

```sh
phone() { python3 "$project/demo/phone.py" 127.0.0.1:9000 7 key "$@"; }
head -c 300000 /dev/urandom > doorstep.jpg
phone 42 doorstep.jpg --hop-every 100 --loss 0.05
cmp doorstep.jpg photos/7/42.photo && cat photos/7/42.json
```

Within a few seconds, the phone prints `finished`. The saved photo is the same as the original, so the last line prints its history, which usually has three paths.

Lastly, upload the photo under an order, and stop the server.

```sh
phone 43 doorstep.jpg --order GF-1001 --stage dropoff
cat photos/orders/GF-1001.json
phone --list
kill $!
```

The phone prints `finished take 1, as transfer 43`, and the order's record lists `7/43.photo`. The `--list` prints nothing, because the courier has no unfinished upload.

With an order, the demo phone first asks for the highest take. If that's this same photo, finished or not, it carries on under that take's transfer number. Otherwise it sends the next take, under the number that you gave, which has to be unused.

## What's proved, and what's only tested
The server's three main promises are proved.

1. **An unconfirmed address never receives more than three times the bytes that it sent.** No datagram is answered twice. Only acknowledgments and lists may go over that limit, and only to an address that's still confirmed as they're sent.
2. **A late packet from an old address never drags the transfer back.** Acknowledgments only ever move to the sender of the newest packet, even after a restart.
3. **Changing paths never discards an acknowledged piece.** A good piece is accepted from any address, and is kept unchanged until its transfer has ended. An acknowledgment names exactly the stored pieces, and nothing is sent about a change until that change is on disk. This proof, like the others about stored data, trusts the storage library and assumes that the data folder is as the server left it. It's only tested that pieces survive crashes, power cuts and bad disks, and that an acknowledgment is sent just when one is due.

These other rules are proved too, as far as each row says.

| What's proved | What isn't |
|-|-|
| An address that a phone moves to is challenged, and is confirmed only by echoing its own random token within 10 s. Acknowledgments then move there, and it stays confirmed for only 30 s of silence. | It's only tested that every request is handled, and that each reply goes to its own sender. Keeping a token or a list from other people depends on that. |
| A request counts only if its courier signed it. Until its transfer ends, it's refused only for the protocol's reasons. It changes only its own transfer, and a take that it ends. | Reading the file of keys is only tested, and so are the codes in replies. Nothing proves that HMAC can't be forged. |
| An ask, a list or a refused request changes nothing, and its answer is true of what's stored. | It's only tested that these are answered on a full, failing or stuck disk, and that floods and unreadable data hold up no other request. |
| An upload is dropped only if it's incomplete, and has been retaken or silent for three days. How a transfer ended never changes. | It's only tested that abandoned and retaken uploads get cleared away, and that the server won't start without the data that remembers them. |
| A photo is its pieces in order, and is written only if they match its SHA-256. It counts as saved only once it's on disk with its history. A phone hears `finished` only for a transfer that ended so. | The libraries that queue this work and carry it between threads are trusted. It's only tested that the work gets done and is recorded truly, that the SHA-256 is stored as given, and that the files' names and JSON are right. |
| A history counts each piece once, for the address that it first came from. | Its events are only tested, and so is which paths it calls confirmed. |
| A new take is higher than any before it, and ends an earlier one that's incomplete. A photo is filed under its order after it's saved and before it's finished. A record lists just the photos that were filed when it was made, and counts as written only once it's on disk. | It's only tested that `finished` comes after the record, and that an older record never replaces a newer one. So are the record's sorting and its `latest`. |
| A list counts just its courier's unfinished uploads. It has at least one entry if there is any, and skips none up to its last. | It's only tested that a confirmed address gets all 12 entries, and that going on shows each upload once while others begin and end. |

## Running a server
The server needs four flags, and stops on SIGTERM.

| Flag | What it names |
|-|-|
| `--listen` | Phones send their datagrams to this host and port. |
| `--couriers` | This file has a line for each courier who may upload, with a number and a key of 64 hex digits. It's read at startup. |
| `--data` | This folder holds the server's data, so uploads carry on after a restart or an upgrade. A release from before orders won't start on data that has them. |
| `--photos` | This folder gets the finished photos, their histories and the orders' records. |

| Exit code | What happened |
|-|-|
| 0 | It was stopped by SIGTERM. |
| 1 | It failed for a reason that isn't below, such as a port that's in use. |
| 2 | A flag or the file of couriers is bad or missing, or the data is missing. |
| 3 | Another server is using the data. |
| 4 | It found the data damaged as it started. |

### Warnings
**Keep the data and back it up, even when no upload is unfinished.** It's all that remembers which transfer numbers and takes have been used, and which photos each order's record lists. If the data folder is missing or has no data, and the folder of photos has any photo, history or record, the server exits with 2. Restore the data, or use a new folder of photos. An older copy of the data, or another server's, may go unnoticed, and the server can then overwrite photos and records that it doesn't know of.

**Repair damaged data promptly.** A request that needs data which can't be read gets no reply and changes nothing. The log says so, and names the file. Other requests are answered as usual, and so is that one once the disk can be read again. But damage that stays can leave an upload stuck, and in the end stops new pieces for every courier. So stop the server, and restore that file from a backup.

**Don't leave the server down, or its disk full or failing.** That time counts toward the three days after which a silent upload is dropped, and so does a clock that jumps ahead. On such a disk, what can't be saved gets no reply. Requests that save nothing, such as an ask, a list or the open of a finished photo, are still answered from what's stored.

**Don't put links in the folder of photos.** If a folder inside it is a link to somewhere outside, its uploads never finish. The whole folder can be a link.

### The folder of photos
`COURIER/TRANSFER.photo` is a finished photo, and `COURIER/TRANSFER.json` is its history, which ends when the photo is saved. A history lists the `paths`, each with its `address`, how many `pieces` came that way first, and whether it was `confirmed`. Then come the `events`, each with a time, an address and one of the [turns](#how-the-path-changes). If the photo has an order, its history has `order`, `stage` and `take` too.

After 10,000 events, the rest are only counted, in `events_left_out`. The next 10,000 confirmations still show in `paths`, but a path that's first confirmed after those is listed as `confirmed: false`.

`orders/ORDER.json` is an order's record. It lists the order's saved photos from all couriers, by stage (`pickup` before `dropoff`), courier and take. `latest` marks each courier's highest saved take of each stage. Apart from spacing, it looks like this:

    {"order":"GF-1001","photos":[{"courier":7,"stage":"dropoff","take":1,"file":"7/42.photo","latest":true}]}

## The protocol
Numbers are big-endian. Every datagram, in either direction, is:

    'S' | kind (1 byte) | courier (4) | transfer number (8) | packet number (8) | body | tag (16)

The tag is the first half of the HMAC-SHA-256 of all that's before it, under the courier's key. A datagram that's malformed, is over 1,200 bytes or has a wrong tag is ignored.

| Kind | From | Body |
|-|-|-|
| 0x01 open | phone | The photo's size (4), from 1 byte to 16 MiB, and its SHA-256 (32) |
| 0x02 piece | phone | Its index (2), from 0, and its 1,024 bytes. The last has what's left |
| 0x03 answer | phone | A challenge's token (8) |
| 0x04 open a take | phone | As for `open`, and then the stage (1), which is 1 for pickup or 2 for dropoff, the take (1), from 1 to 255, and the order, which is 1 to 32 of A–Z, 0–9 and `-` |
| 0x05 ask | phone | A stage (1) and an order. Its transfer and packet numbers can be anything |
| 0x06 list | phone | The lowest transfer number that's wanted (8). Its own transfer and packet numbers can be anything |
| 0x81 progress | server | The first missing index (2), and a bit for each of the 256 pieces from there (32), lowest bit first |
| 0x82 challenge | server | A token (8) |
| 0x83 finished | server | The photo's SHA-256 (32) |
| 0x84 refused | server | Why (1): 1 the transfer isn't open, 2 its number was opened with another photo, order, stage or take, or by the other kind of open, 3 bad size, 4 the courier has 100 unfinished uploads, 5 bad piece, 6 the pieces don't match the SHA-256, 7 expired, 8 bad stage, take or order, 9 the take isn't higher than an earlier one, or a retake has ended it |
| 0x85 status | server | Of this courier's highest take: its state (1), take (1), transfer number (8), highest packet number accepted (8), size (4) and SHA-256 (32). The state is 1 unfinished, 2 finished, 3 damaged or 4 expired. The packet number is 0 once the transfer has ended. With no take, all 54 bytes are zero |
| 0x86 listing | server | How many of this courier's unfinished uploads have that number or a higher one (1), and entries for the first 12, lowest first. An entry is the transfer number (8), highest packet number accepted (8), size (4), SHA-256 (32), stage (1), take (1), the order's length (1) and the order. For a plain upload, the stage, take and length are 0 |

Reason 8 comes before all others, and 9 just before 4.

### Uploading
Progress goes by the confirmed path, with the newest packet's number. The other replies go to the sender of the packet that they answer, with its number. The server never repeats anything by itself, so a phone has to:
1. Choose a transfer number that it has never used, and repeat `open` until it gets `progress`.
2. Send pieces, only among the 256 from the first that's missing, and repeat those that aren't acknowledged.
3. Answer each challenge, from the address that it's using now.
4. Once all are acknowledged, repeat `open` until it gets `finished` with its photo's SHA-256. Only then may it delete the photo.
5. Give every datagram, even a repeat, a higher packet number than the last, starting above 0. That includes after the app restarts.

Takes count separately for each courier, order and stage. A new transfer's take has to be higher than any that was accepted before. Accepting it ends an earlier take that's incomplete, while one that has all its pieces is still saved.

### Asking and listing
An app that has lost its records can `ask`, and then repeat that take's open with a higher packet number than the status gives. Or it can `list` its unfinished uploads, which include those that have all their pieces but haven't ended. If the count is more than the entries, it lists again from the number after the last entry's.

**An address that isn't confirmed gets only the first entry,** with the whole count, since two would be more than three times a list's 46 bytes. An address gets 12 if it's still confirmed for any of that courier's unfinished uploads when the reply is sent. So a phone has to go by the count, and not by whether it got 12. To get the rest sooner, it can repeat the open of an upload that it has found, and answer the challenge.

In a flood, a list that has come before, from any address, may get no reply. One with new numbers always does, so a phone that repeats a list should give it a new packet number.

### How the path changes
Each packet has a number. It's *new* if that's higher than any before it in its transfer, and otherwise it's *late*. Pieces are kept either way, but only a new packet says where the phone is.

| What arrives | What happens | Turn |
|-|-|-|
| A new packet from an unconfirmed address | That address is sent a challenge, and again for each new packet. Acknowledgments stay on the old path | `challenged` |
| The challenge's token, from that address, within 10 s | Acknowledgments move there | `confirmed` |
| A new packet from elsewhere, or after those 10 s | The challenge no longer counts | `abandoned` |
| A new packet on the current path during a challenge, or on the previous path | Acknowledgments go there, with no challenge | `returned` |
| A late packet from an old address | The path stays as it is | |

Only the current path and the previous one are confirmed. Each stays so for 30 s after its answer or its last new packet, or until the server restarts.

## What it leaves out
- Photos are signed but not encrypted, and the SHA-256 library hasn't had a cryptographer's review.
- Someone who can read a phone's packets, and get a copy of each to the server first, can hold up its acknowledgments for as long as they keep that up. Their address is then in the history, with the pieces that they copied, and is confirmed if they pass their challenge on to the phone and copy its answer. They can't change or remove a piece.
- Someone who has copied an ask can send it again, and hear of that courier's highest take of that order and stage.
- Someone who has copied a list can send it again, and hear that courier's count and first unfinished upload from that number. By forging the phone's confirmed address, they can have the phone sent the whole reply, of up to 1,083 bytes.
- A copy of an open that was refused for the limit of 100 can open its transfer later. It then counts as any other open, so it ends a lower take that's incomplete.
- A call that hangs in the folder of photos holds up no reply, but it keeps its place among the four photos or four records that are written at a time. Once those are all taken, the rest wait. SIGTERM still stops the server, though the system may keep its process until the call returns.
- There's no limit on a sender's pace, or on a courier's finished photos. Backing off on a crowded network is the phone's job. A flood of copies of one packet needs no key, and slows the other uploads. It does so far more if that request needs data which can't be read, since each copy is tried and logged.

## The code
| Files in src/ | What they do |
|-|-|
| main, folders | They start and stop the server, and see what its folders already hold. |
| talk, copies | They receive and sort requests, and thin out copied lists. |
| judging, saving | They answer requests, without a change to the data or after one. |
| sending, logging | They send the replies, and log the requests that get none. |
| wire, couriers, transfer, order | They have the packets, their tags and the types that they carry. |
| state | It has the stored tables and their rules. |
| requests, takes, lists, ending | They have what each request does to the tables, and how a transfer ends. |
| promises | It says what a request may do, for the claims in requests. |
| route, progress | They decide where replies go, and track which pieces have arrived. |
| delivery, recording, writers | They save photos and records in the background, on threads of their own. |
| layout, history, record | They give the names and contents of the files in the folder of photos. |

`stet prove` proves the claims, and `stet test --scripts` runs the tests. As it runs, the server also checks each change against the rules in state.stet, and the order of the steps that end a transfer.

- **src/scenes/** has a file of tests for each subject, which run the whole server on a simulated network, disk and clock. Two of them compare it with plain models. Their phone, the models and the shared helpers are in **src/support/**. A module's own tests are beside it.
- **test/** has scripts for the built server, which share harness.py. run.py tries the largest sizes, many couriers and the demo phone. disks.py, which needs strace, gives it disks that are damaged, fail or hang. floods.py times it under floods of copied packets.
- **slow/backlog.py** is run by hand, and times the replies while 100 of the largest photos are saved or retaken.
