# Uploads from a moving scooter
A UDP server that keeps couriers' photo uploads alive as their phones change network addresses. It recognizes an upload by its transfer number, keeps accepting its pieces from a new address, and moves its replies there only once that address has answered a challenge. Each finished photo is saved with a history of the paths that it used. A photo can be filed under an order, where dispatch can find it and its courier can retake it.

## Running it
`stet build` writes the server to tmp/main. This gives courier 7 a key, starts the server, and has a demo phone upload a photo over a lossy network, changing its address about every 100 pieces:

    mkdir -p run && cd run
    python3 -c 'import secrets; print(secrets.token_hex(32))' > key
    echo "7 $(cat key)" > couriers
    head -c 300000 /dev/urandom > doorstep.jpg
    ../tmp/main --listen 127.0.0.1:9000 --couriers couriers --data data --photos photos &
    python3 ../demo/phone.py 127.0.0.1:9000 7 key 42 doorstep.jpg --hop-every 100 --loss 0.05
    cmp doorstep.jpg photos/7/42.photo && cat photos/7/42.json
    python3 ../demo/phone.py 127.0.0.1:9000 7 key 43 doorstep.jpg --order GF-1001 --stage dropoff
    cat photos/orders/GF-1001.json
    python3 ../demo/phone.py 127.0.0.1:9000 7 key --list
    kill $!

With an order, the demo phone asks first. If the highest take is this same photo, unfinished or finished, it carries on with that, under its old transfer number. Otherwise it sends the next take, under the number that it was given, which has to be unused. With `--list`, it prints a line for each of the courier's unfinished uploads, so above it prints nothing.

The file of couriers has a number and a key on each line, and is read at startup. Only those couriers may upload. Unfinished uploads are kept in `--data`, and carry on after a restart or an upgrade. A release from before orders won't start on data that has them.

**The data has to be kept and backed up, even when no upload is unfinished.** It's all that remembers which transfer numbers and takes have been used, and which photos each order's record lists. If the data folder is missing or has no data, and the folder of photos has any photo, history or record, the server exits with 2. Restore the data, or use a new folder of photos. An older copy of the data, or another server's, may go unnoticed, and the server can then overwrite photos and records that it doesn't know of.

A request that needs stored data which can't be read gets no reply and changes nothing. The log says so, and names the file. Other requests are answered as usual, and so is that one once the disk can be read again. **Damage that isn't repaired can leave an upload stuck, and in the end stops new pieces** for every courier. So stop the server, and restore the file that the log names from a backup.

While the data's disk is full or failing, what can't be saved gets no reply. Requests that save nothing, such as an ask, a list or the open of a finished photo, are still answered from what's stored.

A history lists the `paths`, each with its `address`, how many `pieces` came that way first, and whether it was `confirmed` by the time that the photo was saved, which is where a history ends. Then come the `events`, each with a time, an address and one of the turns below. After 10,000 events, the rest are only counted, in `events_left_out`, though the next 10,000 confirmations still show in `paths`. A path that's first confirmed after those is listed as `confirmed: false`.

## Orders and retakes
A photo that's opened by 0x04 has an order, a stage (`pickup` or `dropoff`) and a take, and its history has `order`, `stage` and `take` too. In the folder of photos, `orders/ORDER.json` lists the order's saved photos from all couriers, by stage (pickup first), courier and take. `latest` marks each courier's highest saved take of each stage. Apart from spacing, it's:

    {"order":"GF-1001","photos":[{"courier":7,"stage":"dropoff","take":1,"file":"7/42.photo","latest":true}]}

Takes count separately for each courier, order and stage. A new transfer's take has to be higher than any that was accepted before. Accepting it ends an earlier take that's incomplete, while one that has all its pieces is still saved.

## How the path changes
Each packet has a number. It's *new* if that's higher than any before it in its transfer, and otherwise it's *late*. Pieces are kept either way, but only a new packet says where the phone is.

| What arrives | What happens | Turn |
|-|-|-|
| A new packet from an unconfirmed address | That address is sent a challenge, and again for each new packet. Acknowledgments stay on the old path | `challenged` |
| The challenge's token, from that address, within 10 s | Acknowledgments move there | `confirmed` |
| A new packet from elsewhere, or after those 10 s | The challenge no longer counts | `abandoned` |
| A new packet on the current path during a challenge, or on the previous path | Acknowledgments go there, with no challenge | `returned` |
| A late packet from an old address | The path stays as it is | |

Only the current path and the previous one are confirmed. Each stays so for 30 s after its answer or its last new packet, or until the server restarts.

## The protocol
Numbers are big-endian. Every datagram, in either direction, is:

    'S' | kind (1 byte) | courier (4) | transfer number (8) | packet number (8) | body | tag (16)

The tag is the first half of the HMAC-SHA-256 of all that's before it, under the courier's key. A datagram that's malformed, is over 1,200 bytes or has a wrong tag is ignored.

| Kind | From | Body |
|-|-|-|
| 0x01 open | phone | The photo's size (4), from 1 byte to 16 MiB, and its SHA-256 (32) |
| 0x02 piece | phone | Its index (2), from 0, and its 1,024 bytes. The last has what's left |
| 0x03 answer | phone | A challenge's token (8) |
| 0x04 open a take | phone | As for `open`, and then the stage (1), which is 1 for pickup or 2 for dropoff, the take (1), from 1 to 255, and the order, which is 1 to 32 of A–Z, 0–9 and `-` |
| 0x05 ask | phone | A stage (1) and an order. Its transfer and packet numbers can be anything |
| 0x06 list | phone | The lowest transfer number that's wanted (8). Its own transfer and packet numbers can be anything |
| 0x81 progress | server | The first missing index (2), and a bit for each of the 256 pieces from there (32), lowest bit first |
| 0x82 challenge | server | A token (8) |
| 0x83 finished | server | The photo's SHA-256 (32) |
| 0x84 refused | server | Why (1): 1 the transfer isn't open, 2 its number was opened with another photo, order, stage or take, or by the other kind of open, 3 bad size, 4 the courier has 100 unfinished uploads, 5 bad piece, 6 the pieces don't match the SHA-256, 7 expired, 8 bad stage, take or order, 9 the take isn't higher than an earlier one, or a retake has ended it |
| 0x85 status | server | Of this courier's highest take: its state (1), take (1), transfer number (8), highest packet number accepted (8), size (4) and SHA-256 (32). The state is 1 unfinished, 2 finished, 3 damaged or 4 expired. The packet number is 0 once the transfer has ended. With no take, all 54 bytes are zero |
| 0x86 listing | server | How many of this courier's unfinished uploads have that number or a higher one (1), and entries for the first 12, lowest first. An entry is the transfer number (8), highest packet number accepted (8), size (4), SHA-256 (32), stage (1), take (1), the order's length (1) and the order. For a plain upload, the stage, take and length are 0 |

Reason 8 comes before all others, and 9 just before 4.

Progress goes by the confirmed path, with the newest packet's number. The other replies go to the sender of the packet that they answer, with its number. The server never repeats anything by itself, so a phone has to:
1. Choose a transfer number that it has never used, and repeat `open` until it gets `progress`.
2. Send pieces, only among the 256 from the first that's missing, and repeat those that aren't acknowledged.
3. Answer each challenge, from the address that it's using now.
4. Once all are acknowledged, repeat `open` until it gets `finished` with its photo's SHA-256. Only then may it delete the photo.
5. Give every datagram, even a repeat, a higher packet number than the last, starting above 0. That includes after the app restarts.

An app that has lost its records can `ask`, and then repeat that take's open with a higher packet number than the status gives. Or it can `list` its unfinished uploads, which include those that have all their pieces but haven't ended. If the count is more than the entries, it lists again from the number after the last entry's.

**An address that isn't confirmed gets only the first entry,** with the whole count, since two would be more than three times a list's 46 bytes. An address gets 12 if it's still confirmed for any of that courier's unfinished uploads when the reply is sent. So a phone has to go by the count, and not by whether it got 12. To get the rest sooner, it can repeat the open of an upload that it has found, and answer the challenge.

In a flood, a list that has come before, from any address, may get no reply. One with new numbers always does, so a phone that repeats a list should give it a new packet number.

## What's proved
- **No flooding.** Whatever an address asks, its replies come to at most three times the bytes that it sent, and no datagram is answered twice. There are two exceptions, both for an address that's still confirmed as they're sent: a transfer's acknowledgments, and a list, if it's confirmed for any of that courier's unfinished uploads. The server sends nothing else.
- **Testing each path.** An address is confirmed for a transfer only by echoing its own token within 10 s. That lasts 30 s, and only another answer, or a new packet from it in that time, renews it. Each token is random, and makes no difference to what another address is told.
- **No dragging back.** Acknowledgments only ever move to the sender of the newest packet, and a late packet from any other address leaves the path as it was. After a restart, a late packet is still neither challenged nor followed.
- **Following the phone.** Every new packet that's accepted is challenged, unless acknowledgments then go to its sender. A right answer in time moves them there.
- **No lost pieces.** A piece is accepted from any address, if it fits its photo and is among the 256 from the first that's missing. An acknowledgment names every stored piece of its transfer and no other, and is sent only once they're on disk. A stored piece is never altered, or removed before its transfer has ended.
- **No early ending.** An incomplete upload is dropped only if it has had no new packet accepted for three days by the machine's clock, or its own courier's higher take of its order and stage has been accepted. A complete one can end only as finished or damaged. How a transfer ended never changes.
- **Takes.** A new transfer's take is higher than any of that courier, order and stage that was accepted before, and accepting it ends every such take that's incomplete. An ask is answered with what's stored of the courier's highest take, or zeros if there's none.
- **Lists.** A list counts just its own courier's unfinished uploads from the number that it gives. Its entries are what's stored of the first 12, in rising order. One that's cut short keeps its count and at least one entry. Either way it skips no upload up to its last entry, and its count is more than its entries if any come after. It's only tested that a confirmed address gets all 12, and that going on from one reply to the next shows each upload once while others begin and end.
- **Asking changes nothing.** An ask, a list and a refused request aren't challenged, and change no upload, path or expiry.
- **Answering without saving.** A request that's answered with no change to the data is told just what the rules here say of what's stored. If the store refuses its batch, it's left unanswered only if it has something to save, or needs what can't be read. It's only tested that these replies go out while the disk is full, failing or stuck.
- **Only the courier's key.** A request is acted on only if it has the right tag for the courier that it names. It changes only that transfer, and an earlier take that it ends. Every well-formed request with the right tag is understood, and until its transfer has ended, it's refused only for reasons 1 to 5, 8 and 9 above. Reading the file of keys is only tested, and nothing proves that HMAC can't be forged.
- **The right photo.** A photo is its stored pieces, joined in order. Nothing is written unless they match the stored SHA-256, and it counts as saved only once its history and then the photo are on disk. An open gets `finished` only if its transfer has ended as finished, with that same size and SHA-256. It's only tested that the size and SHA-256 are stored as the first open gave them.
- **The order's record.** A photo is filed under its order only once it's complete and saved, and then stays filed. It can't be finished before that. A record lists just the photos that were filed under its order as it was made, and counts as written only once it's on disk. It's only tested that the phone hears `finished` after that, and that an older record never replaces a newer one. So are the record's sorting and its `latest`.
- **The history's pieces.** A history's counts add up to the photo's pieces, and each piece is counted for the address that it first came from. No address is listed twice. It has the order, stage and take that its transfer was opened with. Which events it has, and so which paths it calls confirmed, is only tested.

Several of those rules share these gaps, which are only tested:
- **Each reply reaches the right phone.** The proofs say what a request's reply is. They don't say that every request is handled, or that its reply goes to its own sender and not to another whose request came at the same time. Keeping a token or a list from other people depends on that.
- **Progress is sent when it should be:** after an accepted packet, and not after an ask, a list or a refusal.
- **Background work gets done, and its result is recorded truly.** That's saving a complete photo, writing its order's record, dropping an abandoned upload and removing a retaken one's pieces. The promise that a finished photo is on disk depends on that.
- **The formats:** the files' names and JSON, and which number stands for each stage, state and refusal in a reply.

The proofs trust the libraries that store the data, queue the background work and carry files to the threads that write them. They also assume that the server starts on an empty data folder, or on one just as it left it, and it doesn't check all of that. "For good" and "never" last only as long as that folder does: it's only tested that the server won't start without it.

These are checked as it runs: that a transfer has all its pieces before it counts as finished or damaged, that it's filed before it's recorded, that it has ended before its pieces are removed, that a list's count fits its byte, and, as well as being proved, the rules on changes in state.stet.

The rest is only tested, including surviving crashes, power cuts, bad disks, data that can't be read and floods of copies. That the last release's data can still be read is checked by the compiler, against saved/. src/main.tests also compares two couriers' replies, lists and histories, and which packets cause a write, with a plain model, over generated moves, replays and restarts, and their takes, asks, lists and records with another. test/run.py tries the built server and the demo phone with the largest photo, the longest list, kills, and 40 couriers at once, on one order too. test/disks.py, which needs strace, gives it damaged data, reads that fail, and renames and syncs that hang. test/floods.py times an upload under floods of copied packets. slow/backlog.py, which is run by hand, times the replies while 100 of the largest photos are saved or retaken.

## What it leaves out
- Photos are signed but not encrypted, and the SHA-256 library hasn't had a cryptographer's review.
- Someone who can read a phone's packets, and get a copy of each to the server first, can hold up its acknowledgments for as long as they keep that up. Their address is then in the history, with the pieces that they copied, and is confirmed if they pass their challenge on to the phone and copy its answer. They can't change or remove a piece.
- Someone who has copied an ask can send it again, and hear of that courier's highest take of that order and stage.
- Someone who has copied a list can send it again, and hear that courier's count and first unfinished upload from that number. By forging the phone's confirmed address, they can have the phone sent the whole reply, of up to 1,083 bytes.
- A copy of an open that was refused for the limit of 100 can open its transfer later. It then counts as any other open, so it ends a lower take that's incomplete.
- A call that hangs in the folder of photos holds up no reply, but it keeps its place among the four photos or four records that are written at a time. Once those are all taken, the rest wait. SIGTERM still stops the server, though the system may keep its process until the call returns.
- Time when the server is down, or its disk is full or failing, counts toward an upload's three days.
- The folders inside the folder of photos can't be links out of it, or their uploads never finish. The whole folder can be a link.
- There's no limit on a sender's pace, or on a courier's finished photos. Backing off on a crowded network is the phone's job. A flood of copies of one packet needs no key, and slows the other uploads. It does so far more if that request needs data which can't be read, since each copy is tried and logged.

## The code
- **route.stet** decides where replies go, and **progress.stet** tracks which pieces have arrived.
- **state.stet** has the stored tables and their rules. **requests.stet** has what each request does to them, **takes.stet** each courier's highest takes, **lists.stet** their lists, and **ending.stet** how a transfer ends.
- **talk.stet** receives and sends, with or without a change, and **copies.stet** thins out copied lists. **wire.stet** has the packets, **couriers.stet** their tags, and **transfer.stet** and **order.stet** the types that they carry.
- **main.stet** starts and stops the server, and **folders.stet** sees what its folders already hold.
- **delivery.stet** writes finished photos, on threads of their own, and **history.stet** their histories. **recording.stet** does the same for the orders' records, and **record.stet** says what's in one.
