# Reviews

## 2027-01-07, of 1972c58
**No bug was found.** All of this was tried on the built server, over loopback.

- **Datagrams:** junk up to 65,507 bytes, signed ones of 1,200 and 1,201, each kind with bodies of 0 to 75 bytes, source port 0, IPv6, and a server that listens on every address.
- **Restarts while busy:** 60 kills and stops while 12 phones hopped, lost packets and sent 995 takes of three orders. Each finished photo matched and was in its record. Meanwhile, 14,417 whole lists each had every one of 41 idle uploads, once and in order.
- **Time:** a list on either side of the 30 s. With the server's clock shifted, expiry on either side of three days, a complete upload past them, and a clock that goes back.
- **Sizes:** a 16 MiB photo with each piece from a new address, 127,500 retakes, and 3,000 couriers with 100 uploads each, restarted and then expired. While 100 of the largest photos expired at once, another courier's longest wait was 1.8 s.
- **Files:** a photo and a record that can't be written among others that can, writes to the data failing for a while, the data and the photos inside each other, odd files of keys, and each file of a small store cut short, removed or altered. Damage that mattered was refused at startup, except that a journal cut in half after a kill lost its later pieces, which the log reported.

Not tried: a real power cut, a full disk, or a folder that hangs.

### For the owner to decide
These are gaps that were seen and could hurt someone, worst first. Some are accepted limits already.

1. **Starting on an empty data folder loses finished work.** Courier 7 finished 42, of GF-1. The data folder was removed, with nothing unfinished in it, and the server started with only a warning. Once courier 8 had finished a photo of GF-1, the record no longer listed `7/42.photo`. Another photo that courier 7 sent as 42 then replaced that file. The README and the help describe `--data` as the place for unfinished uploads, so an operator could think it safe to clear.
2. **One copied list is enough to stall other couriers, with no key.** With a list replayed 100,000 times a second, for a courier who has 100 uploads, another courier's 3 MiB photo was under half sent after 20 s. It usually takes 0.3 s, and took 1 s at half that rate. Junk or a copied ask at the full rate made no difference. Having no limit on pace was accepted before there were lists.
3. **A copied list can multiply traffic to a phone 23 times.** 100 copies with the phone's confirmed address forged, 4,600 bytes in all, had it sent 108,300. The ticket accepts the replay, but doesn't mention this cost to the courier's mobile data. From the copier's own address, a copied ask or list also reveals the upload as it is then, as the ticket accepts.
4. **A damaged stored piece leaves its upload stuck, and the phone isn't told.** One bit was changed in a table file of the data. That photo went on getting `progress` with every piece acknowledged, and kept its place among the 100, through a restart and 100 hours on the clock. Only the log says why. Five other uploads finished intact, and no wrong photo was saved.
5. **An outage of three days, or a clock that jumps that far, drops acknowledged pieces.** An upload that had been heard from just before was refused with 7, and still was once the clock had been put right. (Accepted.)
6. **A copy of a refused open can end a later upload.** Take 2 was refused for the limit of 100. A place came free, and take 1 had two pieces acknowledged. A stranger then replayed the open of take 2, and take 1's last piece was refused with 9. (Accepted.)
7. **An eavesdropper with a faster line can take the acknowledgments.** Having relayed a challenge and copied its answer, they got the progress and the phone didn't. The history called their address confirmed, with two of the three pieces. (Accepted.)
8. **A removed photo is still called finished,** and its order's record still lists it. (NOTES.md says so.)
9. **An unconfirmed address gets one entry of a list, where the ticket says 12.** This is the open question in NOTES.md. A phone that goes by the count sees every upload, but one that stops at a page of fewer than 12 would miss the rest.

## 2027-01-07, of aabdf60
**Two bugs were found,** and both need a faulty disk. Neither lost a piece or saved a wrong photo. This review looked where the one above didn't, on the built server, over loopback. Faults were made by delaying or failing its system calls, and not with real hardware.

- **Power cuts:** 64, each keeping only what had been synced, while 8 phones hopped and sent photos. No acknowledged piece, finished photo or entry in a record was lost.
- **Disks:** a full one, with and without the photos on it, and then freed, with and without a restart. A folder of photos that hangs or is slow at one kind of call. Reads of the data that fail or take up to 35 s, and damage to a store with 300 finished photos.
- **Upgrades:** from the releases before orders and before lists, after a kill and after a stop, with uploads under way and a photo waiting to be saved, and then back and forward again.
- **Folders:** reached by links, renamed, replaced or removed while in use, oddly named, or holding 200,000 files. A second server on the same port or data.
- **Time:** a clock that's an hour or a year ahead and is then put right, while a photo is waiting for another try.
- **Load:** about 1,300 uploads of up to 16 MiB from 6 phones at once, with memory limited to as little as 256 MB.
- **The demo phone:** through a relay that delays, reorders and repeats packets and changes their address, with round trips of up to 11 s.

### Bugs
1. **One stored row that can't be read makes the whole server panic, again after each restart.**
   - **Input:** courier 7 finishes 300 photos of 10 bytes, as dropoffs of `ORDER-0` to `ORDER-299`. Another courier finishes five of 16 MiB, so that `store/` in the data folder has a `.table` file. Stop the server, change one bit of `ORDER-150`'s SHA-256 in that file, and start it. Run the demo phone as courier 7, with `--order ORDER-150 --stage dropoff`.
   - **Right answer:** that request gets no reply, the log says what's damaged, and the other couriers carry on. That's what happens for a damaged piece (gap 4 above), and NOTES.md has the server outlast a failing disk. At the least, it should exit with 4 and name the file, as it does for damage that it finds at startup.
   - **What it did:** it started normally, and at the phone's ask it exited with 101 and `Panic … "the task gave up"`. The log named neither the file nor any damage. The phone kept asking, so each of four starts ended within 0.4 s, and nobody could upload. Repeating that photo's open did the same, and so did `ORDER-151`'s. Of 20 bits spread over the file, changed one at a time, 12 gave this panic when each order was asked for, 5 were refused at startup, and 3 had no effect.
   - **With no damage at all,** it panicked in the same way when reads of that file failed with EIO during one ask. A single failed read was survived.
2. **A folder of photos that hangs during a rename stops every reply, to every courier.**
   - **Input:** courier 7 has sent two of three pieces, and courier 8 has an upload open. With `photos/7` already there, run `strace -f -p PID -P "$PWD/photos/7" -e inject=renameat:delay_enter=12s:when=1`, and send courier 7's last piece. Then have both phones go on sending.
   - **Right answer:** both keep getting `progress`. NOTES.md says that "the phone keeps getting `progress` meanwhile, even if the folder of photos hangs". They do when it hangs at an open or a sync.
   - **What it did:** it sent nothing until the rename returned. With one held for 65 s, none of 219 opens, pieces and lists was answered, and nothing was logged. With one held for 12 s, a challenge that had been answered within 2 s didn't count, and the phone was challenged again. SIGTERM hadn't stopped it after 45 s, though it stops at once if a sync hangs.
   - **A folder that's only slow** holds up the replies too. With 100 photos to save and 0.1 s for each rename, another courier's 3 MiB of pieces took 5 s. With 0.1 s for each sync instead, they took under 0.1 s.

### For the owner to decide
These gaps were seen too, worst first. The nine above weren't tried again.

1. **A disk that stays full for three days drops uploads whose phones never went silent.** A phone had two pieces acknowledged, and sent its third every 8 hours on the clock while the data's disk was full. Once there was room, it was refused with 7. NOTES.md accepts this for time when the server is down, but here it was running, and rule 8 says "silent".
2. **On a full disk, requests that save nothing go unanswered too.** While one phone repeated a piece that couldn't be saved, every 0.3 s, none of 12 asks, lists and opens of a finished photo got a reply. With that phone quiet, all 12 did. So a courier can't learn that a photo is safe. NOTES.md says only that "what can't be saved gets no reply".
3. **One damaged table file in the end stops every upload.** With bug 1's damage, and no request for that row, the 19th photo of 16 MiB stalled partway. The log names the file, and says that a restart won't help and that it has to come from a backup. README.md doesn't mention backups, and starting on an empty folder instead has the cost in gap 1 above.
4. **A history ends when its photo is saved, and not when the phone hears `finished`.** A phone sent its last piece from a new address, and answered that challenge 0.2 s later, while the order's record couldn't be written. It got `progress` there, and then on a third address. The history has the second as `confirmed: false`, and lacks the third. README.md says that it shows whether a path was "ever" confirmed.
5. **A courier's folder, or `orders`, can't be a link to somewhere outside the folder of photos.** The server starts, but those uploads get `progress` and never finish, and the log says only "access is denied". A link for the whole folder of photos works.
