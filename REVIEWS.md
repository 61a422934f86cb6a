# Reviews

## 2027-01-07, of 1972c58
**No bug was found.** All of this was tried on the built server, over loopback.

- **Datagrams:** junk up to 65,507 bytes, signed ones of 1,200 and 1,201, each kind with bodies of 0 to 75 bytes, source port 0, IPv6, and a server that listens on every address.
- **Restarts while busy:** 60 kills and stops while 12 phones hopped, lost packets and sent 995 takes of three orders. Each finished photo matched and was in its record. Meanwhile, 14,417 whole lists each had every one of 41 idle uploads, once and in order.
- **Time:** a list on either side of the 30 s. With the server's clock shifted, expiry on either side of three days, a complete upload past them, and a clock that goes back.
- **Sizes:** a 16 MiB photo with each piece from a new address, 127,500 retakes, and 3,000 couriers with 100 uploads each, restarted and then expired. While 100 of the largest photos expired at once, another courier's longest wait was 1.8 s.
- **Files:** a photo and a record that can't be written among others that can, writes to the data failing for a while, the data and the photos inside each other, odd files of keys, and each file of a small store cut short, removed or altered. Damage that mattered was refused at startup, except that a journal cut in half after a kill lost its later pieces, which the log reported.

Not tried: a real power cut, a full disk, or a folder that hangs.

### For the owner to decide
These are gaps that were seen and could hurt someone, worst first. Some are accepted limits already.

1. **Starting on an empty data folder loses finished work.** Courier 7 finished 42, of GF-1. The data folder was removed, with nothing unfinished in it, and the server started with only a warning. Once courier 8 had finished a photo of GF-1, the record no longer listed `7/42.photo`. Another photo that courier 7 sent as 42 then replaced that file. The README and the help describe `--data` as the place for unfinished uploads, so an operator could think it safe to clear.
2. **One copied list is enough to stall other couriers, with no key.** With a list replayed 100,000 times a second, for a courier who has 100 uploads, another courier's 3 MiB photo was under half sent after 20 s. It usually takes 0.3 s, and took 1 s at half that rate. Junk or a copied ask at the full rate made no difference. Having no limit on pace was accepted before there were lists.
3. **A copied list can multiply traffic to a phone 23 times.** 100 copies with the phone's confirmed address forged, 4,600 bytes in all, had it sent 108,300. The ticket accepts the replay, but doesn't mention this cost to the courier's mobile data. From the copier's own address, a copied ask or list also reveals the upload as it is then, as the ticket accepts.
4. **A damaged stored piece leaves its upload stuck, and the phone isn't told.** One bit was changed in a table file of the data. That photo went on getting `progress` with every piece acknowledged, and kept its place among the 100, through a restart and 100 hours on the clock. Only the log says why. Five other uploads finished intact, and no wrong photo was saved.
5. **An outage of three days, or a clock that jumps that far, drops acknowledged pieces.** An upload that had been heard from just before was refused with 7, and still was once the clock had been put right. (Accepted.)
6. **A copy of a refused open can end a later upload.** Take 2 was refused for the limit of 100. A place came free, and take 1 had two pieces acknowledged. A stranger then replayed the open of take 2, and take 1's last piece was refused with 9. (Accepted.)
7. **An eavesdropper with a faster line can take the acknowledgments.** Having relayed a challenge and copied its answer, they got the progress and the phone didn't. The history called their address confirmed, with two of the three pieces. (Accepted.)
8. **A removed photo is still called finished,** and its order's record still lists it. (NOTES.md says so.)
9. **An unconfirmed address gets one entry of a list, where the ticket says 12.** This is the open question in NOTES.md. A phone that goes by the count sees every upload, but one that stops at a page of fewer than 12 would miss the rest.
