# Notes

## Open questions
None.

## Rules that must always hold
1. Whatever it asks, an unconfirmed address never receives more than three times the bytes that it sent.
2. A late packet from an old address never drags my transfer back.
3. Changing paths never discards an acknowledged piece, and nor does a crash or a power cut.
4. Replies move only to an address that has answered its own challenge.
5. Nobody without my key can add to my photo or change it.
6. When I'm told that my photo is finished, it's on disk, byte for byte, with the history of its paths.
7. An acknowledgment names exactly the pieces that are stored.
8. My upload is dropped only if it's incomplete, and either has been silent for three days by the machine's date or I have opened a higher take of its order and stage.
9. A history's counts of pieces add up to its photo's.
10. An order's record lists every photo of that order that a phone has been told is finished, and none that wasn't saved, even if several finish at once or the server crashes.
11. A list shows only my own unfinished uploads. By going on from its last entry, I see each one that stays unfinished meanwhile, exactly once.
12. Listing changes nothing: it's never challenged, moves no replies and doesn't put off expiry.
13. Starting without the data never costs a finished photo, or its place in a record.
14. What can't be read is never treated as though it hadn't been stored.
15. My request isn't lost because someone else's can't be read or saved.

## Other rules
- The data folder has no data if no transfer has ever been opened in it, even if a server has run there. Only a file that's named as the server would name it counts as a photo, a history or a record. A refused start creates no data folder, and if the folder of photos can't be searched, the server doesn't start without data either.
- A photo's file appears whole, and after its history. After a crash, both may be written a second time.
- An order's record appears whole, after the photo and before the phone hears `finished`, or is told so by an ask. An order with no saved photo has no record.
- A complete upload never expires, and no retake ends it. If its files or its order's record can't be written, that's tried again until they can, and the phone keeps getting `progress` meanwhile, even if the folder of photos hangs. SIGTERM doesn't wait for that folder either.
- At most four photos are saved at a time, and three of one courier's, so that a backlog doesn't hold up the replies. At most four records are written at a time, and one of each order's.
- How a transfer ended is remembered for good, even if its files are removed, and its order's record goes on listing it. After `damaged` or `expired`, the phone has to start again under a new number, and with a higher take.
- Takes count separately for each courier, order and stage, and are remembered for good. After take 255 there can be no other.
- A superseded take's pieces are removed in the background, a take at a time, so that retakes don't hold up the replies.
- A retake that ends an incomplete take is accepted even with 100 unfinished uploads. One whose earlier take is complete frees no place.
- Asking changes nothing: it's never challenged, moves no replies and doesn't put off expiry.
- An address that isn't confirmed gets a list's true count and just its first entry, since two would break rule 1. It sees the rest by going on from there.
- For a list, an address is confirmed if it's still confirmed for any of that courier's unfinished uploads when the reply is sent. Another courier's upload doesn't count, nor does one that has ended, and listing doesn't renew the 30 s.
- In a flood, a list that has come before, from any address, may get no reply. One with new numbers always does, so a phone that repeats a list should give it a new packet number.
- If two copies of a piece differ, the first is kept.
- A refused packet changes nothing, not even the path.
- A late packet that brings no new piece or answer writes nothing to the disk.
- While the data's disk is failing or full, what can't be saved gets no reply. A request that saves nothing is still answered, from what's stored.
- Such a request doesn't wait for others to be saved, so an ask or a list may not show a packet that hasn't had its own reply yet. Only a refusal for reason 1 or 5 waits its turn, since an open or a piece that came just before may make the packet good.
- The photos and the data can be read only by the server's own user.

### Accepted limits
- Only couriers in the operator's file of keys may upload. Packets are signed, but not encrypted.
- The limit of three times counts UDP payloads, and holds for each datagram by itself, so an address can't save up.
- An abandoned upload is dropped three days after its last new packet, and the phone is told so if it comes back.
- Time when the server is down counts toward those three days. So a long outage, or a clock that jumps ahead, expires unfinished uploads, even one that was heard from seconds ago.
- So does time on a full or failing disk, since a packet that can't be saved doesn't count as heard.
- A history ends when its photo is saved. A path that the phone uses or confirms after that, while it waits for `finished`, isn't in it or isn't called confirmed.
- The folders inside the folder of photos can't be links out of it. Their uploads would never finish. The whole folder can be a link.
- Whichever copy of a packet arrives first says where the phone is. So an eavesdropper with a faster line can take the acknowledgments, and appear in the history.
- After 10,000 events and 10,000 more confirmations in one upload, a path that's confirmed later is listed as `confirmed: false`.
- There's no limit on a sender's pace.
- Someone who has copied an ask or a list can send it again, and hears the answer as it is then.
- A copy of an open that was refused for the limit of 100 can open its transfer later. It then counts as any other open, so it ends a lower take that's incomplete.
