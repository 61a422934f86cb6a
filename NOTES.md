# Notes

## Rules that must always hold
1. Whatever it asks, an unconfirmed address never receives more than three times the bytes that it sent. That counts UDP payloads, and holds for each datagram by itself, so an address can't save up.
2. A late packet from an old address never drags my transfer back.
3. Changing paths never discards an acknowledged piece, and nor does a crash or a power cut.
4. Replies move only to an address that has answered its own challenge.
5. Nobody without my key can add to my photo or change it.
6. When I'm told that my photo is finished, it's on disk, byte for byte, with the history of its paths.
7. An acknowledgment names exactly the pieces that are stored.
8. My upload is dropped only if it's incomplete, and either I have opened a higher take of its order and stage, or three days have passed since its last new packet was saved. I'm told so if I come back. The days go by the machine's date, so an outage, a full or failing disk and a clock that jumps ahead all count toward them.
9. A history's counts of pieces add up to its photo's.
10. An order's record lists every photo of that order that a phone has been told is finished, and none that wasn't saved, even if several finish at once or the server crashes.
11. A list shows only my own unfinished uploads. By going on from its last entry, I see each one that stays unfinished meanwhile, exactly once.
12. An ask, a list or a refused packet changes nothing. It's never challenged, moves no replies, and renews neither an address's 30 s nor an upload's three days.
13. Starting without the data never costs a finished photo, or its place in a record.
14. What can't be read is never treated as though it hadn't been stored.
15. My request isn't lost because someone else's can't be read or saved.

## Other rules

### Requests
- If two copies of a piece differ, the first is kept.
- A late packet that brings no new piece or answer writes nothing to the disk.
- A request that saves nothing doesn't wait for others to be saved, so an ask or a list may not show a packet that hasn't had its own reply yet. Only a refusal for reason 1 or 5 waits its turn, since an open or a piece that came just before may make the packet good.
- A retake that ends an incomplete take is accepted even with 100 unfinished uploads. One whose earlier take is complete frees no place.
- A superseded take's pieces are removed in the background, a take at a time, so that retakes don't hold up the replies.
- Takes, and how each transfer ended, are remembered for good. After `damaged` or `expired`, the phone has to start again under a new number, and with a higher take. After take 255 there can be no other.

### Files
- A history, its photo and its order's record each appear whole, in that order, before the phone hears `finished` or is told so by an ask. After a crash, they may be written a second time. An order with no saved photo has no record.
- Files that can't be written are tried again until they can, and the phone keeps getting `progress` meanwhile, even if the folder of photos hangs.
- At most four photos are saved at a time, and three of one courier's, so that a backlog doesn't hold up the replies. At most four records are written at a time, and one of each order's.
- A finished photo whose files are removed stays finished, and isn't written again. Its order's record goes on listing it.
- The photos and the data can be read only by the server's own user.

### Starting
- The data folder has no data if no transfer has ever been opened in it, even if a server has run there. Only a file that's named as the server would name it counts as a photo, a history or a record. A refused start creates no data folder, and if the folder of photos can't be searched, the server doesn't start without data either.
