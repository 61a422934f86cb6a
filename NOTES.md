# Notes

## Open questions
SPEC.md is a short brief, so these are decisions that the owner may want to change.
- **Who may upload?** Only couriers in the operator's file of keys. A transfer number can be read off restaurant wireless, so it can't be enough by itself. Packets are signed, but not encrypted.
- **What's the "small fixed multiple"?** Three, as in QUIC. It counts UDP payloads, and holds for each datagram by itself, so an address can't save up.
- **May an abandoned upload be dropped?** Yes, three days after its last new packet, and the phone is told so if it comes back. Otherwise lost phones would fill the disk.
- **Should time when the server is down count toward those three days?** It does, since they go by the machine's date. So a long outage, or a clock that jumps ahead, expires unfinished uploads, even one that was heard from seconds ago, and their phones have to send them again. The alternative is to count only the time that the server has been running, which it would have to save.
- **Should a confirmed path outrank someone who copies its packets?** It doesn't: whichever copy arrives first says where the phone is. So an eavesdropper with a faster line can take the acknowledgments, and appear in the history. The alternative is to challenge the old path too, and stay there while it answers, as QUIC does. That changes the protocol.
- **Is a history's limit acceptable?** After 10,000 events and 10,000 more confirmations in one upload, a path that's confirmed later is listed as `confirmed: false`. The alternative is to let one upload's history grow without limit.

## Rules that must always hold
1. An unconfirmed address never receives more than three times the bytes that it sent.
2. A late packet from an old address never drags my transfer back.
3. Changing paths never discards an acknowledged piece, and nor does a crash or a power cut.
4. Replies move only to an address that has answered its own challenge.
5. Nobody without my key can add to my photo or change it.
6. When I'm told that my photo is finished, it's on disk, byte for byte, with the history of its paths.
7. An acknowledgment names exactly the pieces that are stored.
8. My upload is dropped only if it's incomplete and has been silent for three days by the machine's date.
9. A history's counts of pieces add up to its photo's.

## Other rules
- A photo's file appears whole, and after its history. After a crash, both may be written a second time.
- A complete upload never expires. If its files can't be written, that's tried again until they can, and the phone keeps getting `progress` meanwhile, even if the folder of photos hangs.
- At most four photos are saved at a time, and three of one courier's, so that a backlog doesn't hold up the replies.
- How a transfer ended is remembered for good, even if its files are removed. After `damaged` or `expired`, the phone has to start again under a new number.
- If two copies of a piece differ, the first is kept.
- A refused packet changes nothing, not even the path. So a copy of an `open` that was refused for the limit of 100 can open its transfer later.
- A late packet that brings no new piece or answer writes nothing to the disk.
- While the data's disk is failing or full, what can't be saved gets no reply.
- The photos and the data can be read only by the server's own user.
