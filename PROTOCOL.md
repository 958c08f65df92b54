# The protocol
Each message is one UDP datagram of at most 1,232 bytes. Numbers are unsigned and big-endian.

| Bytes | Field |
|-|-|
| 1 | The kind of message |
| 8 | The transfer: a random number that the sender picks, and picks anew after each verdict |
| any | The fields of that kind |
| 32 | HMAC-SHA-256 of everything before it, under the shared key |

A datagram that fails its check, or is malformed, gets no reply.

| Kind | From | Fields, with their sizes |
|-|-|-|
| 1, offer | sender | challenge (16), size (8), milliseconds until the target (8), SHA-256 (32), name (the rest) |
| 2, piece | sender | sequence (8), stamp (8), index (8), the piece's bytes (the rest) |
| 3, probe | sender | sequence (8), stamp (8) |
| 4, grant | receiver | latest sequence seen (8), share (8), probe interval (2), up to 64 gaps of start (8) and end (8) |
| 5, verdict | receiver | code (1), challenge (16) |

- **The challenge** is the receiver's random number for its run (8), and the milliseconds since that
  run began (8). A sender repeats the one in its last verdict, or sends zeros if it has had none.
- **Pieces** hold 1,152 bytes, except for the last, and their indexes count from 0.
- **The sequence** goes up by one with every piece or probe, even a piece that's sent again.
- **The stamp** is the sender's steady clock in microseconds, from any starting point.
- **The share** is in bytes a second. Each piece counts as 1,265, which includes its headers.
- **The probe interval** is in milliseconds, from 100 to 1,500. It's 100 until a grant says otherwise.
- **The gaps** are the first runs of missing pieces. A gap doesn't include its end.

## A transfer
1. The sender offers its archive, and does so again whenever grants have stopped for a second. An
   offer starts a transfer only if its challenge is from this run, is under five seconds old, and
   hasn't been used with that transfer's number. Otherwise, unless that transfer is still live, the
   verdict is `stale`, as it always is for a sender's first offer.
2. It sends a probe whenever it has sent nothing for the probe interval, so delay is measured even
   at a share of nothing. Offers and probes don't count against the share. While they go unanswered,
   the time between them doubles, from half a second for offers, up to two seconds. Pieces and
   probes of no live transfer are ignored.
3. The receiver sends a grant every 50 ms. The sender paces the pieces in its gaps at that share,
   leaving out any that it sent after the sequence that the grant has seen. It starts at a random
   point between two pieces, so that senders with equal shares don't send together.
4. A grant lapses one second after the sender sent that sequence. The receiver counts on that, and
   gives the share to another sender a second after it last granted it.
5. A verdict ends the transfer, and so do a restart and five seconds with no new piece or probe. If
   the sender hasn't heard, its next offer is `stale`, and it starts a new transfer at once. After
   `busy` or `trouble`, it's silent for two seconds first.

| Code | Verdict | Meaning |
|-|-|-|
| 0 | stored | The archive has just been read back from the disk, and its SHA-256 matches |
| 1 | conflict | A different archive is stored under that name |
| 2 | corrupt | Every piece arrived, but the SHA-256 didn't match or the file changed during its check, so they were discarded |
| 3 | busy | Someone else is sending that name or lately was, or the receiver is full, or has enough copies to check. Offer again later |
| 4 | trouble | The receiver's disk failed or is full. Offer again later |
| 5 | damaged | The same archive was stored earlier, but its file is now missing or different |
| 6 | stale | The offer changed nothing. Offer again now, with this challenge |

## In a crowd
Senders are a crowd if a probe from each every 100 ms would take over a sixtieth of the line.

- The probe interval is then what keeps probes to that sixtieth, up to 1,500 ms. If that's over
  500 ms, it shortens toward 500 ms for as long as the probes take no more than the total does.
- The receiver sends a grant only if it has a newer sequence to report, and at most four times in
  the longer of those intervals. But a first grant, or a cut of 210 bytes a second, goes at once.
- A sender waits for a grant as much longer as the interval is over 100 ms. It adds up to a tenth of
  that to its interval, and picks a new random point for each piece while they're further apart than
  its probes. Both keep the senders out of step.
