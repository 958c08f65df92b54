# Notes

## Open questions
- `drop` only asks whether a transfer is under way. So it works just after a restart, or while a
  sender waits out a failing disk, and other contents can then have the name at once. Should rule 15
  bind an operator too? For now it doesn't, since a dropped archive is no longer unfinished.
- Senders that wait for a check still offer every two seconds, as the protocol has it. Hundreds of
  them take a part of a slow line from the archives, which strains rule 16, as README.md's limits
  say. Should the protocol let the server ask for a longer wait? For now it stays as it is.

## Rules that must always hold
1. The total allowance never grows while measured queueing is above the target, even for a late
   archive.
2. A constant difference between clocks never changes a decision.
3. Senders' shares always add up to no more than the total.
4. When payments need the line, the archives give it up, and they take it back afterward, with one
   sender or 256.
5. An archive that's reported as stored is on disk, whole and byte for byte, and is never replaced.
6. A piece that's damaged or forged changes nothing.
7. A sender exits with 0 only if the server read back a matching copy during that sender's run.
8. Playing a finished or abandoned transfer's datagrams again changes nothing.
9. When the total is divided, no archive gets more than its quarter of an equal part while one ahead
   of it has less than it needs and can use.
10. From `done` until it's resumed or dropped, a paused archive is granted nothing, whatever restarts.
11. No command makes the total grow while queueing is above the target, or the shares exceed it.
12. Taking up a remembered total never lowers the total, and never raises it above one that it had
    in the last ten seconds.
13. With nothing remembered, an archive starts as if no other had been stored: the total climbs a
    step at a time, and the archive counts as able to use only what its own pieces show.
14. An archive is reported as stored only if the very file that was put under its name was read back
    and matched.
15. An unfinished archive's name never passes to other contents within five seconds of its sender
    being heard, or of the server starting.
16. However many stored copies are being checked, an archive that's arriving keeps its pace and
    isn't left waiting behind them all.

## Other rules
- A cut reaches a sender with its next grant. If grants are lost, it stops within a second.
- Since a grant lasts a second, nothing is sent over a round trip that's longer than that.
- A share passes to another sender a second after it was last granted, even if its holder has
  finished. Until then it may go unused.
- The server grants nothing in its first second, while any grants of its last run lapse.
- A sender's probes take up to 1 kB/s beyond its share, even when that's nothing.
- In a crowd, a reading above the target cuts the total for one tick, and then only holds it, until
  that sender's next. With no more than one sender for each 63,000 bytes a second of line, it cuts at
  every tick for a second, unless a newer one replaces it.
- A pause in the server itself, such as a write that blocks, counts as queueing.
- Losing more than 2% of a tick's datagrams counts as congestion, whatever the cause.
- A datagram that's overtaken counts as lost only if it's still missing a whole tick later, so after
  50 to 100 ms. Its piece may be sent twice meanwhile. A datagram that arrives twice counts once.
- Drift of up to 250 millionths is allowed for after 40 seconds. Steeper drift, or a change in it,
  takes up to ten minutes to learn, so a sender with a bad clock can stop the archives for that long.
- A route that gets shorter during a queue hides as much of that queue, until the next cut. So just
  once, the payments may wait about twice the target.
- After ten seconds at the line's rate, the total falls by an eighth and climbs again, so that any
  queue drains. That costs under 2% of a quiet line, and doesn't count as yielding.
- The total doesn't grow past about twice what the senders are using, except that an archive which
  takes up a remembered total counts as able to use that for two seconds, or until it has all
  arrived.
- An archive's last piece is the one that completes it. Copies that come later don't count. If its
  check takes over ten seconds, it still replaces the remembered total, and so leaves none.
- A remembered total is taken up after the tick's own step or cut. Losses, a slow disk or a queue
  that's draining within the target don't stop that, and they cut or hold it from the next tick.
- A raise that's stopped by queueing above the target doesn't wait for the queue to go. The archive
  still counts as able to use the remembered total for two seconds.
- If a sender is first heard before the disk is ready for its pieces, it takes up the total once the
  disk is, provided that one is still remembered. Resuming a paused archive takes up nothing.
- Each unpaused archive that's being heard gets a quarter of an equal part. Then each in turn is
  raised to its need, and what's spare is split equally. None gets more than it can use.
- Turns go by rank, and then by the fewest bytes left per second left. Those at or past their targets
  go last in their rank, earliest target first. Ties go by name.
- Rank and pause last until an archive is stored or dropped, even through other contents.
- A paused archive's sender keeps its place, and its readings count. Pieces already on their way are
  kept, even if they complete it. An empty archive needs no share, so it's stored even if paused.
- A command that's answered "the disk failed" may still have been saved. If so, the report shows it,
  and it counts within two seconds.
- Time spent yielding is the time in which a queue or losses were cutting the total, or holding it
  at nothing. An archive's survives a restart, and the server's own doesn't. It leaves out pauses.
- A forecast goes by the last 20 unpaused seconds or so. For the first 15, and for 15 after a pause,
  an archive is "starting", unless even the whole line would be too slow for it.
- A failing disk marks the row of the very contents that it failed. If those couldn't be listed, or
  are stored already, or another archive has their name, only the report's first line shows it.
- The report lists every unfinished or damaged archive, and the latest 20 to be stored.
- Progress is saved every two seconds, up to the first missing piece. A restart resends the rest.
- An archive that's sent again keeps its first target, or the operator's. Other contents under an
  unfinished archive's name start it afresh, with their own target, once its sender has been silent
  for five seconds. That's so however its transfer ended, and a fresh offer counts as being heard,
  even if it's refused. The five seconds begin again after a pause of over a second in the server.
- A stored file is only read back when the same contents are offered again, so damage goes unreported
  until then. One that can't be read counts as a failing disk, and not as damage.
- Two stored copies are read back at a time. Counting those, one sender for each 126,000 bytes a
  second of line may wait in order, but at least 2 and at most 16. The rest are told that the server
  is busy, and keep trying. A file in archives/ that the catalog doesn't know takes its turn too.
- A partial file that's replaced or written to during its check is discarded, and its sender is told
  that it didn't match. A stored copy that changes during its check is read again.
- A datagram that's held back for under five seconds, while its transfer hasn't ended, is just late.
  A copy of a live transfer's offer moves its replies to that address, until its sender offers again.
- A name has up to 200 letters, digits, dots, dashes and underscores, and doesn't start with a dot.
- An archive may have 16 TiB, and a target up to 3,650 days away. There may be 256 senders at once,
  and 10,000 unfinished archives. Further senders wait their turn.
- A sender keeps trying while the server is busy or its disk is full. It gives up after ten minutes
  of silence, or its `--patience`. It may take two seconds to find that the server is back.
