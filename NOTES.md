# Notes
README.md explains the words that are used here.

## Rules that must always hold
1. The total never grows while measured queueing is above the queueing target, and the senders'
   shares always add up to no more than the total. No late archive or operator's command changes
   that.
2. A constant difference between clocks never changes a decision.
3. When payments need the line, the archives give it up, and they take it back afterward, with one
   sender or 256.
4. An archive is reported as stored only if the very file under its name was read back and matched.
   It's then on disk, whole and byte for byte, and is never replaced. A sender exits with 0 only if
   such a reading took place during its own run.
5. A piece that's damaged or forged changes nothing, and nor does playing a finished or abandoned
   transfer's datagrams again.
6. When the total is divided, no archive gets more than its quarter of an equal part while one ahead
   of it has less than it needs and can use.
7. From `done` until it's resumed or dropped, a paused archive is granted nothing, whatever restarts.
8. The total climbs a step at a time, and an archive counts as able to use only what its own pieces
   show, unless it takes up a remembered total. Doing so never lowers the total, and never raises it
   above one that it had in the last ten seconds.
9. An unfinished archive's name never passes to other contents within five seconds of its sender
   being heard, or of the server starting. That doesn't bind `drop`, which frees the name at once.
10. However many stored copies are being checked, an archive that's arriving isn't left waiting
    behind them all. It keeps its pace, apart from what the waiting senders' offers take of the line.

## Other rules
### Measuring and yielding
- In a crowd, a reading above the queueing target cuts the total at its first tick. Until that
  sender's next reading, it only holds the total at a tick that brings a reading from another sender,
  and cuts it again at a tick that brings none. So a lone sender's reading cuts at every tick.
- A pause in the server itself, such as a write that blocks, counts as queueing.
- Losing more than 2% of a tick's datagrams counts as congestion, whatever the cause.
- A datagram that's overtaken counts as lost only if it's still missing a whole tick later, so after
  50 to 100 ms. Its piece may be sent twice meanwhile. A datagram that arrives twice counts once.
- Drift of up to 250 millionths is allowed for after 40 seconds. Steeper drift, or a change in it,
  takes up to ten minutes to learn.
- A route that gets shorter during a queue hides as much of that queue, until the next cut. So just
  once, the payments may wait about twice the queueing target.
- Easing off at the line's rate takes an eighth off the total. That costs under 2% of a quiet line,
  and doesn't count as yielding.
- The total doesn't grow past about twice what the senders are using, except for a remembered total.

### Shares
- A sender's probes take up to 1 kB/s beyond its share, even when that's nothing.
- Among archives of one rank that are at or past their targets, the earliest target goes first. Ties
  go by name.
- A paused archive's readings count, and pieces already on their way are kept, even if they complete
  it. An empty archive needs no share, so it's stored even if it's paused.

### Remembered totals
- An archive's last piece is the one that completes it. Copies that come later don't count. If its
  check takes over ten seconds, it still replaces the remembered total, and so leaves none.
- A remembered total is taken up after the tick's own step or cut. Losses, a slow disk or a queue
  that's draining within the queueing target don't stop that, and they cut or hold it from the next
  tick.
- A raise that's stopped by a queue doesn't wait for the queue to go. The archive still counts as
  able to use the remembered total for two seconds, or until it has all arrived.
- If a sender is first heard before the disk is ready for its pieces, it takes up the total once the
  disk is, provided that one is still remembered. Resuming a paused archive takes up nothing.

### The report and the commands
- The report lists every unfinished or damaged archive, and the latest 20 to be stored.
- Time spent yielding is the time in which a queue or losses were cutting the total, even if it was
  nothing already. It leaves out an archive's pauses. An archive's survives a restart, and the
  server's own doesn't.
- A forecast goes by the last 20 unpaused seconds or so. For the first 15, and for 15 after a pause,
  an archive is "starting", unless the bytes that it lacks wouldn't arrive in time at the line's
  rate. As for a paused archive, that leaves out the headers, so it's a tenth too hopeful.
- A failing disk marks the row of the very contents that it failed. If those couldn't be listed, or
  are stored already, or another archive has their name, only the report's first line shows it.
- A command that's answered "the disk failed" may still have been saved. If so, the report shows it,
  and it counts within two seconds.
- While it's under way, a drop counts as a sender of that archive, with no share. So it's refused if
  there are 256 senders already.

### Names and files
- A name has up to 200 letters, digits, dots, dashes and underscores, and doesn't start with a dot.
- An archive may have 16 TiB, and a target up to 3,650 days away. There may be 10,000 unfinished
  archives, and the senders of any more wait their turn.
- An archive that's sent again keeps its first target. Other contents that take an unfinished
  archive's name start it afresh.
- Rule 9 holds however the last transfer ended, and a fresh offer counts as being heard, even if
  it's refused. The five seconds begin again after a pause of over a second in the server.
- Progress is saved every two seconds, up to the first missing piece. A restart resends the rest.
- A stored file is only read back when the same contents are offered again, so damage goes unreported
  until then. One that can't be read counts as a failing disk, and not as damage.
- Counting the two whose copies are being read back, one sender for each 126,000 bytes a second of
  line may wait in order for a check, but at least 2 and at most 16. The rest are told that the server
  is busy, and keep trying. A file in archives/ that the catalog doesn't know takes its turn too.
- A partial file that's replaced or written to during its check is discarded, and its sender is told
  that it didn't match. A stored copy that changes during its check is read again.

### Senders
- A datagram that's held back for under five seconds, while its transfer hasn't ended, is just late.
  A copy of a live transfer's offer moves its replies to that address, until its sender offers again.
- A sender keeps trying while the server is busy or its disk is full. It gives up after ten minutes
  of silence, or its `--patience`. It may take two seconds to find that the server is back.
