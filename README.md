# Archives That Give Way
A UDP server that receives a bank's bulk archives over the line that also carries its payments, and
a sender to go with it. The server reads rising delay as a queue, and shrinks the senders' allowance
before the payments suffer. Operators see progress, time spent yielding, and which archives will
miss their targets, and can rank, retarget or pause them.

## Running it
`stet release` builds the server as out/main, and the sender as out/send. Then, in bash:

    export ARCHIVE_KEY=$(head -c 24 /dev/urandom | base64)   # The server and its senders share this.
    TOKEN=$(head -c 24 /dev/urandom | base64)

    OPERATORS=olga:$TOKEN out/main --listen 127.0.0.1:7000 --status 127.0.0.1:7001 \
        --data data --line-rate 12500000 &                   # Bytes a second, so 100 Mbit/s.

    head -c 20000000 /dev/urandom > /tmp/ledger.tar
    out/send /tmp/ledger.tar --to 127.0.0.1:7000 --within 6h

    exec 3<>/dev/tcp/127.0.0.1/7001; echo "status $TOKEN" >&3; cat <&3

The sender exits with 0 once the archive is safely in data/archives/. It waits out a restart of the
server, and if it's interrupted itself, running it again goes on from where it was. Both programs
have `--help`, and `--target` sets the queueing that the server tolerates, which is 25 ms by default.

On a busy night, the report looks like this:

    line: yielding to a queue
    queueing: 31.5 ms, with a target of 25.0 ms
    allowance: 500.0 kB/s of 12.5 MB/s
    yielded: 3h00m since the server started
    archives: 3 unfinished, 2 in trouble

    ARCHIVE  OUTLOOK                SAVED      SIZE       SHARE   TO GO  TARGET                YIELDED  RANK
    loans    WILL MISS                10%    4.0 GB  400.0 kB/s   2h46m  2027-01-08T05:00:00Z    2h00m  high
    audit    WILL MISS (no sender)     0%  400.0 MB           -       -  2027-01-08T06:00:00Z       0s  low
    cards    on time                  75%  400.0 MB  100.0 kB/s  18m31s  2027-01-08T06:00:00Z    1m15s  high
    fx       stored on time          100%  400.0 MB           -       -  2027-01-08T02:00:00Z       0s  -

If a stored archive is sent again, the server reads its file back. If that's missing or different,
the sender exits with 1, and the report lists the archive as `DAMAGED` and in trouble. The file is
left alone and the name stays taken. To mend it, copy the right bytes into data/archives/, and send
it once more. Copies take turns to be checked, two at a time, so a script can send any number again
without stopping the archives that are arriving. Its senders just wait. (src/rechecks.stet)

For ten seconds after the server tells any sender that the disk is failing or full, the report's
first line is `line: the disk is failing or full`. For those ten seconds, that sender's archive is
in trouble, as `WILL MISS (disk)`, or `MISSED (disk)` once past its target. That comes before every
other outlook, even a pause. A restart forgets it. (src/troubles.stet)

## Operators' commands
These go to the same port as `status`. It's plain text, so keep it on this machine or on a private
network.

| Command | What it does |
|-|-|
| `rank ARCHIVE high\|normal\|low TOKEN` | Chooses whose needs are met first. An archive starts as `normal`. |
| `retarget ARCHIVE TIME TOKEN` | Sets the target to TIME from now, written as for `--within`. |
| `pause ARCHIVE TOKEN` | Gives its part to the others. Its sender keeps its place, and waits. |
| `resume ARCHIVE TOKEN` | Ends a pause. |
| `drop ARCHIVE TOKEN` | Clears away an unfinished archive that nobody is sending. |

The first four work on any unfinished archive, with or without a sender. Each answers `done` once
it's saved, counts from the next tick, and is logged with the operator's name. A rank or a pause
lasts until the archive is stored or dropped, through restarts, new senders and other contents. A
new target is kept if the same contents are sent again, but other contents bring their own.

**A high archive that can't be saved still comes before every lower one,** and can make them miss
too. To let them by, pause it or lower its rank.

A paused archive is `MISSED (paused)` once its target has passed. Before that it's
`WILL MISS (paused)` if it has no sender or even the whole line would be too slow, and otherwise
`paused`. The first two count as in trouble.

## How it gives way
- **Queueing** is how far a sender's delay is above its lowest of the last ten minutes, allowing for
  clock drift. A delay that rises and then stays mostly at one level for 30 seconds, with no loss, is
  a new route. Bursts of payments on top of it don't matter. The server goes by the sender with the
  highest reading. (src/gauge.stet)
- **The total** is adjusted every 50 ms. It climbs to the line's rate in 13 seconds, and falls by an
  eighth or more at each tick above the target, down to nothing. Lost pieces or a slow disk cut it
  too. After a queue, it waits for that to drain. It also eases off after ten seconds at the line's
  rate, so that no queue can creep up. (src/allowance.stet)
- **The shares** start at a quarter of an equal part for each unpaused archive. Then each in turn is
  raised to what its target needs, and what's spare is split equally. Turns go by rank, and then by
  the fewest bytes left per second left, with those past their targets last in their rank. No target
  or rank makes the total larger. A share changes hands only once the grants that gave it have
  lapsed. (src/shares.stet, src/standing.stet, src/outstanding.stet)
- **Probes and grants** thin out in a crowd, which on 10 Mbit/s is 20 senders or more. When the total
  is nothing, all the probes together take a sixtieth of the line. (src/cadence.stet)

src/receiver.stet ties those together without any I/O, src/intake.stet has the socket, and
src/keeper.stet the disk. src/challenges.stet tells a fresh offer from a recorded one, and
src/holds.stet keeps a name for its archive between transfers. PROTOCOL.md describes the datagrams,
and NOTES.md has the smaller rules.

On a model of a 10 Mbit/s line that's a tenth full of payments, the archives take about 85% of the
rest, and a payment waits 4 ms on average. If the payments jump to nine tenths, they do meet a brief
queue, of up to a round trip plus 175 ms, since the senders have to hear of it. They then wait about
9 ms. If instead they have a 30 ms burst at twice the line's rate every five seconds, each burst cuts
the total, and the archives get 40 to 50% of the line. On loopback, one sender reached about
80 MB/s.

With 256 senders and payments at nine tenths, a payment waits 7 ms on average, and the replies take
4% of the way back. Afterward the archives take about 90% of what's spare.

## How a batch goes on
A script that sends one file after another doesn't have to climb from nothing for each, and needs no
option. When an archive is stored, the server remembers the total as it was when the last piece
arrived, until ten seconds after that piece. The next archive to be stored replaces it, even with a
lower one, and a restart forgets it. A transfer that brought no piece, or that ends in any other
way, neither leaves a total nor clears one. (src/carryover.stet)

Each sender that's first heard meanwhile takes it up, unless its archive is paused. The total is
raised to the remembered one, and for two seconds that archive counts as able to use it. From there
the total moves and is divided as usual. **It isn't raised if any sender's queueing is above the
target at that tick,** since the payments come first.

**A small transfer doesn't take up a total, leave one or clear one.** It's small if, when its sender
is first heard, it has fewer bytes left to send than a fifth of the line's rate. On 10 Mbit/s,
that's under 250,000.

Ten files of 1 MB take about 27 seconds on a quiet 10 Mbit/s line, where climbing for each takes 47.
Each file still waits up to a second for the last one's grants to lapse.

## Limits
- A line bears one sender for each 4,200 bytes a second: all 256 from 8.7 Mbit/s, 119 on 4 Mbit/s,
  and 29 on 1 Mbit/s. The server doesn't enforce that. More senders still take 70 bytes a second
  each, which never yields. On 1 Mbit/s, use 16 at most, or the archives get only a fifth of the line.
- On a line of under 63,000 bytes a second, even a lone sender is a crowd. So its high reading cuts
  the total once, and then only holds it until the next.
- Even on a line that bears them, a crowd's probes need 2% of it. And a crowd is slowed by random
  losses: with one datagram in 200 lost, 256 senders get a fifth of the line, and one gets a third.
- A 257th sender is refused until there's room, however urgent it is, and isn't yet in the report.
  Paused archives' senders count toward the 256, and toward a crowd.
- A queue that never empties can pass for the minimum, as under a stream of short archives on a
  nearly full line. With payments at 97% of 10 Mbit/s, five minutes of files of 80 to 88 kB took
  their median wait to between 40 and 120 ms. It stayed under 15 ms with the other sizes that were
  tried, from 35 to 300 kB, and with each size at 95%.
- If the payments surge between two files of a batch, the next file still starts at the remembered
  total. They then meet the same brief queue as when they surge during a file.
- A longer route with losses may stop the archives for ten minutes. The payments come first.
- A sender that's told to wait takes about 130 bytes a second, which never yields. So beside 400
  that were waiting for checks on 10 Mbit/s, 30 MB took 44 seconds, against 38 alone.
- If a partial file is replaced in the instant of its move, and the server or its disk fails before
  it's moved back, the wrong file stays in archives/. It isn't reported as stored, and the archive
  is refused as a conflict until that file is removed.
- There's one shared key, a token for each operator, and no encryption.
- The default target is 25 ms, at which a 30 ms burst of payments every five seconds costs the
  archives half the line.
- Shares are exact as granted, and a cut may take a second to bind.
- A target means stored and checked, and the forecast leaves out the check, which takes about a
  second a gigabyte. So a large archive can be "on time", and then be stored late.
- Data from before there were ranks opens as it is, but going back to that build takes a backup.

## What's proved
Each rule is proved of the code that makes the decision. That the running programs give that code
the right settings, times and datagrams, and then send or show its answers unchanged, is only
tested. A tick is one of the server's adjustments, which come every 50 ms.

- **Yielding.** The total never grows while any sender's measured queueing is above the target,
  whatever the archives' targets, ranks and pauses are. Such a reading cuts the total by at least an
  eighth at every tick for a second, unless a newer one replaces it. In a crowd, it only has to cut
  within its first 50 ms. A crowd is more than one sender for each 63,000 bytes a second of line.
- **Batches.** A tick raises the total by no more than a 256th of the line's rate, except to a
  remembered total that's under ten seconds old. What's remembered is a total that the server really
  had, and taking it up never lowers the total. An archive that hasn't taken one up counts as able
  to use no more than twice its recent rate, plus a 64th of the line. A transfer that's marked as
  small takes up nothing, and its pieces note no total to be remembered. Which transfers are small,
  which moment's total is remembered, which other senders take it up and when, and their two
  seconds, are only tested.
- **Probes.** At the interval that the server works out, all the senders' probes fit within the
  total, or a sixtieth of the line if that's more. The line has to have 4,200 bytes a second for
  each sender. That senders keep to the interval, and what offers and replies take, is only tested.
- **Clocks.** Adding any constant to each sender's times changes none of the server's decisions
  about the line, however long it runs: not a grant, a piece that's kept, or a figure for the
  report. That the sender itself acts the same on any clock is only tested.
- **Shares.** Each tick's shares add up to no more than the total, which is never above the line's
  rate. A sender that has lost grants may still be obeying an older one, from the last second. Even
  then, the shares being obeyed add up to no more than the highest total since the oldest was
  granted. A server grants nothing in its first second, so its last run's grants can lapse.
- **Senders.** A sender takes no larger share from a grant than it was given. It begins no piece on
  that grant more than a second after it sent the datagram that the grant answers. That it spaces
  its pieces at that share, and follows a newer grant at once, is only tested.
- **Turns.** The total is divided among the unpaused archives that are being heard. Each one's part
  is at least a quarter of an equal one, if it can use that, and never more than it can use. None
  gets more than that quarter while one ahead of it has less than it needs and can use. None gets
  less than it needs and can use unless the whole total has been given out. A higher rank is always
  ahead, and within a rank, one with time left is ahead of one that's past its target. The rest is
  only tested: which archives are counted, what each needs and can use, the rest of the order, the
  equal split of what's spare, and that each is granted all of its part once others' grants have
  lapsed.
- **Pauses.** No tick grants anything to a transfer that's marked as paused. That it's so marked
  from `done` until it's resumed, through restarts and new senders, is only tested.
- **Storing.** The server decides that an archive is stored only if a file was read back and matched
  during that transfer, and the catalog has recorded it. It's recorded only after a file has been
  moved into archives/, or a matching one found there. This trusts the store's library and the disk.
  That the digest covers the whole file, that the bytes were synced first, and that a sender exits
  with 0 only on the server's "stored" for its own transfer, is only tested.
- **Names.** Other contents take an unfinished archive's name only if it has just been found free,
  which it never is within five seconds of the server starting to listen, or of a time noted as when
  its sender was heard. That each transfer's last datagram and each fresh offer is noted, that a
  pause in the server doesn't count as silence, and that a name does come free, is only tested.
- **Checks.** No stored copy is read back except through the function that waits for a turn. How
  many go at once, and that archives keep their pace meanwhile, is only tested.
- **Recordings.** An offer starts a transfer only if its challenge is from this run of the server,
  and under five seconds old. An offer that has been used or refused never starts one afterward.
  That each run and each transfer has a number of its own, and that an ended transfer's pieces and
  probes are ignored, is only tested.
- **Odd datagrams.** No time, sequence number or piece from a sender crashes the server as it's
  measured and kept. That the ticks afterward survive any times is only tested.
- **Forecasts.** Once an unpaused archive has a pace, it's called on time exactly when that pace
  would bring the rest by its target. A paused one is in trouble exactly when it's late, has no
  sender, or would miss even with the whole line. Whatever those say, one that's noted as failed by
  the disk is in trouble, with the disk as the reason. Measuring the pace, which of the first two
  forecasts an archive gets, and noting the disk's failures for ten seconds, is only tested.

## What's checked at run time
- Every datagram's HMAC, and every archive's SHA-256, read back before it's moved to archives/.
- That the file under an archive's name in archives/ is the very one that was read back: it has the
  same identity, size and time of change as before the reading. It's proved that no archive is found
  whole without that check. A write that leaves both the size and the time as they were isn't seen.
- No change to the catalog replaces or forgets a stored archive.

## What's only tested
- That the measured queueing is close to the real one, and that payments really do get the line
  and give it back. The model line has up to 256 senders, clock drift, changes of route, bursts of
  payments, losses and reordering (src/shared_line.tests). The built programs run on a plainer one
  (test/shared_line.py), and by hand with 256 senders (slow/crowd.py).
- That even a slow sender stops when it's cut, that senders which start together don't send
  together, and that one that's waiting its turn hardly uses the line (src/scenes/).
- That a datagram that's lost cuts the total, and one that's only overtaken doesn't.
- That what the real pacers are obeying stays within that highest total at every millisecond, as
  senders join, finish, fall silent and lose grants (src/shared_line.tests), and that real senders'
  pieces do when one is cut off (src/scenes/).
- That the running server yields at the operator's `--target`, and gives an urgent archive the share
  that its target needs (src/scenes/).
- That an archive which fits is saved from late ones, even 255 of them, and that a rank decides
  between two that can't both fit (src/shared_line.tests, and by hand slow/choices.py).
- That a batch goes on as described, through a restart, a pause or a slow disk, and gives way to
  payments at 90 and 95%, and at 97% with files of 70 kB (src/scenes/, src/shared_line.tests, and
  by hand slow/batch.py and slow/small_files.py).
- That the operators' commands are answered, logged and kept as described, even if they race, the
  disk fails or the server crashes (src/scenes/).
- That an archive which was reported as stored survives crashes, power cuts and a failing disk, and
  that an interrupted one resumes (src/scenes/).
- That a damaged copy stays in the report until it's found whole, and that checking one holds up no
  other transfer (src/scenes/).
- That an archive is stored on time beside hundreds of checks, and that each of their senders gets
  its verdict (src/scenes/, test/rechecks.py, and by hand slow/many_checks.py).
- That a file which is replaced, rewritten or removed at any point of its check isn't vouched for,
  and that sending it again works (src/vault.tests, and by hand slow/swapped_files.py).
- That a live archive keeps its name through a restart, a freeze or a failing disk, and that the
  report shows such a disk (src/scenes/, and by hand slow/restarts.py and slow/failing_disk.py).
- That neither end acts on a forged datagram, and that a recording changes no file, row or share,
  however its transfer ended (src/scenes/).
- The protocol, the report, and the limits on senders and archives (test/limits.py).
