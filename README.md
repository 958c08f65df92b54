# Archives That Give Way
A bank copies its bulk archives to a second site, over the same line that carries its customers'
payments. This project has a UDP server that receives the archives, and a sender to go with it. The
server reads rising delay as a queue on the line, and slows the senders before the payments suffer.
Operators see progress, time spent yielding and which archives will be late, and can step in.

## Running it
`stet release` builds the server as out/main, and the sender as out/send. After that, these lines of
bash start a server, send it a file, print its report and stop it. They take about ten seconds.

    export ARCHIVE_KEY=$(head -c 24 /dev/urandom | base64)   # The server and its senders share this.
    TOKEN=$(head -c 24 /dev/urandom | base64)                # This is the operator Olga's own.
    DEMO=$(mktemp -d)

    OPERATORS=olga:$TOKEN out/main --listen 127.0.0.1:7000 --status 127.0.0.1:7001 \
        --data "$DEMO/data" --line-rate 12500000 &           # Bytes a second, so 100 Mbit/s.
    SERVER=$!

    head -c 20000000 /dev/urandom > "$DEMO/ledger.tar"
    out/send "$DEMO/ledger.tar" --to 127.0.0.1:7000 --within 6h

    exec 3<>/dev/tcp/127.0.0.1/7001; echo "status $TOKEN" >&3; cat <&3; exec 3<&-
    kill $SERVER; wait $SERVER

The sender prints `ledger.tar is stored`, and exits with 0, once the archive is safely in the data
folder's archives/. It waits out a restart of the server. If it's interrupted itself, running it
again goes on from where it was. Both programs have `--help`.

A first start prints three warnings, and none of them means that anything is wrong.
- `app: WARNING: the data folder has no store` says that the folder has no catalog yet. The catalog
  is the server's list of archives. Set `DATA_THERE=1` for later starts, so that the server refuses
  a mistyped or missing folder, and doesn't begin again with nothing.
- `journal: state wasn't in …/catalog` says that an empty catalog has now been made.
- `backup: the server doesn't know of any backup` comes at every start, until `BACKUP_SENT` names
  the folder of a backup's receipts, or is `none`. `stet doc BACKUPS` explains that. It's only about
  the catalog, and not the archives' files.

## The words that are used here
- A sender cuts its archive into **pieces**, and sends a small **probe** when it has no piece to
  send. Both bear its time. One attempt to send an archive is a **transfer**.
- **Queueing** is how far a sender's delay is above its lowest of the last ten minutes. A **reading**
  is one measurement of it.
- The **queueing target** is the most queueing that the server tolerates. The server's `--target`
  sets it, and it's 25 ms by default.
- An archive's **target** is the time by which it should be stored. The sender's `--within` sets it.
  By itself, "target" always means this one.
- The **total** is how many bytes a second all the senders may send together. The report calls it
  the allowance. The server adjusts it every 50 ms, and each adjustment is a **tick**.
- A **share** is one sender's part of the total.
- A **grant** is the reply that tells a sender its share. It lapses after a second, so a sender that
  hears nothing more stops.
- A **crowd** is more than one sender for each 63,000 bytes a second of line, so 20 or more on
  10 Mbit/s. Their probes alone would make a queue, so they probe and are answered less often.

## The report
On a busy night, `status` answers like this:

    line: yielding to a queue
    queueing: 31.5 ms, with a target of 25.0 ms
    allowance: 500.0 kB/s of 12.5 MB/s
    yielded: 3h00m since the server started
    archives: 3 unfinished, 2 in trouble

    ARCHIVE  OUTLOOK                SAVED      SIZE       SHARE   TO GO  TARGET                YIELDED  RANK
    loans    WILL MISS                10%    4.0 GB  400.0 kB/s   2h46m  2027-01-08T05:00:00Z    2h00m  high
    audit    WILL MISS (no sender)     0%  400.0 MB           -       -  2027-01-08T06:00:00Z       0s  low
    cards    on time                  75%  400.0 MB  100.0 kB/s  18m31s  2027-01-08T06:00:00Z    1m15s  high
    fx       stored on time          100%  400.0 MB           -       -  2027-01-08T02:00:00Z       0s  -

The second line gives the queueing target, and the TARGET column gives each archive's. Every outlook
in capitals counts as in trouble.

**A paused archive** is `MISSED (paused)` once its target has passed. Before that it's
`WILL MISS (paused)` if it has no sender, or if the bytes that it lacks wouldn't arrive in time at
the line's rate. Otherwise it's `paused`. That leaves out the pieces' headers, so it's a tenth too
hopeful, and a `paused` archive may already be past saving.

**A damaged copy** is found by sending a stored archive again, since the server then reads its file
back. If that's missing or different, the sender exits with 1, and the archive is `DAMAGED`. The file
is left alone and the name stays taken. To mend it, copy the right bytes into archives/, and send it
once more. Copies are checked two at a time, so a script can send any number again without stopping
the archives that are arriving.

**A failing or full disk** is shown for ten seconds after the server tells any sender of it. The
first line is then `line: the disk is failing or full`, and that sender's archive is
`WILL MISS (disk)`, or `MISSED (disk)` once past its target. That comes before every other outlook,
even a pause. A restart forgets it.

## Operators' commands
These go to the same port as `status`. It's plain text, so keep it on this machine or on a private
network.

| Command | What it does |
|-|-|
| `rank ARCHIVE high\|normal\|low TOKEN` | Chooses whose needs are met first. An archive starts as `normal`. |
| `retarget ARCHIVE TIME TOKEN` | Sets the target to TIME from now, written as for `--within`. |
| `pause ARCHIVE TOKEN` | Gives its share to the others. Its sender keeps its place, and waits. |
| `resume ARCHIVE TOKEN` | Ends a pause. |
| `drop ARCHIVE TOKEN` | Clears away an unfinished archive that nobody is sending. |

The first four work on any unfinished archive, with or without a sender. Each answers `done` once
it's saved, counts from the next tick, and is logged with the operator's name. A rank or a pause
lasts until the archive is stored or dropped, through restarts, new senders and other contents. A
new target is kept if the same contents are sent again, but other contents bring their own.

**A high archive that can't be saved still comes before every lower one,** and can make them miss
too. To let them by, pause it or lower its rank.

## How it gives way
**The server measures queueing** for each of up to 256 senders, allowing for clock drift, and goes by
the highest reading. A delay that rises and then stays mostly at one level for 30 seconds, with no
loss, counts as a new route. Bursts of payments on top of it don't matter.

**The total** climbs to the line's rate in 13 seconds. It falls by an eighth or more at each tick
above the queueing target, down to nothing, and then waits for the queue to drain. Lost pieces or a
slow disk cut it too. It also eases off after ten seconds at the line's rate, so that no queue can
creep up.

**The shares** start at a quarter of an equal part for each unpaused archive. Then each in turn is
raised to what its target needs, and what's spare is split equally. Turns go by rank, and then by
the fewest bytes left per second left, with those past their targets last in their rank. No target
or rank makes the total larger. A share changes hands only a second after it was last granted, even
if its holder has finished.

On a model of a 10 Mbit/s line that's a tenth full of payments, the archives take about 85% of the
rest, and a payment waits 4 ms on average. If the payments jump to nine tenths, they do meet a brief
queue, of up to a round trip plus 175 ms, since the senders have to hear of it. They then wait about
9 ms. With 256 senders they wait 7 ms, the replies take 4% of the way back, and afterward the
archives take about 90% of what's spare. On loopback, one sender reached about 80 MB/s.

## How a batch goes on
A batch is files that are sent one after another, as by a script. It needs no option, and doesn't
have to climb from nothing for each file. Ten files of 1 MB take about 27 seconds on a quiet
10 Mbit/s line, where climbing for each takes 47.

When an archive is stored, the server remembers the total as it was when the last piece arrived,
until ten seconds after that piece. The next archive to be stored replaces it, even with a lower
one, and a restart forgets it. A transfer that brought no piece, or that ends in any other way,
neither leaves a total nor clears one.

Each sender that's first heard meanwhile takes it up, unless its archive is paused. The total is
raised to the remembered one, and for two seconds that archive counts as able to use it. From there
the total moves and is divided as usual. It isn't raised if any sender's reading is above the
queueing target at that tick, since the payments come first.

A small transfer doesn't take up a total, leave one or clear one, since it could be over before its
own queue had cut the total. It's small if, when its sender is first heard, it has fewer bytes left
to send than a fifth of the line's rate. On 10 Mbit/s, that's under 250,000.

## Limits
### Where the payments can suffer
- Customer traffic that keeps a steady queue passes for a new route, and loses a third of the line.
- A queue that never empties can pass for the minimum, as under a stream of short archives on a
  nearly full line. With payments at 97% of 10 Mbit/s, five minutes of files of 80 to 88 kB took
  their median wait to between 40 and 120 ms. It stayed under 15 ms with the other sizes that were
  tried, from 35 to 300 kB, and with each size at 95%.
- If the payments surge between two files of a batch, the next file still starts at the remembered
  total. They then meet the same brief queue as when they surge during a file.
- A cut may take a second to bind a sender whose grants are lost.
- A line bears one sender for each 4,200 bytes a second: all 256 from 8.7 Mbit/s, 119 on 4 Mbit/s,
  and 29 on 1 Mbit/s. The server doesn't enforce that. More senders still take 70 bytes a second
  each, which never yields. Even on a line that bears them, a crowd's probes need 2% of it.

### Where the archives slow or stop
- If one piece takes longer on the line than the queueing target, the archives almost stop. A larger
  `--target` helps.
- Nothing arrives over a round trip of more than a second.
- One sender's bad path or clock stops every archive, even if that sender's own is paused. So does a
  route that keeps changing. A longer route with losses may stop them for ten minutes.
- At the default queueing target, a 30 ms burst of payments at twice the line's rate every five
  seconds leaves the archives 40 to 50% of the line.
- On a line of under 63,000 bytes a second, even a lone sender is a crowd, and probes less often.
  Its high reading cuts the total at every tick until its next.
- A crowd is slowed by random losses. With one datagram in 200 lost, 256 senders get a fifth of the
  line, and one gets a third. On 1 Mbit/s, use 16 senders at most, or they get only a fifth of it.
- A 257th sender is refused until there's room, however urgent it is, and isn't yet in the report.
  Paused archives' senders count toward the 256, and toward a crowd.
- A sender that's told to wait takes about 130 bytes a second, which never yields. So beside 400
  that were waiting for checks on 10 Mbit/s, 30 MB took 44 seconds, against 38 alone.

### Targets and the report
- A large archive with a distant target can sink a nearer one when both would fit. Ranking the
  nearer one high saves both.
- An archive that's first heard after its target gets that moment as its target.
- A target means stored and checked, and the forecast leaves out the check, which takes about a
  second a gigabyte. So a large archive can be "on time", and then be stored late.
- In a crowd, most of the time spent yielding to one sender's queue isn't counted.

### Files and security
- A file that grows after its sender starts is stored as it was.
- Finishing an archive by hand, by copying it into archives/, leaves its partial file behind.
- If a partial file is replaced in the instant of its move, and the server or its disk fails before
  it's moved back, the wrong file stays in archives/. It isn't reported as stored, and the archive
  is refused as a conflict until that file is removed.
- Data from before there were ranks opens as it is, but going back to that build takes a backup.
- There's one shared key, a token for each operator, and no encryption.
- A recorded offer, replayed rapidly, can stall a live transfer until its sender gives up.

## What's proved
Each rule is proved of the code that makes the decision, and each paragraph ends with any part of it
that's only tested. It's also only tested that the running programs give that code the right
settings, times and datagrams, and then send or show its answers unchanged.

- **Yielding.** The total never grows while any sender's reading is above the queueing target,
  whatever the archives' targets, ranks and pauses are. Such a reading cuts the total by at least an
  eighth at every tick for a second, unless a newer one replaces it. In a crowd, it only has to cut
  within its first 50 ms.
- **Clocks.** Adding any constant to each sender's times changes none of the server's decisions
  about the line, however long it runs: not a grant, a piece that's kept, or a figure for the
  report. That the sender itself acts the same on any clock is only tested.
- **Shares.** Each tick's shares add up to no more than the total, which is never above the line's
  rate. A sender that has lost grants may still be obeying an older one, from the last second. Even
  then, the shares being obeyed add up to no more than the highest total since the oldest was
  granted. A server grants nothing in its first second, so its last run's grants can lapse.
- **Senders.** A sender takes no larger share from a grant than it was given. It begins no piece on
  that grant more than a second after it sent the datagram that the grant answers. That it spaces
  its pieces at that share, and follows a newer grant at once, is only tested.
- **Turns.** The total is divided among the unpaused archives that are being heard. Each one's part
  is at least a quarter of an equal one, if it can use that, and never more than it can use. None
  gets more than that quarter while one ahead of it has less than it needs and can use. None gets
  less than it needs and can use unless the whole total has been given out. A higher rank is always
  ahead, and within a rank, one with time left is ahead of one that's past its target. The rest is
  only tested: which archives are counted, what each needs and can use, the rest of the order, the
  equal split of what's spare, and that each is granted all of its part once others' grants have
  lapsed.
- **Pauses.** No tick grants anything to a transfer that's marked as paused. That it's so marked
  from `done` until it's resumed, through restarts and new senders, is only tested.
- **Batches.** A tick raises the total by no more than a 256th of the line's rate, except to a
  remembered total that's under ten seconds old. What's remembered is a total that the server really
  had, and taking it up never lowers the total. An archive that hasn't taken one up counts as able
  to use no more than twice its recent rate, plus a 64th of the line. A transfer that's marked as
  small takes up nothing, and its pieces note no total to be remembered. Which transfers are small,
  which moment's total is remembered, which other senders take it up and when, and their two
  seconds, are only tested.
- **Probes.** At the interval that the server works out, all the senders' probes fit within the
  total, or a sixtieth of the line if that's more. The line has to have 4,200 bytes a second for
  each sender. That senders keep to the interval, and what offers and replies take, is only tested.
- **Storing.** The server decides that an archive is stored only if a file was read back and matched
  during that transfer, and the catalog has recorded it. It's recorded only after a file has been
  moved into archives/, or a matching one found there. This trusts the store's library and the disk.
  That the digest covers the whole file, that the bytes were synced first, and that a sender exits
  with 0 only on the server's "stored" for its own transfer, is only tested.
- **Names.** Other contents replace an unfinished archive only if its name has just been found free,
  which it never is within five seconds of the server starting to listen, or of a time noted as when
  its sender was heard. That each transfer's last datagram and each fresh offer is noted, that a
  pause in the server doesn't count as silence, and that a name does come free, is only tested.
- **Checks.** No stored copy is read back except through the function that waits for a turn. How
  many go at once, and that archives keep their pace meanwhile, is only tested.
- **Recordings.** A sender's offer of an archive starts a transfer only if it repeats a challenge
  that this run of the server gave out in the last five seconds. An offer that has been used or
  refused never starts one afterward. That each run and each transfer has a number of its own, and
  that an ended transfer's pieces and probes are ignored, is only tested.
- **Odd datagrams.** No time, sequence number or piece from a sender crashes the server as it's
  measured and kept. That the ticks afterward survive any times is only tested.
- **Forecasts.** Once an unpaused archive has a pace, it's called on time exactly when that pace
  would bring the rest by its target. A paused one is in trouble exactly when it's late, has no
  sender, or lacks more bytes than the line's rate would bring in time, with no headers counted.
  Whatever those say, one that's noted as failed by the disk is in trouble, with the disk as the
  reason. Measuring the pace, which of the first two forecasts an archive gets, and noting the
  disk's failures for ten seconds, is only tested.

## What's checked at run time
- The programs check every datagram's HMAC. The server reads each archive back, and checks its
  SHA-256, before moving it to archives/.
- It checks that the file under the archive's name is the very one that it read, with the same
  identity, size and time of change. It's proved that no archive is found whole without that check.
  A write that leaves both the size and the time as they were isn't seen.
- It refuses any change to the catalog that would replace or forget a stored archive.

## What's only tested
Anything that isn't listed above is only tested. Above all, that includes whether the measured
queueing is close to the real one, whether the payments really get the line and give it back, and
whether a stored archive survives a crash. There are four kinds of test.

- **Each module has its own,** beside it. They show, for example, that a lost datagram cuts the total
  and an overtaken one doesn't, and that a file which changes during its check isn't vouched for.
- **A model line** in src/shared_line.tests carries payments and up to 256 senders, with clock drift,
  changes of route, bursts, losses and reordering. Its tests look at how long the payments wait,
  which archives meet their targets, and what the senders are obeying at every millisecond.
- **Scenes** in src/scenes/ run both programs on a simulated network, disk and clock, with a file for
  each subject. They cover the protocol, the report, the commands, names, batches, checks and
  recordings, through races, crashes, power cuts and a failing disk.
- **Scripts** run the built programs. Those in test/ try the limits on senders and archives, a
  hundred checks at once, and a line with payments. Those in slow/ run the cases that take minutes.

`stet prove --thorough` and then `stet test --thorough --scripts` run all of that but slow/, whose
scripts each say how to run them by hand.

## Where things are
PROTOCOL.md describes the datagrams. NOTES.md has the rules that must always hold, and the smaller
ones that this page leaves out. The sender is in src/send/, and what both programs use is in share/.
The server starts at src/main.stet, and these are its other modules in src/.

| Job | Modules |
|-|-|
| Reading datagrams, and refusing recorded offers | intake, challenges |
| Running each tick for all the transfers, with no I/O | receiver, transfer |
| Measuring queueing, losses and rates | sender_clock, gauge, link, meter |
| Setting the total, and remembering it for a batch | allowance, carryover |
| Dividing the total, and timing probes and grants | shares, standing, outstanding, cadence |
| Deciding who may have a name | names, holds |
| Writing, checking and recording archives | keeper, vault, rechecks, catalog |
| Carrying out operators' commands | console, choices, terms, drops |
| Writing the report | report, forecast, troubles |
