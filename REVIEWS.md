# Reviews

## 2027-01-08, at 8d42948
I ran the released server and sender, mostly through a relay that plays a line: one queue, which
takes each datagram's size divided by the line's rate to pass it, and then 10 ms. Unless a case says
otherwise, the line is 10 Mbit/s with payments at 10%, and `--target` is the default.

These went right: six kills of the server among five lossy transfers, with one paused; round trips
of up to 900 ms; batches of 1 to 100 kB files, with payments at up to 95%; a 1 GB file; pipes,
folders, links, odd names and the ends of `--within`; a second address of the server; a partial file
that's cut short, changed, removed or replaced while pieces arrive, or is a link; mending a missing
copy; a wrong token; and 75 seconds of wild stamps. I didn't try a full disk or a power cut.

### Bugs, worst first
1. **On a slow line that's empty, an archive yields all the same, and gets under 2% of it.**
   - Input: a line of 32,000 bytes a second with no payments, `--line-rate 32000`, and one sender
     with 300 kB and `--within 2m`.
   - Right: stored on time, in about 20 s, with no time spent yielding. Nothing else is on the line,
     so there's no queue. The rate is one that the server takes, and README.md's limits give such
     lines no warning of this. With `--target 200ms`, the same run takes 21 s.
   - Seen: after 400 s it was 58% saved and `MISSED`, with 24 s yielded. Pieces had 1.5% of the line,
     and a payment would have waited 0.3 ms on average.
   - At 40,000 bytes a second it had 1.9%, and at 48,000 it had 7%. Faster lines do the same under a
     smaller target: with `--target 5ms`, 1% of 1 or 2 Mbit/s. At 1 Mbit/s, 3 MB was 14% saved after
     400 s, and takes 40 s with the default target.

2. **A partial file that's replaced during its check is stored unchecked, and the sender exits
   with 0.** This takes something else that writes in the data folder, such as a restore.
   - Input: send a 1 GB file `big` over loopback, with `--line-rate 125000000`. As soon as the report
     shows it 100% saved, rename a 4-byte file onto data/partial/big. There's about a second for each
     gigabyte in which to do it.
   - Right: it isn't reported as stored until the right bytes are in archives/ (NOTES.md, rule 5).
     That's what happens if the file is replaced earlier, while pieces are arriving.
   - Seen: the sender exited with 0, the report said `big  stored on time  100%  1.0 GB`, and
     data/archives/big had the 4 bytes.

3. **A restart can give a live archive's name to other contents, for good.**
   - Input: send 30 MB as `a`. Three seconds later, send another file of 300 kB with `--name a`, which
     is told to wait. After six to eight more, stop the server with SIGTERM and start it at once.
   - Right: the first archive goes on. NOTES.md lets other contents take an unfinished archive's name
     only "once its sender has been silent for five seconds", and this sender never stopped.
     README.md says that a sender waits out a restart.
   - Seen, in two runs of four: the first archive's 12% was thrown away, and the other file was
     stored as `a`. The first sender exited with 1, and "a different archive is stored under that
     name". The report had no sign of the first archive.

4. **In a crowd, most of the time spent yielding isn't counted, and the report hides the queue.**
   - Input: 100 senders. Once they're running, add 100 to 130 ms of delay to just one of them, as a
     queue on its own path would, for 25 seconds.
   - Right: about 25 s yielded, as it is with 10 senders. NOTES.md counts the time in which a queue
     was cutting the total "or holding it at nothing", and SPEC.md has operators see that time.
   - Seen: the allowance was 0 B/s at each of 87 looks in the last 20 s, and all 100 archives came to
     be in trouble. Yet the server had yielded 3 s, as had the rows that I read. 78 of the looks said
     "letting a queue drain", and the last gave the queueing as 1.5 ms.

5. **A lone sender's high reading on a slow line cuts the total at every tick, and not once.**
   - Input: `--line-rate 32000`, and one sender that probes every 197 ms, as it's told to. With the
     total at 500 B/s, one probe is 28 ms late, and no more follow.
   - Right: 437 B/s until the next reading. README.md's limits say that it "cuts the total once, and
     then only holds it until the next", and NOTES.md says so of any crowd.
   - Seen, at each tick: 437, 382, 334, 292, 255, 223, 195 and 170 B/s. Four of those cuts came
     before the next probe was due.

### For the owner to decide
Each of these follows the ticket, README.md or NOTES.md, and could still hurt. I saw each one.

- **A trickle of tiny files now slows a long archive.** Beside a script that sends 1 kB files one
  after another, the archives had 55 to 60% of the line, against 80% without the script. Before
  totals were remembered, they kept 79%. The script itself went from 64 files a minute to 165 or
  more. Should an archive count as able to use more than it has left to send? README.md doesn't
  mention this.
- **A batch on a nearly full line keeps the payments waiting.** After a 12 MB file, with payments at
  96%, files of 60 kB made them wait 84 ms on average. At 97%, files of 50 kB made it 157 ms, and
  filled the 250 ms buffer. At 95%, the worst average was 23 ms. NOTES.md already asks about this.
- **One sender with a bad path or clock stops every archive, and no command helps.** With one delay
  40 ms up and rising by 1 ms a second, the total stayed at nothing for all 90 s after that archive
  was paused, and `drop` was refused. The report doesn't say which sender it is. Should a paused
  archive's readings count?
- **A route that's 50 ms longer and loses one datagram in 100 stops the archives.** No piece moved in
  the 100 s that I watched.
- **A stored file that's lost stays "stored on time",** even through a restart, until it's sent again.
- **256 paused senders keep an urgent archive out,** on an idle line. The report leaves it out, and
  says "0 in trouble".
- **Over a round trip of 1.1 s nothing arrives, and the sender waits without a word.** The report
  says `WILL MISS`, but shows a clear line and a share of 19.5 kB/s.

## 2027-01-08, at 897b35d
The code is the same as in the review above, so its bugs stand, and I looked where it didn't. I ran
the released programs on loopback or through the same kind of relay, and made the server's calls on
the disk fail or stall with strace. The defaults are as above.

These went right: no archive was lost or spoiled by a full disk, failing syncs or syncs of 7 s, and
all went on afterward; 100 Mbit/s with a 200 ms round trip, a 10 ms buffer, losses or 20 ms of
reordering; 60% of the replies lost; 100 senders over a 600 ms round trip; ten minutes or more of
drift at 240 and 450 millionths, of a slewed clock, and of absurd stamps; a longer route with
jitter; 60,000 stored and 9,990 unfinished archives, with the report read every second; stopping
the server during a check; IPv6; a second server on the same port or folder; a file that's edited
as it's sent; and odd times for `retarget` and `--patience`. I didn't try a power cut, a disk that's
really full, or setting the server's date.

### Bugs, worst first
1. **Sending many stored archives again stops every other archive, on an empty line.**
   - Input: `--line-rate 12500000`, on loopback, with 100 archives of 400 MB stored. Send all 100
     again at once, as a script that looks for damage would. (I started them with the server down,
     so that their own hashing was over.) Then send a new file of 30 MB with `--within 30s`.
   - Right: stored on time, with no time yielded. Without the 100, it takes under 12 s. They send
     nothing but probes, and README.md says that checking a copy "holds up no other transfer".
     NOTES.md counts a pause in the server as queueing, but this lasts as long as the checks do.
   - Seen, in both runs: the allowance was 0 B/s for over 50 s, and the report said "yielding to a
     queue", of up to 2.2 s. The file was stored late, after about 65 s, with 52 and 53 s yielded.
   - With 40 sent again it took over 20 s. An archive that was running at 12.5 MB/s when 40 checks
     of 1 GB began fell to about 2 MB/s, for the minute that they took.

2. **While the disk is failing, the report says "0 in trouble" half the time, and blames the sender
   for the rest.**
   - Input: send 30 MB with `--within 90s`. After 12 s, make the catalog's syncs fail, by
     `strace -f -e inject=fdatasync:error=EIO -p SERVER`. Read the report 100 times in 30 s.
   - Right: in trouble at every look. Nothing can be saved, and SPEC.md has operators see which
     archives will miss. The archive is past its first 15 s, and its sender never stops trying.
   - Seen: it stayed 13% saved. 51 looks said "the line is clear", `starting` and "0 in trouble".
     The other 49 said `WILL MISS (no sender)`.
   - With a full disk (`inject=pwrite64:error=ENOSPC`), 91 said "no sender" and 7 "0 in trouble".
     None of the 200 had the disk on its first line or in the row, though the logs do name it.

3. **An archive that's first heard after its target gets the wrong target, and the wrong turn.**
   - Input: with the server down, send two files of 30 MB, `early` with `--within 5s` and `later`
     with `--within 40s`. Start the server a minute later.
   - Right: the report gives targets 55 and 20 s before the start, and `early` goes first. NOTES.md
     has late archives go "earliest target first".
   - Seen, in all ten runs: both were `MISSED`, but each TARGET was the moment at which the server
     first heard it, so the report hides how late they are. In two of the runs, `later` got 1.1 MB/s
     and `early` 156 kB/s.

4. **A paused archive that even the whole line couldn't save isn't shown as in trouble.**
   - Input: `--line-rate 1250000`, and a sender with 4.4 GB. Pause it at once, and `retarget` it
     to `1h`.
   - Right: `WILL MISS (paused)`, as README.md says when "even the whole line would be too slow".
     Each 1,152 bytes take 1,265 of the line (PROTOCOL.md), so it needs 64 minutes.
   - Seen: `paused`, and "0 in trouble". Resumed with the line to itself, it was `WILL MISS`, with
     1h04m to go.

### For the owner to decide
Each of these follows README.md or NOTES.md, or isn't covered by them, and I saw each one.

- **Customer traffic that keeps a steady queue is taken for a new route, and loses a third of the
  line.** With a flow that keeps 100 kB in flight, as a TCP window does, the queue stood at 60 ms.
  The archives yielded for half a minute, climbed to 31% of the line, and kept that for five
  minutes. The flow waited 97 ms on average, while the report put the queueing under 25 ms.
- **Someone without the key can end a transfer, with one recorded datagram.** I sent a copy of a
  live offer 100 times a second from another port. Progress stopped, and once its `--patience` was
  up, the sender exited with 1 and "the receiver doesn't answer". NOTES.md says only that the
  replies move "until its sender offers again".
- **A route that keeps changing stops the archives.** On a 2 Mbit/s line, they had at most 0.1% of it
  for over three minutes, when one second in 30 went by a path 40 ms shorter. It was the same when
  each datagram took either of two paths, 35 ms apart. README.md's limits mention neither.
- **An urgent archive misses so that one with time to spare can keep its pace.** Beside 1.8 GB due in
  an hour, 55 MB due in 90 s got a third of the allowance, and was half saved at its target. Going
  first, it would have taken about a minute, and the other had over ten to spare. Should turns save
  both when both can be saved? For now, an operator has to notice and rank it.
- **A file that grows after its sender has started is stored short, with exit code 0.** I added 1 MB
  to a 1 MB file half a second in, and only the first was stored. A stored name is never replaced.
  Should the sender fail, or warn, if its file has changed?
- **Finishing an archive by hand leaves its partial file behind.** I copied the whole file into
  archives/, and sent it again. It was stored, but 3.8 MB stayed in partial/, and `drop` refused it.
- **If archives/ is moved away while the server runs, a new archive waits at 100%.** Its sender is
  told that the disk is failing or full, and the log says that the partial file is missing.
- **An archive is "on time" with 0s to go throughout its check.** One of 4 GB, due 2 s after it had
  all arrived, stayed so until it was `MISSED`. README.md's limits say that this can happen.
