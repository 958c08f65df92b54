# Reviews

## 2027-01-08, at 8d42948
I ran the released server and sender, mostly through a relay that plays a line: one queue, which
takes each datagram's size divided by the line's rate to pass it, and then 10 ms. Unless a case says
otherwise, the line is 10 Mbit/s with payments at 10%, and `--target` is the default.

These went right: six kills of the server among five lossy transfers, with one paused; round trips
of up to 900 ms; batches of 1 to 100 kB files, with payments at up to 95%; a 1 GB file; pipes,
folders, links, odd names and the ends of `--within`; a second address of the server; a partial file
that's cut short, changed, removed or replaced while pieces arrive, or is a link; mending a missing
copy; a wrong token; and 75 seconds of wild stamps. I didn't try a full disk or a power cut.

### Bugs, worst first
1. **On a slow line that's empty, an archive yields all the same, and gets under 2% of it.**
   - Input: a line of 32,000 bytes a second with no payments, `--line-rate 32000`, and one sender
     with 300 kB and `--within 2m`.
   - Right: stored on time, in about 20 s, with no time spent yielding. Nothing else is on the line,
     so there's no queue. The rate is one that the server takes, and README.md's limits give such
     lines no warning of this. With `--target 200ms`, the same run takes 21 s.
   - Seen: after 400 s it was 58% saved and `MISSED`, with 24 s yielded. Pieces had 1.5% of the line,
     and a payment would have waited 0.3 ms on average.
   - At 40,000 bytes a second it had 1.9%, and at 48,000 it had 7%. Faster lines do the same under a
     smaller target: with `--target 5ms`, 1% of 1 or 2 Mbit/s. At 1 Mbit/s, 3 MB was 14% saved after
     400 s, and takes 40 s with the default target.

2. **A partial file that's replaced during its check is stored unchecked, and the sender exits
   with 0.** This takes something else that writes in the data folder, such as a restore.
   - Input: send a 1 GB file `big` over loopback, with `--line-rate 125000000`. As soon as the report
     shows it 100% saved, rename a 4-byte file onto data/partial/big. There's about a second for each
     gigabyte in which to do it.
   - Right: it isn't reported as stored until the right bytes are in archives/ (NOTES.md, rule 5).
     That's what happens if the file is replaced earlier, while pieces are arriving.
   - Seen: the sender exited with 0, the report said `big  stored on time  100%  1.0 GB`, and
     data/archives/big had the 4 bytes.

3. **A restart can give a live archive's name to other contents, for good.**
   - Input: send 30 MB as `a`. Three seconds later, send another file of 300 kB with `--name a`, which
     is told to wait. After six to eight more, stop the server with SIGTERM and start it at once.
   - Right: the first archive goes on. NOTES.md lets other contents take an unfinished archive's name
     only "once its sender has been silent for five seconds", and this sender never stopped.
     README.md says that a sender waits out a restart.
   - Seen, in two runs of four: the first archive's 12% was thrown away, and the other file was
     stored as `a`. The first sender exited with 1, and "a different archive is stored under that
     name". The report had no sign of the first archive.

4. **In a crowd, most of the time spent yielding isn't counted, and the report hides the queue.**
   - Input: 100 senders. Once they're running, add 100 to 130 ms of delay to just one of them, as a
     queue on its own path would, for 25 seconds.
   - Right: about 25 s yielded, as it is with 10 senders. NOTES.md counts the time in which a queue
     was cutting the total "or holding it at nothing", and SPEC.md has operators see that time.
   - Seen: the allowance was 0 B/s at each of 87 looks in the last 20 s, and all 100 archives came to
     be in trouble. Yet the server had yielded 3 s, as had the rows that I read. 78 of the looks said
     "letting a queue drain", and the last gave the queueing as 1.5 ms.

5. **A lone sender's high reading on a slow line cuts the total at every tick, and not once.**
   - Input: `--line-rate 32000`, and one sender that probes every 197 ms, as it's told to. With the
     total at 500 B/s, one probe is 28 ms late, and no more follow.
   - Right: 437 B/s until the next reading. README.md's limits say that it "cuts the total once, and
     then only holds it until the next", and NOTES.md says so of any crowd.
   - Seen, at each tick: 437, 382, 334, 292, 255, 223, 195 and 170 B/s. Four of those cuts came
     before the next probe was due.

### For the owner to decide
Each of these follows the ticket, README.md or NOTES.md, and could still hurt. I saw each one.

- **A trickle of tiny files now slows a long archive.** Beside a script that sends 1 kB files one
  after another, the archives had 55 to 60% of the line, against 80% without the script. Before
  totals were remembered, they kept 79%. The script itself went from 64 files a minute to 165 or
  more. Should an archive count as able to use more than it has left to send? README.md doesn't
  mention this.
- **A batch on a nearly full line keeps the payments waiting.** After a 12 MB file, with payments at
  96%, files of 60 kB made them wait 84 ms on average. At 97%, files of 50 kB made it 157 ms, and
  filled the 250 ms buffer. At 95%, the worst average was 23 ms. NOTES.md already asks about this.
- **One sender with a bad path or clock stops every archive, and no command helps.** With one delay
  40 ms up and rising by 1 ms a second, the total stayed at nothing for all 90 s after that archive
  was paused, and `drop` was refused. The report doesn't say which sender it is. Should a paused
  archive's readings count?
- **A route that's 50 ms longer and loses one datagram in 100 stops the archives.** No piece moved in
  the 100 s that I watched.
- **A stored file that's lost stays "stored on time",** even through a restart, until it's sent again.
- **256 paused senders keep an urgent archive out,** on an idle line. The report leaves it out, and
  says "0 in trouble".
- **Over a round trip of 1.1 s nothing arrives, and the sender waits without a word.** The report
  says `WILL MISS`, but shows a clear line and a share of 19.5 kB/s.
