# Reviews

## 2027-01-07, at 4d5b9e5 (after the `totals` line)
I found two bugs. Neither gives a wrong verdict or total, or loses data.

### Bug 1: with the 2 GB that README.md asks for, one `fail` resets a fifth of the screens
**Input.** Start the server with `STET_MEMORY=2G`, and make this trace, which is inside both quotas
and takes about 25 MB. Each wording is a few words.
- Add the risk HAZ-1, the requirements SRS-0 to SRS-4, and the tests TC-0 to TC-19993.
- Link HAZ-1 to each requirement, and each requirement to every test. Confirm all 99,975 links, name
  a build, and pass every test.
- As one viewer, open 250 screens, one after another, and let each read its first update. They all
  go on reading.
- As a member, send `fail TC-0`.

**The right answer.** All 250 get the update (rule 6 in NOTES.md). README.md says that an update may
be cut off with *less* than 2 GB, and that a screen takes "up to 2.5 MB on a trace of 20,000 items".
That comes to 650 MB here, and the server let all of those screens in.

**What it did.** The `fail` got `ok`, and 199 screens got the update. The other 51 were reset, with no
`bye`, before its `coverage` line, so the last whole update that they had showed HAZ-1 as covered.
The process went from 535 MB to 1,565 MB, or about 6 MB a screen, and logged `task stopped: Memory`.

With 64-character ids and reviewer's name, it takes fewer screens: 29 of 120 were reset, in both of
two runs, at about 12 MB each. Further failures were still accepted meanwhile. No screen was lost
with 50 screens on the first trace, or with 250 on a trace of 20,000 items that has ten links on
each risk and requirement.

### Bug 2: a token whose role isn't 0, 1 or 2 can sign in as a reviewer
**Input.** This team's file, as someone might write it to shut off an old token, and then `login`
with the first token:

    rita 9 oooooooooooooooooooooooooooooooo
    rita 2 nnnnnnnnnnnnnnnnnnnnnnnnnnnnnnnn

**The right answer.** The server doesn't start. NOTES.md says so of a name with two roles, and it
does refuse the same first line if the second is someone else's ("a role isn't 0, 1 or 2").

**What it did.** It started, with no warning about the file. The first token got `ok rita reviewer`,
and then unlinked a confirmed link and removed a risk. Role 3 does the same, on either line.

### For the owner to decide
I saw each of these. They're as documented, or could be meant, but could hurt someone.
1. **Two viewers can shut everyone else out.** With 2 GB, each opened 256 screens. A member then got
   `bye busy` at every try, so couldn't report a failure. Should some connections be kept for
   members and reviewers?
2. **A failure leaves no record once it's replaced.** After `fail T` and another member's pass on the
   same build, the risk is covered, and no card or history says that T ever failed. A member may also
   remove a failed test that has no links, which takes it out of `failed F`. Its history has the
   removal, but not the failure. Should runs be in the history?
3. **Restoring a wording leaves no record.** mia edited "a" to "b", and max edited it back. The history
   ends with mia's "b", and nothing names max, though his edit is what restored the confirmations.
4. **A log that's cut short after a crash can lose acknowledged changes.** I killed the server and cut
   200 bytes from the end of state.1's text, as a bad copy might. It started without the last `fail`
   and a signed release, and showed the risk as covered. Its log only said that it had removed
   incomplete lines. After a clean stop, the same cut is refused. Should README.md say to stop the
   server before copying the folder?
5. **The blank Braille pattern, U+2800, isn't escaped.** `add risk Z "\u2800"` is accepted, and its
   card looks blank. Unicode counts it as a symbol, so it may not be what README.md means by "an
   invisible character or an unusual space".
6. **Half a line ends a connection after 30 seconds,** with `bye idle`, even one that's watching. NOTES.md
   doesn't list this limit, which someone typing in a client that sends each key would meet.

### What I tried, and found right
All of it was on the built server.
- Five writers and three screens at once, one of them slow, through 44,000 revisions and 40 kills or
  stops. In 222,000 reports and updates, every verdict, chain and total agreed with a separate model,
  and all views of one revision were the same. All 539 releases read back byte for byte, and every
  acknowledged unlink was in both histories.
- Odd wordings, ids, numbers and line endings, wordings that look like replies, strangers, a viewer's
  changes, split lines, and a dozen other team files.
- A second server on the same data, also through a link. Data with a flipped bit or a missing file,
  a folder replaced while in use, and a file that couldn't grow.
- 160 MB of items through one connection, and a slow report while all of them were reworded twice.
  Releases with 4 MB cards until 2 GB was full (67 fitted), and then a `fail` and a restart.
- 3,000 passes on a trace of the ticket's size took 1 s with no screen, and about 11 s with 100.
- slow/reserve.py passed in all of three runs, though the last session saw it fail on some.

## 2027-01-07, at ccd95fc (a second look, at failing disks, full memory and slow clients)
I found two more bugs. Neither loses an acknowledged change. The code hasn't changed since the review
above, so its bugs and questions are still open, and the numbers here go on from its own.

### Bug 3: after `maybe_saved`, a look says that a change wasn't made, and a restart then makes it
**Input.** Make HAZ-1 > SRS-1 > TC-1 with both links confirmed, name the build B1, pass TC-1, and
then send `fail TC-1`. Have the disk refuse both to sync and to truncate, as this does:

    strace -f -o /dev/null -e inject=fdatasync,ftruncate:error=EIO -p SERVER_PID

Send `pass TC-1 SEEN B1`, which gets `error maybe_saved`, and look with `report`. Then stop the server
with SIGTERM, end the fault, and start the server again.

**The right answer.** The report after the restart is the same as the one before it. README.md says
that "after `maybe_saved` you have to look", so looking has to settle whether the change was made.

**What it did.** The look said `coverage 0/1 revision 10`, even 90 seconds later, and the server
exited with 0. After the restart it said `coverage 1/1 revision 11`, though nobody had sent a change.
A release does the same: `release V1 9` on the covered trace got `error maybe_saved`, and `releases`
was empty. After the restart V1 was signed, and a release can't be removed.

It happened every time that the server was stopped or killed while the disk still failed, and in all
but one try when it was stopped 2 or 3 seconds after the disk recovered. It didn't happen if only
the sync failed, or if, once the disk had recovered, another change was saved or 90 seconds passed.

### Bug 4: once 2 GB is full, 60 screens are enough for updates to be cut off
This may have the same cause as bug 1, but it needs neither an odd trace nor hundreds of screens.

**Input.** Start the server with `STET_MEMORY=2G`.
- Add 2,000 risks, 6,000 requirements and 12,000 tests, with ids such as SRS-12 and the wording "a".
  Link each risk to five requirements and each requirement to five tests, at random. Confirm every
  link, name a build, and pass every test.
- Sign releases until one gets `error not_saved`, which took 265. The log warns at half.
- As one viewer, open 60 screens, and let each read its first update. Then send `build B2`.

**The right answer.** All 60 get the update (rule 6 in NOTES.md). README.md says that a report or an
update may be cut off on a full server with *less* than 2 GB, and to allow for screens "if there are
hundreds". At its 2.5 MB each, these need 150 MB of the 500 MB that's left.

**What it did.** 14 screens were reset, with no `bye`, so their last whole update showed every risk as
covered. With 40 screens none was. Only 76 could get their first update, and while those were open, a
reviewer's `report` was reset too. After a restart, which freed 60 MB, a switch reset 1 of 60 screens,
and 23 or 24 of 80, in two runs. On another full server, with as many screens as would fit, every
`fail` was still accepted.

### For the owner to decide
7. **A last line with no line break is dropped, with no reply.** I sent `fail TC-1` that way and closed
   my side, as piping in a file without a final line break does. The server just closed, and the test
   went on passing. A blank line also ends a script, though with `error unknown_command`. Should the
   first get an error too, and the second be skipped?
8. **A client that reads slowly is cut off as if it read nothing.** One that read 2 KB of a large
   report every second was reset after 65 seconds. At 20 KB a second it wasn't. NOTES.md says "reads
   nothing for a minute". This is the server library's way, so should NOTES.md give the rate?
9. **While the disk is full, a report gives no sign that failures are being refused.** `fail` got
   `error not_saved`, and the report still had every risk covered. README.md says so, but only the
   sender finds out. Should a report or a screen say that the server can't save?

### What I tried, and found right
All of it was on the built server, with 2 GB.
- Eight writers, with random errors from the calls that write, sync, truncate and open files, and a
  kill or a stop every few seconds, while the log was rewritten now and then. After 66 restarts, no
  change that got `ok` was missing, and none that got `not_saved` was there. Screens went on getting
  updates after a disk failure, even with memory full.
- Memory full of wordings, and then eight restarts, filling it again each time. Also 900,000
  confirmations and 8,000 passes sent to a full server, after which all 19,900 failures were accepted.
- A million runs, 9,000 connections that ended in mid-reply or with a bad line, and 300,000 pings.
  No memory, files or places were left behind. 700 strangers at once didn't keep a member out.
- Every character that a wording may hold, through a report, an update, a release and two restarts.
- Thirty releases of the largest trace at once. All were signed, and a `fail` waited 13 s behind them.
- A watcher's own requests while a writer kept it behind, and 5,000 `show`s in one burst on the
  largest trace. Those took 19 s, and held up a `fail` for about 0.1 s at most.
- The server from before the `totals` line, built afresh. A release that it signed before a kill reads
  the same today, and it refuses data with a newer release instead of dropping the totals.
- Team files with a shared token, hashed tokens, a byte order mark, comments and a cut-off last line.
