# Reviews

## 2027-01-07, at 4d5b9e5 (after the `totals` line)
I found two bugs. Neither gives a wrong verdict or total, or loses data.

### Bug 1: with the 2 GB that README.md asks for, one `fail` resets a fifth of the screens
**Input.** Start the server with `STET_MEMORY=2G`, and make this trace, which is inside both quotas
and takes about 25 MB. Each wording is a few words.
- Add the risk HAZ-1, the requirements SRS-0 to SRS-4, and the tests TC-0 to TC-19993.
- Link HAZ-1 to each requirement, and each requirement to every test. Confirm all 99,975 links, name
  a build, and pass every test.
- As one viewer, open 250 screens, one after another, and let each read its first update. They all
  go on reading.
- As a member, send `fail TC-0`.

**The right answer.** All 250 get the update (rule 6 in NOTES.md). README.md says that an update may
be cut off with *less* than 2 GB, and that a screen takes "up to 2.5 MB on a trace of 20,000 items".
That comes to 650 MB here, and the server let all of those screens in.

**What it did.** The `fail` got `ok`, and 199 screens got the update. The other 51 were reset, with no
`bye`, before its `coverage` line, so the last whole update that they had showed HAZ-1 as covered.
The process went from 535 MB to 1,565 MB, or about 6 MB a screen, and logged `task stopped: Memory`.

With 64-character ids and reviewer's name, it takes fewer screens: 29 of 120 were reset, in both of
two runs, at about 12 MB each. Further failures were still accepted meanwhile. No screen was lost
with 50 screens on the first trace, or with 250 on a trace of 20,000 items that has ten links on
each risk and requirement.

### Bug 2: a token whose role isn't 0, 1 or 2 can sign in as a reviewer
**Input.** This team's file, as someone might write it to shut off an old token, and then `login`
with the first token:

    rita 9 oooooooooooooooooooooooooooooooo
    rita 2 nnnnnnnnnnnnnnnnnnnnnnnnnnnnnnnn

**The right answer.** The server doesn't start. NOTES.md says so of a name with two roles, and it
does refuse the same first line if the second is someone else's ("a role isn't 0, 1 or 2").

**What it did.** It started, with no warning about the file. The first token got `ok rita reviewer`,
and then unlinked a confirmed link and removed a risk. Role 3 does the same, on either line.

### For the owner to decide
I saw each of these. They're as documented, or could be meant, but could hurt someone.
1. **Two viewers can shut everyone else out.** With 2 GB, each opened 256 screens. A member then got
   `bye busy` at every try, so couldn't report a failure. Should some connections be kept for
   members and reviewers?
2. **A failure leaves no record once it's replaced.** After `fail T` and another member's pass on the
   same build, the risk is covered, and no card or history says that T ever failed. A member may also
   remove a failed test that has no links, which takes it out of `failed F`. Its history has the
   removal, but not the failure. Should runs be in the history?
3. **Restoring a wording leaves no record.** mia edited "a" to "b", and max edited it back. The history
   ends with mia's "b", and nothing names max, though his edit is what restored the confirmations.
4. **A log that's cut short after a crash can lose acknowledged changes.** I killed the server and cut
   200 bytes from the end of state.1's text, as a bad copy might. It started without the last `fail`
   and a signed release, and showed the risk as covered. Its log only said that it had removed
   incomplete lines. After a clean stop, the same cut is refused. Should README.md say to stop the
   server before copying the folder?
5. **The blank Braille pattern, U+2800, isn't escaped.** `add risk Z "\u2800"` is accepted, and its
   card looks blank. Unicode counts it as a symbol, so it may not be what README.md means by "an
   invisible character or an unusual space".
6. **Half a line ends a connection after 30 seconds,** with `bye idle`, even one that's watching. NOTES.md
   doesn't list this limit, which someone typing in a client that sends each key would meet.

### What I tried, and found right
All of it was on the built server.
- Five writers and three screens at once, one of them slow, through 44,000 revisions and 40 kills or
  stops. In 222,000 reports and updates, every verdict, chain and total agreed with a separate model,
  and all views of one revision were the same. All 539 releases read back byte for byte, and every
  acknowledged unlink was in both histories.
- Odd wordings, ids, numbers and line endings, wordings that look like replies, strangers, a viewer's
  changes, split lines, and a dozen other team files.
- A second server on the same data, also through a link. Data with a flipped bit or a missing file,
  a folder replaced while in use, and a file that couldn't grow.
- 160 MB of items through one connection, and a slow report while all of them were reworded twice.
  Releases with 4 MB cards until 2 GB was full (67 fitted), and then a `fail` and a restart.
- 3,000 passes on a trace of the ticket's size took 1 s with no screen, and about 11 s with 100.
- slow/reserve.py passed in all of three runs, though the last session saw it fail on some.
