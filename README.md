# Live Requirements Trace
Before a release, a medical software team has to show that every risk has a safeguard, and that every
safeguard has a passing test. This server keeps the team's risks, requirements and tests, and the
links between them, and says at every moment which risks are covered.

Reviewers confirm each link against the exact wording that they saw. An edit makes the links around
it suspect and opens every risk that depends on them, and each screen that's watching is told why.
Once every risk is covered, a reviewer can sign a release, which keeps that report for good.

    risk ──▶ requirement (a safeguard) ──▶ test

A risk is **covered** when it has a safeguard, each safeguard has a test, all of those links are
confirmed, and each of those tests last passed with the wording that it has now, on the build that's
under test.

## From a team's file to a signed release
Build the server, make a team of one reviewer, rita, and start it. Her token is a random number that
`openssl` makes up, and it's her password.

```console
$ stet build
$ echo "rita 2 $(openssl rand -hex 16)" > team
$ tmp/main --listen 127.0.0.1:9000 --data data --team team
listening on 127.0.0.1:9000
```

Leave it running, and open bash in the same folder. Any client that sends lines over TCP will do,
such as `nc`, but bash needs nothing installed. Here, `ask` sends a request and prints its reply. The
first one signs in with the token from the team's file.

```console
$ exec 3<>/dev/tcp/127.0.0.1/9000
$ ask() { echo "$1" >&3; sed -E '/^(ok|error)/q' <&3; }
$ ask "login $(cut -d' ' -f3 team)"
ok rita reviewer
```

Add a risk, its safeguard and a test, and link them. Each `add` replies with the fingerprint of its
wording.

```console
$ ask 'add risk HAZ-1 "The pump delivers an overdose"'
ok daf2a5852ad38e3f
$ ask 'add requirement SRS-1 "A bolus is at most 25 units"'
ok ec5840fb8bef7ad6
$ ask 'add test TC-1 "A bolus of 26 units is refused"'
ok 12a6ee2ad5817703
$ ask 'link HAZ-1 SRS-1'
ok
$ ask 'link SRS-1 TC-1'
ok
```

Confirm both links, name the build that's under test, and report that the test has passed on it. The
fingerprints say which wording you saw.

```console
$ ask 'confirm HAZ-1 daf2a5852ad38e3f SRS-1 ec5840fb8bef7ad6'
ok
$ ask 'confirm SRS-1 ec5840fb8bef7ad6 TC-1 12a6ee2ad5817703'
ok
$ ask 'build B1'
ok
$ ask 'pass TC-1 12a6ee2ad5817703 B1'
ok
```

The risk is now covered. If someone rewords the test, it's open again, and its card says why. A
confirmation of the old wording is refused, but restoring that wording needs no new review.

```console
$ ask 'edit TC-1 12a6ee2ad5817703 "A bolus of 62 units is refused"'
ok 2ba06e2a3d9e462d
$ ask 'show HAZ-1'
risk HAZ-1 daf2a5852ad38e3f "The pump delivers an overdose"
  link SRS-1 confirmed daf2a5852ad38e3f ec5840fb8bef7ad6 rita 2027-01-07T09:00:00.000Z
  open HAZ-1 > SRS-1 > TC-1 link_suspect
ok
$ ask 'confirm SRS-1 ec5840fb8bef7ad6 TC-1 12a6ee2ad5817703'
error outdated
$ ask 'edit TC-1 2ba06e2a3d9e462d "A bolus of 26 units is refused"'
ok 12a6ee2ad5817703
```

Read the report, and sign it as the release V1, naming the revision on its `coverage` line. From then
on, `report V1` sends this report again, whatever happens to the trace.

```console
$ ask 'report'
risk HAZ-1 daf2a5852ad38e3f "The pump delivers an overdose"
  link SRS-1 confirmed daf2a5852ad38e3f ec5840fb8bef7ad6 rita 2027-01-07T09:00:00.000Z
  covered
requirement SRS-1 ec5840fb8bef7ad6 "A bolus is at most 25 units"
  link TC-1 confirmed ec5840fb8bef7ad6 12a6ee2ad5817703 rita 2027-01-07T09:00:00.000Z
  verified
test TC-1 12a6ee2ad5817703 "A bolus of 26 units is refused"
  run passed 12a6ee2ad5817703 rita 2027-01-07T09:00:00.000Z B1
  passing
totals verified 1/1 passing 1/1 failed 0
build B1 rita 2027-01-07T09:00:00.000Z
coverage 1/1 revision 11
ok
$ ask 'release V1 11'
ok
$ ask 'releases'
release V1 B1 11 rita 2027-01-07T09:00:00.000Z
ok
```

Your times will differ. Press Ctrl-C in the first terminal to stop the server.

## Running it for a team
The server needs all three of its options. `--listen` is the address that clients connect to,
`--data` is the folder that it saves in, which it creates if it's missing, and `--team` is the team's
file. Nothing is encrypted, so reach it from other machines through an SSH or TLS tunnel.

### The team's file
The file has a line for each person, with a name, a role and a token.

- Role 0 is a viewer, who only reads.
- Role 1 is a member, who also edits, names builds and reports test runs.
- Role 2 is a reviewer, who also confirms links, signs releases, and may unlink or remove what a
  member can't.

A token has to be random, and at least 16 bytes long. A shorter one gets `error bad_token`, even if
the file lists it. A name may have several tokens, all with the same role. If any line doesn't give
the role 0, 1 or 2, the server exits with 2. To revoke a token, delete its line or put `#` before it,
and restart the server.

### Memory
Give the server 2 GB of memory or more, and add to that when its log warns that half is used. Its
memory is full at three quarters. A full server keeps what's left for `fail` and for screens, so an
unlink, a removal or a release gets `error not_saved`, as a new item does. Any of those three may
still get through while the memory in use dips, provided that every `fail` is still accepted.

A screen takes about 0.2 MB between updates, and most while it's being sent one that has every card.
A `report` that's under way counts as a screen. These are for the costliest traces that we found:

| Longest id | A screen at its peak | Screens in 2 GB, with up to 500 MB of data | With memory full |
|-|-|-|-|
| 16 bytes | 3.5 MB | 300 | 60 |
| 64 bytes | 6 MB | 180 | 30 |

Within these numbers, every screen that keeps reading gets every update, or a later one. They count
about 2 MB for the old rows that a slow screen keeps if tests are run while it's reading. It keeps
the old rows of changed links too, so allow more if thousands of those change while many screens
are slow.

The server lets in more screens than this, since most take far less. If it has no memory for a report
or an update, it tries to send `bye busy`, on a line of its own, and closes the connection.

### Backups and upgrades
Always stop the server before you copy its data, or the copy may lack changes that were acknowledged.

Data from an older server still opens, with any build and releases that it has. That server can't
open it again afterwards, so copy the folder first if you may go back.

### Exit codes
| Code | Meaning |
|-|-|
| 0 | It stopped cleanly, after SIGTERM or Ctrl-C |
| 1 | It couldn't listen on its address, or failed in a way that isn't listed below |
| 2 | An option is wrong, the team's file is missing or invalid, or this version can't keep the data |
| 3 | Another server has the data open, or the data is older than its last backup |
| 4 | The data is damaged |
| 101 | It met a bug outside any connection |
| 102 | It ran out of memory |
| 143 | Stopping it interrupted a write |

## The protocol
A request is one line of UTF-8. Its reply is any number of lines, and ends with one that begins with
`ok` or `error`. A change gets `ok` once it's on disk.

Even the last line needs its line break. If you close your side with part of a line sent, that part
isn't carried out, and gets `error incomplete_line` after the replies to your whole lines.

| Request | What it does |
|-|-|
| `login TOKEN` | Signs in. It has to be the first line |
| `add KIND ID WORDING` | Adds a `risk`, `requirement` or `test`, and replies with its fingerprint |
| `edit ID SEEN WORDING` | Rewords an item, and replies with its new fingerprint |
| `remove ID SEEN` | Removes an item that has no links. Its id can't be used again |
| `link UPPER LOWER`, `unlink UPPER LOWER` | Links a risk to a requirement or that to a test, or undoes it |
| `confirm UPPER SEEN LOWER SEEN` | Confirms a link |
| `build BUILD` | Names the build that's under test |
| `pass ID SEEN BUILD`, `fail ID` | Reports a test's run. A pass leaves out BUILD until one is named |
| `release RELEASE REVISION` | Signs the trace as it stands at that revision |
| `releases` | Sends `release RELEASE BUILD REVISION NAME TIME` for each, in the order of signing |
| `show ID` | Sends an item's card |
| `history ID` | Sends each wording that it has had, oldest first, and then its unlinks and its removal |
| `report` | Sends every card, the `totals` line, and then `coverage COVERED/RISKS revision N` |
| `report RELEASE` | Sends that release's line, and then what `report` would have sent as it was signed |
| `watch` | Starts live updates on this connection |
| `ping` | Replies `ok`, so a quiet screen can tell that it's still connected |

- An **ID** is up to 64 ASCII letters, digits, `-`, `_` and `.`. A **BUILD** and a **RELEASE** are
  written like one, and any of the three may share a name.
- A **WORDING** is a JSON string, whose value is at most 8,000 bytes.
- **SEEN** is the fingerprint of the wording that you're acting on: the first 16 hex digits of its
  SHA-256 hash. If the item says something else by now, you get `error outdated`.

Only a reviewer may remove a risk, or unlink a link that has a review (confirmed or suspect) or that
leads to a failed test. A link does that if its lower end is a test whose last run failed, or a
requirement that's linked to one. A member gets `error forbidden`, which comes after `no_such_item`
and `no_such_link`, and before `outdated` and `still_linked`.

### Errors
After any error nothing has changed, except perhaps after `maybe_saved`. The server closes the
connection after each of the first six, and carries on after the rest.

| Error | Meaning |
|-|-|
| `login_first` | The connection's first line isn't `login TOKEN` |
| `bad_token` | The token isn't in the team's file, or is under 16 bytes |
| `try_later` | The token couldn't be checked just now |
| `too_many_connections` | This name already has half of the connections that the server has room for. It has room for one for each 4 MB of its memory, if it may open enough files |
| `unknown_command` | The line doesn't begin with a command, or is a second `login` |
| `incomplete_line` | You closed your side before the line's line break |
| `bad_request` | An argument is missing, extra or malformed |
| `forbidden` | Your role doesn't allow it |
| `no_such_item`, `no_such_link`, `no_such_release` | What you named doesn't exist |
| `id_taken` | An item has or once had that id, or a release has that name |
| `already_linked` | The link exists already |
| `still_linked` | An item can't be removed while it has links |
| `wrong_kind` | The link wouldn't go from a risk to a requirement or from that to a test, or the run isn't of a test |
| `outdated` | The fingerprint or the revision isn't the current one |
| `wrong_build` | A pass doesn't name the build that's under test |
| `no_build` | A release needs a build, and none has been named |
| `not_covered` | A release needs at least one risk, and no open one |
| `fingerprint_clash` | The item has had a different wording with the same fingerprint, so word it another way |
| `full` | It would go over a quota. Those are 20,000 items, 100,000 links, 10,000 wordings for an item and 1,000 reviews for a link |
| `not_saved` | The disk failed, or the server is out of room |
| `maybe_saved` | The disk failed, and may or may not have the change (see below) |

When the server closes a connection for another reason, it tries to send one of these. A request that
had no reply by then may or may not have been carried out.

| Line | Meaning |
|-|-|
| `bye busy` | The server has no room for the connection, or no memory for its reply |
| `bye idle` | The client was silent for too long |
| `bye line_too_long` | A line was over 48,256 bytes, or over 1,024 before signing in |
| `bye shutting_down` | The server is stopping |

Half a line ends a connection after 30 seconds, even one that's watching. A very slow reader is cut
off too, with no `bye`: 2 KB a second is too slow for a long reply, and 20 KB a second is enough.

**If you report test runs:** a `fail` only counts once it gets `ok`, so send it again until it does.
Screens aren't warned when the disk can't be written, and until then its risks may show as covered.

### After `maybe_saved`
The disk couldn't say whether it has the change. It may still appear, whole, at a restart, even if a
look doesn't show it now. That lasts until a later change gets `ok`, even one that alters nothing.
After that `ok`, or after a restart, a look settles it. An error settles nothing.

- If you still want the change, send it again for as long as it gets `not_saved` or `maybe_saved`.
  Another error, such as `id_taken`, may mean that the first try did it, so then go on as below.
- Otherwise, send a change that alters nothing until it gets `ok`, and then look. An `edit` of any
  item to the wording that it has now will do.

### Totals
Each report and update has this line just before its `build` line, or just before its `coverage` line
while there's no build. It's there even if every number is 0.

    totals verified V/R passing P/T failed F

- R is the number of requirements, and V is how many of their cards end with `verified`.
- T is the number of tests, and P is how many of their cards end with `passing`.
- F is the number of tests whose last run failed. A test that hasn't been run, or whose pass is
  outdated or from another build, is in T alone.

It counts the whole trace at the revision on the `coverage` line, even in an update. Each item counts
once, whether or not it's under a risk, and a removed one doesn't count.

A release keeps the totals that it was signed with. One that was signed before there was a `totals`
line has none, since a release reads the same for good.

### Builds
A pass gets `error wrong_build`, after any other error, unless it names the current build, or names
none while there is none. It only counts while its build is the current one, so naming an earlier
build again undoes a slip. A failure counts on every build.

Once there's a build, each report and update has `build BUILD NAME TIME` just before its `coverage`
line, saying who last switched to it. A switch is one revision, and its update has every card. Naming
the current build changes nothing.

### Releases
REVISION is the number from the `coverage` line that the reviewer saw. The first of these that applies
refuses a release:

| Error | Meaning |
|-|-|
| `forbidden` | The sender isn't a reviewer |
| `id_taken` | A release has that name |
| `outdated` | REVISION isn't the current revision |
| `no_build` | No build has been named |
| `not_covered` | A risk is open, or there are no risks |

Signing changes no card, history or revision, and locks nothing. A release can't be changed or
removed, and an open item that's under no risk shows in it as open. An unknown name gets
`error no_such_release`.

Releases have no quota, but each keeps its cards in memory, apart from their wordings. One that
doesn't fit gets `error not_saved`. For the largest trace with the longest ids and names, that's
about 30 MB, so 2 GB holds nearly 50. Other clients wait about half a second while it's signed.

### Cards
A card's first line is `KIND ID FINGERPRINT WORDING`, and the rest are indented:

| Line | Meaning |
|-|-|
| `link LOWER unreviewed` | Nobody has confirmed this link |
| `link LOWER confirmed SEEN SEEN NAME TIME` | The review of the wording that both ends have now |
| `link LOWER suspect SEEN SEEN NAME TIME` | The latest review. `history` has the wording that it saw |
| `run passed SEEN NAME TIME BUILD`, `run failed NAME TIME` | A test's last run. BUILD is left out if the pass named none |
| `covered`, `verified`, `passing` | The last line of a risk, requirement or test that's in order |
| `open ID > ID > ID REASON` | The last line otherwise: a chain of links, and what's wrong at its end |

In a card or a history, an invisible character or an unusual space is written as a JSON escape, such
as `\u200b`. A client that decodes the wording should mark those for its reviewer too.

A reason is `no_safeguard`, `no_test`, `link_unreviewed`, `link_suspect`, `test_not_run`,
`test_failed`, `pass_outdated` or, if the wording is right but the build isn't, `pass_other_build`.

### Histories
| Line | Meaning |
|-|-|
| `wording FINGERPRINT NAME TIME WORDING` | A wording that the item has had, and who first wrote it |
| `unlinked UPPER LOWER NAME TIME` | An unlink, which is in the history of both ends |
| `removed ID NAME TIME` | The item's removal |

The wordings come first, and the other lines follow in the order in which they happened. They stay
after the link is made again or the item is removed, and have no quota. Data from a server that
didn't keep them has none for what was done then.

### Live updates
After `watch`, lines that begin with `* ` arrive between replies, and you can go on making requests.
The first update is a whole report. Each later one has the cards that may have changed, which replace
those that you have, and `removed ID` for an item that's gone. An update ends with its `coverage`
line, so redraw then. A screen that falls behind skips to the latest revision.

**A screen whose connection has ended is out of date,** with or without a `bye`, and may show a risk
as covered that no longer is. Mark it so, drop any update that lacks its `coverage` line, and `watch`
again on a new connection.

## What's proved, and what's only tested
What's proved holds for every trace and every request, and `stet prove` checks it. What's only tested
has held in the cases that `stet test --scripts` tries.

The proofs trust the library's store and its check of a token. They start once a request has been
parsed, and stop where the lines of a card or a total are handed over to be sent. src/meaning.stet
defines their terms.

**Proved of changes** (src/changes.stet). "Accepted" supposes a role that allows it, and room to save.
A "refusal" is any error but `not_saved` and `maybe_saved`, which are only tested.
- A confirmation, edit, removal or pass of outdated wording is refused, and so is a pass that isn't
  on the current build. A refusal changes nothing.
- A confirmation of current wording is accepted and counts at once, if the link exists and has under
  1,000 reviews. So is a pass of a test's current wording on the current build, and so is any
  failure of a test.
- A link is confirmed exactly when one of its reviews saw what both ends say now, byte for byte. Only
  `confirm` adds a review, and a link keeps its reviews until it's unlinked.
- An edit back to an earlier wording is accepted. If it undoes the last change, just the same links
  are confirmed and the same risks covered as before.
- An item only loses its wording to an edit or a removal that names that wording. A saved wording is
  never changed or lost.
- A test only starts to pass by a pass of its current wording on the current build, or by going back
  to the very wording or build of its last run, if that passed. Only `pass` and `fail` change its
  last run. A failed test stays failed, on every build, until a pass of its current wording is
  reported, or it's removed.
- Only `build` changes the build, in its sender's name. Naming the current one changes nothing.
- A release is only signed by a reviewer, in their own name, at the revision that they named and on
  the current build, with every risk covered. It gets the first error in the table that applies, and
  is accepted if none does. Signing changes no item, link or history.
- A new release saves every item's kind and wording, and the totals of the whole trace. No later
  change alters, adds to or loses anything that a release saved. That it saves the right links,
  reviews, runs, verdicts and number of risks is only tested, as is reading it back.
- An `add`, `remove`, `link` or `unlink` that's accepted has been done. An item keeps its kind until
  it's removed, its id is never used again, and a new wording is saved in its author's name.
- A viewer changes nothing. A review can only come from a reviewer, in their own name.
- Nothing that a member does takes a failed test from under a risk, drops a review, or takes a risk
  out of the count. A member can still report that the test has passed.
- A member is forbidden just the unlinks and removals that are kept for reviewers. Any other unlink
  of a link that exists is accepted.
- Each removal is recorded once in the item's history, and each unlink once at each end, with the
  name of whoever made it. A refused one isn't recorded, and no record is changed or lost.

**Proved of what's shown** (src/coverage.stet, src/cards.stet, src/tally.stet, src/screen.stet).
This is about `show`, `report` and live updates, and not `report RELEASE`.
- A card ends with `covered` exactly when it's a risk's and the definition at the top holds, and so
  never while a test below it is failing, or last passed on another build. The same goes for
  `verified` and `passing`.
- Otherwise it ends with a chain that follows real links, and a reason that's true and that fits the
  kind of item where the chain ends.
- A card has a line for each link down from its item. That says `confirmed` exactly when the link is,
  and names a review of the present wording. A `suspect` line names one of the link's reviews. That
  it's the latest is only tested.
- A card is sent as just its own lines, in order, with none left out and none added. A report or an
  update sends nothing but such cards and `removed` lines before its totals, and says `removed` only
  of an id that has no item.
- A report sends every card, and its `coverage` line counts exactly the covered risks and all
  risks. Its `totals` line counts exactly the verified requirements, all requirements, the passing
  tests, all tests and the failed tests, each item once, at the revision on that `coverage` line.
- An update has the same totals and coverage as a report of its revision, however the screen got
  there. It leaves out a card only if nothing that the card is made from has changed. Both rest on
  the check of stamps below, and on the store giving a screen its revisions in order.

**Proved of a connection** (src/talk.stet, src/saving.stet, src/team.stet)
- It reaches no saved data until it has signed in. It then has the name that its token was found
  under, and a role that the team's file gives that name. That this is the role on the token's own
  line is only tested. A token under 16 bytes is refused.
- Each change that it makes is the request that was last parsed, made as that user. The reply is only
  `ok` if the store said that the change was saved.

Some of these suppose that every link goes one level down, and that every item's wording is saved.
That's proved of a new store and of every change, but isn't checked of the data at startup.

**Checked at run time**
- Each change to an item or a link stamps it with a new revision, and a switch of build makes one
  too. A change that didn't would be refused. That's how a screen finds what changed, and why a
  release's REVISION stands for the very trace that the reviewer saw.
- A wording whose invisible characters have been escaped still decodes to the same text.

**Only tested.** Tests check each of these, and no proof does.
- Parsing requests, which error most refusals get, and that a valid `add`, `link`, `remove` or edit
  to new wording is accepted. That part of a line is refused, wherever a session is cut.
- Which chain a card shows if there are several, its `run` line, the `build` line, and that a wording
  can't forge a line. Whole cards and totals are compared with a plain model, on random steps in
  every role.
- That `report RELEASE` sends the very bytes that `report` would have, which is also compared with
  the model, and that a release from before the `totals` line reads as it did. That `releases` keeps
  the order of signing, that signing makes no revision, and that a switch of build makes just one.
- That the lines that are handed over to be sent reach the client, whole and unchanged. That `show`
  and `report` ask for the right cards, that a watcher is woken by each change and told of each
  removal, and that an update is never mixed with a later one.
- That `history` sends what was recorded, in order and with the right times.
- That a good token is let in with the role on its own line, and that a bad role stops the server, on
  random team files. That no token reaches a reply, the log or the saved data.
- That invisible characters are escaped, and that one name can't take every connection.
- That an acknowledged change survives crashes and disk faults, that nothing has changed after
  `not_saved`, and that clients who race get consistent answers. That a later `ok` or a restart
  settles a change that got `maybe_saved`. These are simulated.
- That the server exits with 0, 2 or 3 when it should. The other exit codes aren't tested.
- On the built server: that the example above runs as shown, that older data opens, and that when
  memory is full a test's failure is accepted, while an unlink, a removal or a release isn't.
  slow/reserve.py, which is run by hand, tries the most unlinks there can be then, and every failure
  after them has to be accepted.
- Also on the built server: that six readers of a large update, report, release or card take at most
  4 MB each, and 15 MB more between them. That a client gets `bye busy` when memory runs out.
  slow/screens.py, which is run by hand, has 250 screens on a trace with 20,000 links on a card, and
  60 on a full server. The table of screens was measured by hand for a full server, and worked out
  from that for the rest.
- Also on the built server: the largest trace, of 20,000 items of 8,000 bytes and 100,000 links. It
  takes about 220 MB, and a report takes about half a second. Each screen works out its own update,
  so there a change that reaches every risk takes about a third of a second for each screen that's
  watching. test/largest_release.py signs it with the longest ids and names, and reads it back after
  a crash.
