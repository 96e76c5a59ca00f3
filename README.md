# Live Requirements Trace
A TCP server that keeps a team's risks, requirements and tests, and the links between them.
Reviewers confirm each link against the exact wording that they saw. An edit makes the links around
it suspect and opens every risk that depends on them, and each screen that's watching is told why.

    risk ──▶ requirement (a safeguard) ──▶ test

A risk is **covered** when it has a safeguard, each safeguard has a test, all of those links are
confirmed, and each of those tests last passed with the wording that it has now.

## Running it
The team's file has a line for each person: a name, a role and a token. Role 0 is a viewer, who only
reads. Role 1 is a member, who also edits and reports test runs. Role 2 is a reviewer, who also
confirms links.

    stet build
    echo "rita 2 $(openssl rand -hex 16)" > team
    tmp/main --listen 127.0.0.1:9000 --data data --team team

Nothing is encrypted, so reach it from other machines through an SSH or TLS tunnel. Connect with any
client that sends lines, such as `nc 127.0.0.1 9000`. Here, `>` marks what you type:

    > login TOKEN
    ok rita reviewer
    > add risk HAZ-1 "The pump delivers an overdose"
    ok daf2a5852ad38e3f
    > add requirement SRS-1 "A bolus is at most 25 units"
    ok ec5840fb8bef7ad6
    > add test TC-1 "A bolus of 26 units is refused"
    ok 12a6ee2ad5817703
    > link HAZ-1 SRS-1
    ok
    > link SRS-1 TC-1
    ok
    > confirm HAZ-1 daf2a5852ad38e3f SRS-1 ec5840fb8bef7ad6
    ok
    > confirm SRS-1 ec5840fb8bef7ad6 TC-1 12a6ee2ad5817703
    ok
    > pass TC-1 12a6ee2ad5817703
    ok
    > show HAZ-1
    risk HAZ-1 daf2a5852ad38e3f "The pump delivers an overdose"
      link SRS-1 confirmed daf2a5852ad38e3f ec5840fb8bef7ad6 rita 2027-01-06T09:00:00.000Z
      covered
    ok
    > edit TC-1 12a6ee2ad5817703 "A bolus of 62 units is refused"
    ok 2ba06e2a3d9e462d
    > show HAZ-1
    risk HAZ-1 daf2a5852ad38e3f "The pump delivers an overdose"
      link SRS-1 confirmed daf2a5852ad38e3f ec5840fb8bef7ad6 rita 2027-01-06T09:00:00.000Z
      open HAZ-1 > SRS-1 > TC-1 link_suspect
    ok
    > confirm SRS-1 ec5840fb8bef7ad6 TC-1 12a6ee2ad5817703
    error outdated

Editing TC-1 back to "26 units" would cover the risk again, with no new review.

## The protocol
A request is one line of UTF-8. Its reply is any number of lines, and ends with one that begins with
`ok` or `error`. A change gets `ok` once it's on disk.

| Request | What it does |
|-|-|
| `login TOKEN` | Signs in. It has to be the first line |
| `add KIND ID WORDING` | Adds a `risk`, `requirement` or `test`, and replies with its fingerprint |
| `edit ID SEEN WORDING` | Rewords an item, and replies with its new fingerprint |
| `remove ID SEEN` | Removes an item that has no links |
| `link UPPER LOWER`, `unlink UPPER LOWER` | Links a risk to a requirement or that to a test, or undoes it |
| `confirm UPPER SEEN LOWER SEEN` | Confirms a link |
| `pass ID SEEN`, `fail ID` | Reports a test's run |
| `show ID` | Sends an item's card |
| `history ID` | Sends each wording that it has had, oldest first, as `wording FINGERPRINT NAME TIME WORDING` |
| `report` | Sends every card, and then `coverage COVERED/RISKS revision N` |
| `watch` | Starts live updates on this connection |
| `ping` | Replies `ok`, so a quiet screen can tell that it's still connected |

- An **ID** is up to 64 ASCII letters, digits, `-`, `_` and `.`.
- A **WORDING** is a JSON string, whose value is at most 8,000 bytes.
- **SEEN** is the fingerprint of the wording that you're acting on: the first 16 hex digits of its
  SHA-256 hash. If the item says something else by now, you get `error outdated`.

After any error nothing has changed, except that after `maybe_saved` you have to look.
`not_saved` means that the disk failed or the server is out of room, and src/refusal.stet lists the
rest. The server closes the connection after a failed login or a line that isn't a command. When it
closes one for another reason, it tries to send `bye` and `busy`, `idle`, `line_too_long` or
`shutting_down`.

### Cards
A card's first line is `KIND ID FINGERPRINT WORDING`, and the rest are indented:

| Line | Meaning |
|-|-|
| `link LOWER unreviewed` | Nobody has confirmed this link |
| `link LOWER confirmed SEEN SEEN NAME TIME` | The review of the wording that both ends have now |
| `link LOWER suspect SEEN SEEN NAME TIME` | The latest review. `history` has the wording that it saw |
| `run passed SEEN NAME TIME`, `run failed NAME TIME` | A test's last run |
| `covered`, `verified`, `passing` | The last line of a risk, requirement or test that's in order |
| `open ID > ID > ID REASON` | The last line otherwise: a chain of links, and what's wrong at its end |

A reason is `no_safeguard`, `no_test`, `link_unreviewed`, `link_suspect`, `test_not_run`,
`test_failed` or `pass_outdated`.

### Live updates
After `watch`, lines that begin with `* ` arrive between replies, and you can go on making requests.
The first update is a whole report. Each later one has the cards that may have changed, which replace
those that you have, and `removed ID` for an item that's gone. An update ends with its `coverage`
line, so redraw then. A screen that falls behind skips to the latest revision.

## What's proved, and what's only tested
src/meaning.stet defines the terms. The proofs trust the library's store.

**Proved**
- A confirmation of outdated wording is refused and changes nothing. One of current wording is
  accepted, if the link exists and has under 1,000 reviews.
- A link is confirmed exactly when one of its reviews saw what both ends say now, byte for byte. A
  link keeps its reviews until it's unlinked, and an edit from the current wording back to an earlier
  one is never refused. So restoring the reviewed wording restores the confirmation.
- A risk is found to be covered exactly when the definition at the top holds, and so never while a
  test below it is failing. An open item's chain follows real links, and its reason is true.
- An edit of outdated wording is refused, and a saved wording is never changed or lost.
- A failed test stays failed until a pass of its current wording is reported, or it's removed.
- A user whose role is viewer changes nothing. A review can only come from one whose role is
  reviewer, in their own name.

**Only tested**
- Reading requests, signing in, and so which role a connection gets. "Accepted" and "never refused"
  above suppose a role that allows it, and room to save.
- Writing those verdicts on cards, the totals, and that every screen catches up. These are also
  compared with a plain model, on random steps.
- That an acknowledged change survives crashes and disk faults, and that clients who race get
  consistent answers. These are simulated.
- The largest trace, on the built server: 20,000 items of 8,000 bytes, and 100,000 links. It takes
  about 220 MB, and a report takes about half a second.
