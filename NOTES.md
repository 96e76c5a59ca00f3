# Notes

## Open questions
SPEC.md and the tickets leave these open. Each says what the server does today.
- **Which should give way on a full server with under 2 GB, an unlink or a `fail`?** Today the `fail` can. Recording unlinks uses the reserve that failures need, so after thousands of them a `fail` may get `error not_saved`, and in the end an unlink may too. With 1 GB, 100,000 unlinks under the longest ids and names were enough to refuse a `fail`. The alternative is to refuse unlinks and removals as soon as memory is full.
- **Should a member be able to cover a risk by unlinking what was never reviewed?** They can, if it leads to no failed test: a new safeguard, say, or a test that hasn't been run. The unlink is in the history. A `pass` that clears the way for one isn't, since only a test's last run is kept.

## Rules that must always hold
1. A confirmation of outdated wording is always refused.
2. A link is suspect from the moment that the wording behind its review changes, and restoring the exact reviewed wording restores the confirmation.
3. A risk shows as covered only when it has a safeguard, and all its safeguards have confirmed links to current passing tests. Otherwise it shows a true reason why it's open.
4. Nobody's edit is overwritten by someone who hasn't seen it, and no edit hides a failed test.
5. Only reviewers confirm, only members and reviewers change anything, and strangers see nothing.
6. Every screen catches up with every change, and never shows a half-made one.
7. What the server has acknowledged survives a crash.
8. No member's unlink or removal takes a failed test from under a risk, drops a review, or takes a risk out of the count.
9. Every acknowledged unlink and removal is in the history for good, in the name of whoever made it, even after a crash. A refused one never is.
10. Nobody signs in with a token under 16 bytes.

## Other rules
- Every link under a risk has to be confirmed, including those to its safeguards, and every linked test has to pass.
- A link goes from a risk to a requirement, which is then its *safeguard*, or from a requirement to a test. Requirements aren't refined by other requirements.
- A reviewer may confirm wording that they wrote. Both names are kept.
- A pass is *current* while the test has the wording that was run, and no failure has been reported since. The server knows nothing of builds. So a pass outlasts a change to its requirement, once the link is confirmed again.
- The run that's reported last is the one that counts, so a pass that's sent late replaces a newer failure. If a test passes, is reworded, is run again and is then restored, it needs another run. With no run in between, the old pass counts again.
- A reviewer's unlink drops the link's reviews, which is how to take back a confirmation that was a mistake.
- Confirming a link that's already confirmed is accepted, and leaves the first reviewer's name on it.
- An open item shows one chain, the first in the order of ids.
- A removed item's id can't be used again, and its history stays.
- A wording can't be blank. Nor can it hold a control character other than a tab or a line feed, a change of text direction, or U+FFFD.
- The quotas are 20,000 items, 100,000 links, 10,000 wordings for an item and 1,000 reviews for a link. A change that would go over one gets `error full`.
- History has no overall limit, and is all kept in memory, even a removed item's. Once that's full, new wordings and links are refused until the server is given more.
- A test's failure, an unlink and a removal are still accepted when memory is too full for new items. They share a reserve, which is enough with 2 GB.
- Screens aren't warned when the disk can't be written. A `fail` then gets `error not_saved` like any change, and its risks still show as covered until it's sent again and gets `ok`.
- The team's file is read at startup, so revoking a token takes a restart. The server doesn't start if a name there has two roles, or isn't written like an id.
- Guesses aren't limited, so a token has to be random. A short one in the team's file gets a warning at startup. If it's the very end of the file, with no line break after it, the file is taken to be cut off and the server doesn't start.
- One name may have half of the connections that the server has room for. That half is one for each 4 MB of its memory, if it may open enough files. A further login gets `error too_many_connections`.
- A client is disconnected if it takes a minute to log in, is silent for an hour while not watching, or reads nothing for a minute while the server waits to send.
