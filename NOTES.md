# Notes

## Open questions
There are none.

## Rules that must always hold
1. A confirmation of outdated wording is always refused.
2. A link is suspect from the moment that the wording behind its review changes, and restoring the exact reviewed wording restores the confirmation.
3. A risk shows as covered only when it has a safeguard, and all its safeguards have confirmed links to current passing tests. Otherwise it shows a true reason why it's open.
4. Nobody's edit is overwritten by someone who hasn't seen it, and no edit hides a failed test.
5. Only reviewers confirm, only members and reviewers change anything, and strangers see nothing.
6. With 2 GB and the screens that README.md allows for, every screen that keeps reading gets every update, or a later one. None ever shows a half-made change, and a slow one holds up no other, nor a `fail`.
7. What the server has acknowledged survives a crash.
8. No member's unlink or removal takes a failed test from under a risk, drops a review, or takes a risk out of the count.
9. Every acknowledged unlink and removal is in the history for good, in the name of whoever made it, even after a crash. A refused one never is.
10. Nobody signs in with a token under 16 bytes.
11. Once a build is named, no risk shows as covered on a pass from any other build, and no switch of build clears a failure.
12. A release is only ever signed by a reviewer, at the revision that they named, with every risk covered.
13. A signed release reads the same for good, byte for byte, whatever happens to the trace afterwards, even after a crash.
14. The totals count exactly the cards of the whole trace, at the revision on the `coverage` line that follows them.
15. However a screen reached a revision, it gets the same totals as a report of that revision.
16. A token only ever signs in with the role on its own line.
17. Once a later change has got `ok`, no restart alters what became of one that got `maybe_saved`.

## Other rules
- Every link under a risk has to be confirmed, including those to its safeguards, and every linked test has to pass.
- A link goes from a risk to a requirement, which is then its *safeguard*, or from a requirement to a test. Requirements aren't refined by other requirements.
- A reviewer may confirm wording that they wrote. Both names are kept.
- A pass is *current* while the test has the wording that was run, its build is the one under test, and no other run has been reported since. So on one build, a pass outlasts a change to its requirement, once the link is confirmed again.
- A pass has to name the current build, or none while there is none. One that named none stops counting once a build is named, and there's no way back to having no build.
- An earlier build may be named again, and its passes count again wherever they're still a test's last run. A failure counts on every build, and builds don't affect reviews.
- A release's REVISION is written in digits. A sign, or a number over 2^63 - 1, gets `error bad_request`.
- Only the last switch of build is kept, apart from the one that each release shows.
- A release needs a build, at least one risk, and no open risk. Other open items show in it as open. It changes no revision and locks nothing, and releases have no quota.
- A release has the `totals` line that `report` had as it was signed. One that was signed before there was such a line never gains it, by rule 13.
- The run that's reported last is the one that counts, so a pass that's sent late replaces a newer failure. If a test passes, is reworded, is run again and is then restored, it needs another run. With no run in between, the old pass counts again.
- A member may unlink what was never reviewed and leads to no failed test, even if that covers a risk.
- A reviewer's unlink drops the link's reviews, which is how to take back a confirmation that was a mistake.
- Confirming a link that's already confirmed is accepted, and leaves the first reviewer's name on it.
- An open item shows one chain, the first in the order of ids.
- A removed item's id can't be used again, and its history stays.
- A wording can't be blank. Nor can it hold a control character other than a tab or a line feed, a change of text direction, or U+FFFD.
- The quotas are 20,000 items, 100,000 links, 10,000 wordings for an item and 1,000 reviews for a link. A change that would go over one gets `error full`.
- History and releases have no overall limit, and are all kept in memory, even a removed item's history. Once that's full, new wordings and links are refused until the server is given more.
- Once memory is too full for new items, an unlink, a removal or a release gets `error not_saved`, unless another error applies. That begins 1 MB before items are refused. It keeps the reserve for a test's failure, which is still accepted. An unlink may get through while memory dips, provided that every `fail` is still accepted.
- Screens aren't warned when the disk can't be written. A `fail` then gets `error not_saved` like any change, and its risks still show as covered until it's sent again and gets `ok`.
- The team's file is read at startup, so revoking a token takes a restart. The server doesn't start if a name there has two roles, or isn't written like an id.
- Guesses aren't limited, so a token has to be random. A short one in the team's file gets a warning at startup. If it's the very end of the file, with no line break after it, the file is taken to be cut off and the server doesn't start.
- One name may have half of the connections that the server has room for. It has room for one for each 4 MB of its memory, if it may open enough files. A further login gets `error too_many_connections`.
- A client is disconnected if it takes a minute to log in, is silent for an hour while not watching, takes 30 seconds to finish a line, or reads nothing or very little for a minute while the server waits to send.
