# Notes

## Open questions
There are none.

## Rules that must always hold
1. Strangers see nothing. Only members and reviewers change anything, and only reviewers confirm.
2. A token only ever signs in with the role on its own line, and never if it's under 16 bytes.
3. A confirmation of outdated wording is always refused.
4. A link is suspect from the moment that the wording behind its review changes, and restoring the exact reviewed wording restores the confirmation.
5. Nobody's edit is overwritten by someone who hasn't seen it.
6. A risk shows as covered only when it has a safeguard, and all its safeguards have confirmed links to current passing tests. Once a build is named, a pass from any other build isn't current. An open risk shows a true reason why it's open.
7. No edit hides a failed test, and no switch of build clears one.
8. No member's unlink or removal takes a failed test from under a risk, drops a review, or takes a risk out of the count.
9. Every acknowledged unlink and removal is in the history for good, in the name of whoever made it. A refused one never is.
10. A release is only ever signed by a reviewer, at the revision that they named, with every risk covered.
11. A signed release reads the same for good, byte for byte, whatever happens to the trace afterwards.
12. The totals count exactly the cards of the whole trace, at the revision on the `coverage` line that follows them, however a screen reached that revision.
13. With 2 GB and the screens that README.md allows for, every screen that keeps reading gets every update, or a later one. None ever shows a half-made change, and a slow one holds up no other, nor a `fail`.
14. What the server has acknowledged survives a crash, including histories and releases. Once a later change has got `ok`, no restart alters what became of one that got `maybe_saved`.

## Other rules
These are the ones that neither SPEC.md nor README.md gives.

- A reviewer may confirm wording that they wrote. Both names are kept.
- Confirming a link that's already confirmed is accepted, and leaves the first reviewer's name on it.
- A reviewer's unlink drops the link's reviews, which is how to take back a confirmation that was a mistake.
- A member may unlink what was never reviewed and leads to no failed test, even if that covers a risk.
- The run that's reported last is the one that counts, so a pass that's sent late replaces a newer failure. If a test passes, is reworded, is run again and is then restored, it needs another run. With no run in between, the old pass counts again.
- On one build, a pass outlasts a change to its requirement, once the link is confirmed again.
- There's no way back to having no build, and builds don't affect reviews. Only the last switch of build is kept, apart from the one that each release shows.
- An open item shows one chain, the first in the order of ids.
- A release's REVISION is written in digits. A sign, or a number over 2^63 - 1, gets `error bad_request`.
- A wording can't be blank. Nor can it hold a control character other than a tab or a line feed, a change of text direction, or U+FFFD.
- Every history is kept in memory, even a removed item's. Once that's full, new wordings and links are refused until the server is given more.
- Unlinks, removals and releases begin to get `error not_saved` 1 MB before new items do, unless another error applies.
- The server doesn't start if a name in the team's file isn't written like an id.
- A short token in the team's file gets a warning at startup. If it's the very end of the file, with no line break after it, the file is taken to be cut off and the server doesn't start.
- Guesses at a token aren't limited.
- A client is disconnected if it takes a minute to log in, is silent for an hour while not watching, or reads nothing or very little for a minute while the server waits to send.
