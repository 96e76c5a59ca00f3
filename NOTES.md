# Notes

## Open questions
SPEC.md leaves these open. Each says what the server does today.
- **Does a pass go out of date when the product is rebuilt?** The server knows nothing of builds. A pass is *current* while the test has the wording that was run, and no failure has been reported since.
- **Is one passing test enough for a safeguard that has several?** No. Every link under a risk has to be confirmed, including those to its safeguards, and every linked test has to pass.
- **Should removing a link need a review?** It doesn't, so a member who unlinks a failing test can make a risk covered by the confirmed, passing tests that are left.
- **May a reviewer confirm wording that they wrote?** They may. Both names are kept.
- **Can a requirement be refined by other requirements?** No. A link goes from a risk to a requirement, which is then its *safeguard*, or from a requirement to a test.

## Rules that must always hold
1. A confirmation of outdated wording is always refused.
2. A link is suspect from the moment that the wording behind its review changes, and restoring the exact reviewed wording restores the confirmation.
3. A risk shows as covered only when it has a safeguard, and all its safeguards have confirmed links to current passing tests. Otherwise it shows a true reason why it's open.
4. Nobody's edit is overwritten by someone who hasn't seen it, and no edit hides a failed test.
5. Only reviewers confirm, only members and reviewers change anything, and strangers see nothing.
6. Every screen catches up with every change, and never shows a half-made one.
7. What the server has acknowledged survives a crash.
