# Notes

## Open questions about the spec
- **What do the team's descriptions look like?** The spec gives no format, so the program has a
  plain-text one of its own, the same for both versions.
- **What does a test on a question that wasn't asked mean?** Here it's false, and `is not`, `!=`
  and `not` are the exact opposites, so they're true. A survey tool that treats them otherwise
  needs `was asked` added to its conditions.
- **What does somebody do whose answer isn't offered?** Here their interview stops at that
  question. The missing answer is reported, and no second choice is guessed for them.

## Rules that must always hold
1. An example respondent really takes the two paths shown, and those show the difference reported.
2. A path depends only on answers to questions that were already asked.
3. Conditions that admit the same people are never reported as different, however they're written.
4. The versions are only called the same if everybody gets the same questions, in the same order,
   with the same answers to choose from.
5. A comparison too large to finish is marked undecided. It's never called the same or different,
   and it doesn't hide what can be decided.
