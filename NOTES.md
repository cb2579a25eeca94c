# Notes

## Open questions about the spec
- **Is a question that's printed in two branches one question?** Here it's two, and a wording that's
  repeated, such as "Please specify", is paired first with first, second with second, and so on. So
  if paper has "How is your health?" once for children and once for adults, and online has it once
  for everybody, two differences are reported though nobody's interview differs. That falls short of
  the spec, and the report only warns of it. The alternative is to count, for each respondent, the
  times that they're asked a wording. That would also pair one branch's "Please specify" with
  another's, and needs the pairing and its proofs reworked.
- **What does a test on a question that wasn't asked mean?** Here it's false, and `is not`, `!=`
  and `not` are the exact opposites, so they're true. A survey tool that treats them otherwise
  needs `was asked` added to its conditions.
- **What does somebody do whose answer isn't offered?** Here their interview stops at that
  question. The missing answer is reported, and no second choice is guessed for them. So one extra
  choice can make each question that it leads to undecided: "Prefer not to say" throughout an online
  form of 200 questions gave 180 differences and 160 undecided. Those could be left out instead.
- **Does the order of choices matter?** Here it isn't compared, so a reversed scale is the same.
- **Should a question with another kind of answer be paired,** such as an age in years and in bands?
  Here it isn't. Each is reported as missing, with a pointer to the other, and so are the paths that
  depend on them. Answers to unpaired questions are independent, so an example can give ones that
  don't fit together. To pair them, the descriptions would have to say which answers correspond.

## Rules that must always hold
1. An example respondent really takes the two paths shown, and those show the difference reported.
2. A path depends only on answers to questions that were already asked.
3. Conditions that admit the same people are never reported as different, however they're written.
4. The versions are only called the same if everybody gets the same questions, in the same order,
   with the same answers to choose from.
5. A comparison too large to finish is marked undecided. It's never called the same or different,
   and it doesn't hide what can be decided.

## Other rules
- Any of Unicode's line breaks ends a line of a description, and any of its spaces can indent one.
- Descriptions are in the plain-text format that README.md gives, the same for both versions.
- A skip in a choice's wording is found whatever spaces part its words, and whatever the case of its
  label. A skip without `if` above the first choice applies to everybody.
- A tab in the wording of a question or a choice is printed as one space.
- A question that's asked always gets an answer. Marking none of the `[ ]` choices counts as one.
- A question or a choice that only one version has is listed as harmless if that version asks the
  question of nobody. It has no example, and doesn't make the versions different.
- A possible difference is undecided if everybody it could affect is stopped by a missing answer first.
- A missing question or answer is shown by somebody who gets to its place in both versions. If there's
  nobody, or that's too large to work out, it's enough to get there in the version that has it.
- A change of order counts only if somebody is asked both questions in both versions. A question that
  has moved is reported once, however many it has passed.
- Once the limit has been spent in vain on a question that has moved, the others that it has passed
  get the limit divided by the number of questions, or 100 steps if that's more.
- Examples are short, but not always the shortest possible.
- A question that's reached in more than 8 ways is explained only by the questions that it depends on.
- A condition can be nested 1,000 deep. Work that chains more than 4,096 tests is undecided whatever
  the limit.
- Once about 16 pieces of work have each come near the limit, memory is full. Who is asked each
  remaining question then gets only 100 steps. Looking for an example still gets the whole limit.
