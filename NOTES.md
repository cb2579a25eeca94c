# Notes

## Open questions about the spec
- **Should other ways of printing a skip at a choice be refused too?** Only `skip to` that's followed
  directly by `end` or a label is. "No → Go to 3" and "No → Skip to question 3" are still read as
  wording, and send nobody.

## Rules that must always hold
1. An example respondent really takes the two paths shown, and those show the difference reported.
2. A path depends only on answers to questions that were already asked.
3. Conditions that admit the same people are never reported as different, however they're written.
4. The versions are only called the same if everybody gets the same questions, in the same order,
   with the same answers to choose from, whichever copies of a question they meet.
5. A comparison too large to finish is marked undecided. It's never called the same or different,
   and it doesn't hide what can be decided.
6. If nobody can be asked any wording twice, and everybody gets the same wordings in the same order
   with the same choices, no difference is reported, however many times each version prints them.

## Other rules
- Any of Unicode's line breaks ends a line of a description, and any of its spaces can indent one.
- Descriptions are in the plain-text format that README.md gives, the same for both versions.
- A skip in a choice's wording is found whatever spaces part its words, and whatever the case of its
  label. A skip without `if` above the first choice applies to everybody.
- A tab in the wording of a question or a choice is printed as one space.
- A test on a question that wasn't asked is false. `is not`, `!=` and `not` are its exact opposites.
- An interview stops at an answer that isn't offered. No second choice is guessed.
- The order of choices isn't compared, so a reversed scale is the same.
- Questions with different kinds of answer aren't paired. Each is reported as missing, with a pointer
  to the other. Their answers are independent, so an example can give ones that don't fit together.
- A question that's asked always gets an answer. Marking none of the `[ ]` choices counts as one.
- A question or a choice that only one version has is listed as harmless if that version asks the
  question of nobody. It has no example, and doesn't make the versions different.
- A possible difference is undecided if everybody it could affect is stopped by a missing answer first.
- A missing question or answer is shown by somebody who gets to its place in both versions. If there's
  nobody, or that's too large to work out, it's enough to get there in the version that has it.
- A change of order counts only if somebody is asked both questions in both versions. A question that
  has moved is reported once, however many it has passed.
- A change of order that involves copies is left out if either question has already been shown going
  the same way.
- Whether a version can ask somebody two copies goes by the answers that it offers itself.
- Nobody is taken to give an answer that neither version offers in the copy that they meet.
- Somebody who meets no copy in the other version only shows a missing answer if all its copies lack it.
- Missing numbers are given for each pair of copies that somebody meets, so two spans can overlap.
- A copy that's asked of nobody isn't listed as harmless, unless that goes for all the version's copies.
- Three or more labels are all joined by `or`.
- If it's too large to tell whether repeats are copies, they're paired in order. A difference is then
  shown only if its example would also be true of copies, and is otherwise undecided.
- Once the limit has been spent in vain on a question that has moved, the others that it has passed
  get the limit divided by the number of questions, or 100 steps if that's more.
- Examples are short, but not always the shortest possible.
- A question that's reached in more than 8 ways is explained only by the questions that it depends on.
- A condition can be nested 1,000 deep. Work that chains more than 4,096 tests is undecided whatever
  the limit.
- Once about 16 pieces of work have each come near the limit, memory is full. Who is asked each
  remaining question then gets only 100 steps. Looking for an example still gets the whole limit.
