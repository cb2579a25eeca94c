# Notes

## Open questions about the spec
None.

## Rules that must always hold
1. An example respondent really takes the two paths shown, through each form as it's written and in its
   own wordings, and those show the difference reported. Every answer in the example is offered by a copy
   of that question which the respondent meets, at any limit.
2. A path depends only on answers to questions that were already asked.
3. Conditions that admit the same people are never reported as different, however they're written.
4. The versions are only called the same if everybody gets the same questions, in the same order,
   with the same answers to choose from but for the allowed choices, whichever copies of a question
   they meet. What's declared counts as the same, but declaring or allowing never hides a difference
   of path.
5. A comparison too large to finish is marked undecided. It's never called the same or different, and it
   doesn't hide what can be decided. So a difference that's found is still found when later questions
   that can't affect it are added to both versions, however heavy their rules.
6. If nobody can be asked any wording twice, and everybody gets the same wordings in the same order
   with the same choices, no difference is reported, however many times each version prints them.
7. One-to-one declarations give just the differences that would come of retyping each declared pair
   with one wording that nothing else has.
8. An answer that the other version lacks altogether is looked for even where that version skips the
   question.
9. An `allow` line only covers a choice of the version that it names, and every question that it covers
   is counted under `Allowed:`. If no such line covers anything, they change neither the report nor the
   exit code.
10. One moved question is reported once, whatever else was reordered that affects nobody.

## Other rules
These are the ones that neither SPEC.md nor README.md gives.

### Reading a form
- Any of Unicode's line breaks ends a line of a description, and any of its spaces can indent one.
- A skip in a choice's wording is found whatever spaces part its words, and whatever the case of its label.
- A tab in the wording of a question or a choice is printed as one space.
- A condition can be nested 1,000 deep.

### Interviews and examples
- A question that's asked always gets an answer. Marking none of the `[ ]` choices counts as one.
- Nobody is taken to give an answer that neither version offers in the copy that they meet.
- A missing question or answer is shown by somebody who gets to its place in both versions. If there's
  nobody, or that's too large to work out, it's enough to get there in the version that has it.
- Examples are short, but not always the shortest possible.

### What's missing
- The order of choices isn't compared, so a reversed scale is the same.
- Questions with different kinds of answer aren't paired. Each is reported as missing, with a pointer
  to the other unless the pairs file names it. Their answers are independent, so an example can give
  ones that don't fit together.
- A copy that's asked of nobody isn't listed as harmless, unless that goes for all the version's copies.
- Missing numbers are given for each pair of copies that somebody meets, so two spans can overlap.
- Somebody for whom the other version skips the question shows the choices, and the longest spans of
  numbers, that all its copies lack. Those numbers are undecided if only an answer that nobody is
  offered leads past the copies.

### Changes of order
- A change of order counts only if somebody is asked both questions in both versions. It's put down to
  few questions, though not always the fewest possible, and each is reported once, with the first on
  paper of those that it has passed.
- If two sections change places around a question, that question has moved. With copies it's reported
  once for each direction.
- A change of order that involves copies, that's undecided or that takes nearly the whole limit is left
  out if either question has already been reported going the same way. One that's undecided doesn't
  stand for one that has an example.

### Copies and repeats
- Whether a version can ask somebody two copies goes by the answers that it offers itself.
- A question with copies has all its labels joined by `or`, and the wording of the first on paper.
- Repeats are in doubt if it's too large to tell whether they're copies. They're then paired in order,
  and a difference is undecided unless its example would also be true of copies. If being copies would
  change where an `everywhere` line applies, every difference that involves them is undecided, and no
  `allow` line covers a choice that the line may have paired.

### The pairs file
- `paper only` and `online only` take one label each, and don't part a `choice` from its `question`.
- A broad choice that's missing is reported once for each part, and one that's marked is printed with
  each part that's marked.
- For `everywhere`, a choice is offered, or has a partner, if it does in any of the question's copies.
  The line is refused if it names a choice twice on one side, or has an empty wording.
- An `allow` line takes one wording. It repeats another if it has the same version and the wordings match.
- Under `Allowed:`, repeats that are paired in order count as a question each, even if they're in doubt.
  The last line mentions the allowed choices even if all that's covered would have been harmless.

### The limit on work
- A question that's reached in more than 8 ways is explained only by the questions that it depends on.
- Work that chains more than 4,096 tests is undecided whatever the limit.
- Work that's too large is tried once more, with each follow-up next to the item that it's about, if
  there are at least 3 such items. That has its own limit and memory. A follow-up is known by its
  `show if`, or else by the latest skip.
- Once the limit has been spent in vain on a question that has moved, the others that it has passed
  get the limit divided by the number of questions up to its latest place in either version, or 100
  steps if that's more.
- Once about 16 pieces of work have each come near the limit, memory is full. The versions are worked
  out side by side, and who is asked each later question then gets only 100 steps. Looking for an
  example still gets the whole limit.
