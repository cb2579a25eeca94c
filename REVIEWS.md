# Reviews

## 2027-01-09, of 86f5265

No wrong "Same", wrong path or panic was found. There are two slow cases, and three small bugs.

**Tried**
- 114,000 random pairs of small forms, with copies, repeats, moves and unequal answers, against a
  separate model that interviews everybody. The verdicts, skipped questions and printed paths agreed,
  and so did the count under `Allowed:` with the report that has no `allow`.
- The same forms with random `question`, `choice`, `everywhere` and `allow` lines, at the default limit
  and at 1 to 20. Nothing panicked, and no low limit gave a verdict that the default contradicts.
- Odd wordings, 64-bit extremes, a byte order mark, other encodings, a file cut short, pipes and a
  full disk.
- Forms of up to 10,000 questions, with allowed choices beside copies, moves and long chains of skips.
  Hundreds of conditions that are too large took 830 MB, which is within what README.md says.

### Bugs, worst first

This writes the inputs for 1 and 2. Run `compare paper1 online1 --pairs pairs`, and the same for 2.

```python
def part(tag, topic, count, rule, extra=""):
    return "".join(f"question {tag}{i}: About {topic}{i}?\nshow if {rule}\n( ) Yes\n( ) No\n{extra}"
                   for i in range(count))
X = "( ) Prefer not to say\n"
age, work = "question age: Age\nnumber 0 to 120\n", "question w: Work?\n( ) Yes\n( ) No\n"
child, adult = ("c", "q", 3000, "age < 15"), ("a", "q", 3000, "age >= 15")
yes, no = ("y", "y", 1000, 'w is not "No"'), ("n", "n", 1000, 'w is not "Yes"')
for name, text in {
    "pairs": 'allow online "Prefer not to say"',
    "paper1": age + part(*child) + part(*adult), "online1": age + part(*child) + part(*adult, X),
    "paper2": work + part(*yes) + part(*no), "online2": work + X + part(*no, X) + part(*yes, X),
}.items(): open(name, "w").write(text)
```

**1. It takes minutes to say "Same" if only some copies add an allowed choice.**
- Input: 3,000 questions, each printed for children and for adults. Online offers "Prefer not to say"
  to the adults alone.
- Right: seconds. README.md only warns of minutes for thousands of differences, and here there are
  none. `paper1` against itself takes 4 s.
- Seen: the right report, after 190 s. With 1,000 questions it takes 25 s, and with 2,000, 84 s.

**2. It takes minutes if two sections are swapped, and only an allowed choice leads to both.**
- Input: 2,001 questions, with sections for `w is not "No"` and `w is not "Yes"`, in the other order
  online. Online adds "Prefer not to say" throughout.
- Right: seconds. With that choice on `w` alone, the same 1,000 are undecided in 7 s, and with it
  nowhere, the forms are "Same" in 0.3 s. README.md's warning comes nearer to covering this one.
- Seen: `Undecided: 0 differences found, 1000 undecided.`, after 165 to 195 s. Twice the questions
  take eight times as long: 1.3 s for 401, and 10 s for 801.

**3. A question that's asked of nobody is undecided, and not harmless, if the other version has an
extra answer.**
- Input: paper is below. Online has only question 1, with `( ) Prefer not to say` too, and the pairs
  file allows that.

      question 1: Work?
        ( ) Yes
        ( ) No
      question 2: Why?
        show if 1 is not one of "Yes", "No"
        text

- Right: harmless, and exit code 0. NOTES.md says that a question which only one version has "is listed
  as harmless if that version asks the question of nobody", and `routes` says `Asked never`. Its next
  rule, on missing answers, could be read the other way, but nobody can give that answer on paper.
- Seen: `Only paper has "Why?"` is undecided, "as a missing answer comes first", with exit code 3.
  Without the extra choice it's harmless. `show if age >= 100` is undecided too, with ages to 99 on
  paper and to 120 online.

**4. A direction mark in a wording prints as "�".**
- Input: `routes`, on a form with the choice `( ) כן` followed by U+200F, as pasted Hebrew and Arabic
  often have, and a later `show if 1 is "כן"`.
- Right: the wording with no stray sign, as the owner asked for a tab. The mark is invisible, and is
  already ignored when wordings are matched.
- Seen: `Asked if 1 is "כן�"`. Put in place of the rule, that's refused with `1 has no choice`.

**5. Case and spacing sometimes count, though README.md says that they're ignored.**
- Input: the choice `HAYIR` on paper and `Hayır` online (Turkish for "No"), or `EVLİ` and `Evli`. Also
  `Yes , always` and `Yes, always`, where the extra space parts no words.
- Right: "Same".
- Seen: each is reported as offered by one version alone, with exit code 1.

### For the owner to decide

These look deliberate, but could hurt. What the tickets have already settled is left out.

- **A `show if` between two choices applies to the whole question,** with no warning. Somebody who
  writes `show if age >= 50` under `( ) Retired` means that choice, and is told that online skips the
  question at 49. Against a paper form that really does skip it, they get "Same". A skip without `if`
  in that place is refused. Should this be?
- **The open question in NOTES.md is a large one.** With `skip … if gate is "No"` on paper and
  `show if gate is "Yes"` online, a form of 500 questions with "Prefer not to say" allowed left 400
  undecided, with exit code 3. The mend that README.md gives does work.
- **Repeats that are paired in order can give false differences with no warning.** Both versions ask
  "Health" of children, of adults, and then of everybody again, and online has the first two the other
  way round. Nobody's interview differs, but four differences are reported. `Check the pairing` isn't
  printed, as each version has three.
- **Somebody who gives an allowed choice may come to two copies, and it's still "Same".** Paper has
  "Health" under `1 is not "No"` and again under `1 is not "Yes"`. Online has it once, and adds "Prefer
  not to say" to question 1. By paper's rules that person is asked it twice, and online once. Other
  paths that part for them are undecided, but this exits with 0.
- **Allowed choices can make a simple difference too large.** Two forms have the same 500 questions,
  each with `skip to end` on "No", and then one for `age >= 15` on paper and `age > 15` online. With
  "Prefer not to say" allowed on all 500, that's undecided at the default limit. With 300 it's found.
- **A second `--pairs` replaces the first,** with no warning. That would catch a team which keeps its
  `allow` lines in a file of their own.
