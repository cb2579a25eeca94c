# Reviews

## 2027-01-09, of 86f5265

No wrong "Same", wrong path or panic was found. There are two slow cases, and three small bugs.

**Tried**
- 114,000 random pairs of small forms, with copies, repeats, moves and unequal answers, against a
  separate model that interviews everybody. The verdicts, skipped questions and printed paths agreed,
  and so did the count under `Allowed:` with the report that has no `allow`.
- The same forms with random `question`, `choice`, `everywhere` and `allow` lines, at the default limit
  and at 1 to 20. Nothing panicked, and no low limit gave a verdict that the default contradicts.
- Odd wordings, 64-bit extremes, a byte order mark, other encodings, a file cut short, pipes and a
  full disk.
- Forms of up to 10,000 questions, with allowed choices beside copies, moves and long chains of skips.
  Hundreds of conditions that are too large took 830 MB, which is within what README.md says.

### Bugs, worst first

This writes the inputs for 1 and 2. Run `compare paper1 online1 --pairs pairs`, and the same for 2.

```python
def part(tag, topic, count, rule, extra=""):
    return "".join(f"question {tag}{i}: About {topic}{i}?\nshow if {rule}\n( ) Yes\n( ) No\n{extra}"
                   for i in range(count))
X = "( ) Prefer not to say\n"
age, work = "question age: Age\nnumber 0 to 120\n", "question w: Work?\n( ) Yes\n( ) No\n"
child, adult = ("c", "q", 3000, "age < 15"), ("a", "q", 3000, "age >= 15")
yes, no = ("y", "y", 1000, 'w is not "No"'), ("n", "n", 1000, 'w is not "Yes"')
for name, text in {
    "pairs": 'allow online "Prefer not to say"',
    "paper1": age + part(*child) + part(*adult), "online1": age + part(*child) + part(*adult, X),
    "paper2": work + part(*yes) + part(*no), "online2": work + X + part(*no, X) + part(*yes, X),
}.items(): open(name, "w").write(text)
```

**1. It takes minutes to say "Same" if only some copies add an allowed choice.**
- Input: 3,000 questions, each printed for children and for adults. Online offers "Prefer not to say"
  to the adults alone.
- Right: seconds. README.md only warns of minutes for thousands of differences, and here there are
  none. `paper1` against itself takes 4 s.
- Seen: the right report, after 190 s. With 1,000 questions it takes 25 s, and with 2,000, 84 s.

**2. It takes minutes if two sections are swapped, and only an allowed choice leads to both.**
- Input: 2,001 questions, with sections for `w is not "No"` and `w is not "Yes"`, in the other order
  online. Online adds "Prefer not to say" throughout.
- Right: seconds. With that choice on `w` alone, the same 1,000 are undecided in 7 s, and with it
  nowhere, the forms are "Same" in 0.3 s. README.md's warning comes nearer to covering this one.
- Seen: `Undecided: 0 differences found, 1000 undecided.`, after 165 to 195 s. Twice the questions
  take eight times as long: 1.3 s for 401, and 10 s for 801.

**3. A question that's asked of nobody is undecided, and not harmless, if the other version has an
extra answer.**
- Input: paper is below. Online has only question 1, with `( ) Prefer not to say` too, and the pairs
  file allows that.

      question 1: Work?
        ( ) Yes
        ( ) No
      question 2: Why?
        show if 1 is not one of "Yes", "No"
        text

- Right: harmless, and exit code 0. NOTES.md says that a question which only one version has "is listed
  as harmless if that version asks the question of nobody", and `routes` says `Asked never`. Its next
  rule, on missing answers, could be read the other way, but nobody can give that answer on paper.
- Seen: `Only paper has "Why?"` is undecided, "as a missing answer comes first", with exit code 3.
  Without the extra choice it's harmless. `show if age >= 100` is undecided too, with ages to 99 on
  paper and to 120 online.

**4. A direction mark in a wording prints as "�".**
- Input: `routes`, on a form with the choice `( ) כן` followed by U+200F, as pasted Hebrew and Arabic
  often have, and a later `show if 1 is "כן"`.
- Right: the wording with no stray sign, as the owner asked for a tab. The mark is invisible, and is
  already ignored when wordings are matched.
- Seen: `Asked if 1 is "כן�"`. Put in place of the rule, that's refused with `1 has no choice`.

**5. Case and spacing sometimes count, though README.md says that they're ignored.**
- Input: the choice `HAYIR` on paper and `Hayır` online (Turkish for "No"), or `EVLİ` and `Evli`. Also
  `Yes , always` and `Yes, always`, where the extra space parts no words.
- Right: "Same".
- Seen: each is reported as offered by one version alone, with exit code 1.

### For the owner to decide

These look deliberate, but could hurt. What the tickets have already settled is left out.

- **A `show if` between two choices applies to the whole question,** with no warning. Somebody who
  writes `show if age >= 50` under `( ) Retired` means that choice, and is told that online skips the
  question at 49. Against a paper form that really does skip it, they get "Same". A skip without `if`
  in that place is refused. Should this be?
- **The open question in NOTES.md is a large one.** With `skip … if gate is "No"` on paper and
  `show if gate is "Yes"` online, a form of 500 questions with "Prefer not to say" allowed left 400
  undecided, with exit code 3. The mend that README.md gives does work.
- **Repeats that are paired in order can give false differences with no warning.** Both versions ask
  "Health" of children, of adults, and then of everybody again, and online has the first two the other
  way round. Nobody's interview differs, but four differences are reported. `Check the pairing` isn't
  printed, as each version has three.
- **Somebody who gives an allowed choice may come to two copies, and it's still "Same".** Paper has
  "Health" under `1 is not "No"` and again under `1 is not "Yes"`. Online has it once, and adds "Prefer
  not to say" to question 1. By paper's rules that person is asked it twice, and online once. Other
  paths that part for them are undecided, but this exits with 0.
- **Allowed choices can make a simple difference too large.** Two forms have the same 500 questions,
  each with `skip to end` on "No", and then one for `age >= 15` on paper and `age > 15` online. With
  "Prefer not to say" allowed on all 500, that's undecided at the default limit. With 300 it's found.
- **A second `--pairs` replaces the first,** with no warning. That would catch a team which keeps its
  `allow` lines in a file of their own.

## 2027-01-09, a second review, of 409b140

The code is as it was above, so those bugs stand. Again no wrong "Same", wrong path or panic was
found. There are three more bugs, and none needs a pairs file.

**Tried**
- 446,000 random pairs of small forms with pairs files, this time against a separate model of
  `question`, `choice`, broad choices, `everywhere`, `allow` and `paper only`. The verdicts, refusals,
  printed respondents, paths and `asks it if` agreed, and no skip or missing choice was overlooked.
  A quarter ran at limits of 1 to 12, where just the verdicts and examples were checked.
- Nested sections of 100 to 1,000 questions, as skips on paper and conditions online, with rewordings,
  extra answers and copies. None took over 8 s.
- Lists with follow-ups and then a question for "any of those", with copies, moves and a full memory,
  which peaked at 825 MB.
- Wordings that might be paired wrongly (fractions, superscripts, other scripts' marks), text that
  looks like a skip, a link, a folder, and one file given twice.

### Bugs, worst first

This writes the inputs.

```python
def q(label, about, rule=""):
    return f"question {label}: About {about}?\n( ) Yes\n( ) No\n" + (rule and f"show if {rule}\n")
def part(tag, about, count, rule):
    return "".join(q(f"{tag}{i}", f"{about}{i}", rule) for i in range(count))
def health(n):  # A list of illnesses, "Do you still have it?" for each, and one question if any is.
    return ("question had: Which have you had?\n" + "".join(f"[ ] {i}\n" for i in range(n))
        + "".join(q(f"s{i}", f"still {i}", f'had has "{i}"') for i in range(n))
        + q("ill", "ill", " or ".join(f's{i} is "Yes"' for i in range(n))))
ill, well = part("i", "q", 100, "ill was asked"), part("w", "q", 100, "not ill was asked")
age, x = "question age: Age\nnumber 0 to 120\n", q("x", "x")
child, adult = part("c", "c", 40, "age < 15"), part("a", "a", 50, "age >= 15")
long = health(14) + "".join(
    q(f"g{i}", f"g{i}") + q(f"f{i}", f"f{i}", f'ill is "Yes" and g{i} is "Yes"') for i in range(120))
for name, text in {
    "form1": health(15) + ill + well,
    "paper2": age + x + child + adult, "online2": age + adult + child + x,
    "paper3": long, "online3": long.replace('g0 is "Yes"', 'g0 is "No"'),
    "form4": health(17),
}.items(): open(name, "w").write(text)
```

**1. A form of 217 questions takes minutes to compare with itself.**
- Input: `compare form1 form1`. After a list of 15 illnesses, the same 100 questions are printed for
  those who are still ill and again for those who aren't.
- Right: seconds. README.md only warns of minutes for thousands of differences in thousands of
  questions. If the two branches have different wordings it takes 4 s, and `routes` takes 1.5 s.
- Seen: "Same", after 115 to 180 s. Twice the questions take over four times as long. With 12
  illnesses and 300 questions in each branch it takes 76 s.

**2. One question that has moved is reported 40 times.**
- Input: `compare paper2 online2`. `x` is asked of everybody, first on paper and last online. Online
  also has the children's and the adults' sections the other way round, which affects nobody.
- Right: one difference. NOTES.md says that a question which has moved "is reported once, however many
  it has passed". The move alone gives one, and the swap alone is "Same".
- Seen: `Different: 40 differences found.` Each is `Paper asks "About x?" … before` one of the
  children's questions.

**3. Questions at the end of a form hide a difference near its start.**
- Input: `compare paper3 online3`. They have 256 questions, and differ only in the rule of the 18th,
  `f0`, which is the opposite online.
- Right: the two differences for `f0`, and exit code 1. They're found if the last 40 questions are cut
  from both forms, and those can't affect `f0`. By rule 5, large work "doesn't hide what can be
  decided". NOTES.md does say that a full memory starves "each remaining question", but a reader would
  take that for the later ones.
- Seen: `Undecided: 0 differences found, 240 undecided.`, with exit code 3. That's every `f` question,
  from the first. `--limit 500000` finds the two.

### For the owner to decide

- **A short, ordinary form can be too large.** `form4` has 19 questions, and is undecided against
  itself. A higher `--limit` only goes so far: 20 illnesses took 690 MB, and 25 were still undecided at
  10,000,000 steps and 2.7 GB. Should such a form, or at least two identical rules, be decided?
- **Copies that word a choice differently can't be declared the same.** Paper's children's copy has
  "Not sure", its adults' copy has "Don't know", and online's one question has "Not sure".
  `everywhere "Don't know" = "Not sure"` doesn't apply, the same as a `choice` line moves the two
  differences to the children, and `choice "Don't know" or "Not sure" = "Not sure"` leaves two as well.
- **The usual ways to print a skip aren't refused.** `( ) No → SKIP to question 3`, `Skip to: 3`,
  `skip to the end`, and `Skip to Q3` where the label is `3`, are all taken as wording. So is a
  question's `(If no, skip to 3)`. `routes` then says `Asked always` of the next question, with no
  warning. That's as the ticket has it, but it's the mistake that the ticket meant to catch.
- **One `has one of` with nine choices isn't explained.** If online adds a tenth to the rule, both
  versions ask it `in too many cases to list, depending on` that question. The example is right.
