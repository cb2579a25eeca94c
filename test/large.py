#!/usr/bin/env python3
"""Runs the built program on forms that are long, wide or exponentially hard."""
import os
import random
import subprocess
import time


def compare(name, paper, online, exit_code, conclusion, pairs=()):
    for file, lines in ("paper", paper), ("online", online), ("pairs", pairs):
        with open(file, "w") as out:
            out.write("\n".join(lines))
    start = time.monotonic()
    run = subprocess.run(
        [os.environ["PROGRAM"], "compare", "paper", "online"] + (["--pairs", "pairs"] if pairs else []),
        capture_output=True,
        text=True,
        timeout=60,
    )
    print(f"{name}: {time.monotonic() - start:.1f} s")
    assert (run.returncode, run.stderr) == (exit_code, ""), (name, run.returncode, run.stderr)
    assert run.stdout.splitlines()[-1].startswith(conclusion), (name, run.stdout[-300:])
    return run.stdout


def yes_no(label, *rules):
    return [f"question {label}: About {label}?", "( ) Yes", "( ) No", *rules]


def census(sections, youngest_online):
    """Each section of ten questions is for adults who say yes to its first."""
    paper = ["question age: Age", "number 0 to 120"]
    online = paper.copy()
    for s in range(sections):
        after = f"s{s + 1}" if s + 1 < sections else "end"
        paper += [f"question s{s}: Section {s}", "text", f"skip to {after} if age < 15"]
        online += [f"question s{s}: Section {s}", "text"]
        paper += yes_no(f"gate{s}", f'skip to {after} if gate{s} is "No"')
        online += yes_no(f"gate{s}", f"show if age >= {youngest_online}")
        for q in range(8):
            paper += yes_no(f"q{s}.{q}")
            online += yes_no(f"q{s}.{q}", f'show if gate{s} is "Yes"')
    return paper, online


compare("10,000 questions, the same", *census(1000, 15), 0, "Same")
compare("2,000 questions, most different", *census(200, 16), 1, "Different: 1,800 differences found.")

paper, online = [], []
for q in range(500):
    paper += yes_no(f"q{q}", f'skip to end if q{q} is "No"')
    online += yes_no(f"q{q}", f'show if q{q - 1} is "Yes"' if q else "")
compare("500 ways out", paper, online, 0, "Same")

jobs = ["question job: Job"] + [f"( ) Job {n}" for n in range(30_000)]
compare("30,000 choices", jobs, jobs[:-1], 1, "Different: 1 difference found.")

plain = [yes_no(f"q{q}") for q in range(1000)]
compare("reversed", sum(plain, []), sum(plain[::-1], []), 1, "Different: 999 differences found.")

age = ["question age: Age", "number 0 to 120"]
for size in 40, 1000:
    child = sum((yes_no(f"c{q}", "show if age < 15") for q in range(size)), [])
    adult = sum((yes_no(f"a{q}", "show if age >= 15") for q in range(size + 10)), [])
    paper, online = age + yes_no("x") + child + adult, age + adult + child + yes_no("x")
    compare(f"one moved, and {size} swapped", paper, online, 1, "Different: 1 difference found.")

nested = "age >= 15"
for depth in range(1000):
    nested = f"age > 200 or age >= 0 and ({nested})"
compare(
    "nested 1,000 deep",
    age + yes_no("q", f"show if {nested}"),
    age + yes_no("q", "show if age > 15"),
    1,
    "Different: 1 difference found.",
)

# Matching up two lists of answers takes a diagram of about 2^40 nodes.
start = sum((yes_no(f"{side}{n}") for side in "ab" for n in range(40)), [])
matched = " or ".join(f'a{n} is "Yes" and b{n} is "Yes"' for n in range(40))
hard = start + yes_no("hard", f"show if {matched}")
compare("too large", hard, hard, 3, "Undecided: 0 differences found, 2 undecided.")
output = compare(
    "too large, but not all of it",
    hard + yes_no("easy"),
    hard + yes_no("easy", 'show if a0 is "Yes"'),
    1,
    "Different: 1 difference found, 2 undecided.",
)
assert output.startswith('1. Paper asks, but online skips, "About easy?"'), output


def illnesses(count):
    """People mark what they've had, and are asked of each whether they still have it."""
    lines = ["question had: Which have you had?"] + [f"[ ] {n}" for n in range(count)]
    return sum((yes_no(f"s{n}", f'show if had has "{n}"') for n in range(count)), lines)


def still_any(numbers):
    return " or ".join(f's{n} is "Yes"' for n in numbers)


def after_ill(first_gate):
    """Who is asked each of these takes as much memory as who is asked `ill`."""
    lines = []
    for n in range(120):
        gate = first_gate if n == 0 else "Yes"
        lines += yes_no(f"g{n}") + yes_no(f"f{n}", f'show if ill is "Yes" and g{n} is "{gate}"')
    return lines


paper = illnesses(40) + yes_no("health", f"skip to end if not ({still_any(range(40))})") + yes_no("ill")
online = illnesses(40) + yes_no("health") + yes_no("ill", f"show if {still_any(range(40))}")
compare("40 illnesses", paper + after_ill("Yes"), online + after_ill("Yes"), 1, "Different: 120 differences found.")

start = sum((yes_no(f"{side}{n}") for side in "ab" for n in range(14)), [])
matched = " or ".join(f'a{n} is "Yes" and b{n} is "Yes"' for n in range(14))
for name, start in (
    ("matching pairs", start + yes_no("ill", f"show if {matched}")),
    ("illnesses", illnesses(14) + yes_no("ill", f"show if {still_any(range(14))}")),
):
    paper, online = start + after_ill("Yes"), start + after_ill("No")
    output = compare(f"memory fills up, after {name}", paper, online, 1, "Different: 2 differences found")
    assert output.startswith('1. Paper asks, but online skips, "About f0?"'), output
    assert '\n2. Online asks, but paper skips, "About f0?"' in output, output

# Nobody can answer a follow-up in both versions, so each example has to avoid the others.
gates = ["question gate: Gate"] + [f"[ ] {n}" for n in range(100)]
paper, online = gates.copy(), gates.copy()
for n in range(100):
    follow_up = [f"question q{n}: About {n}?", f'show if gate has "{n}"']
    paper += [*follow_up, "( ) Yes", "( ) No"]
    online += [*follow_up, "( ) Y", "( ) N"]
compare("no shared choices", paper, online, 1, "Different: 400 differences found.")

# Whether anybody is asked questions from both of two sections is too large to work out. However
# they're rearranged, the time should go with the number of questions, and not of pairs.
start = sum((yes_no(f"{side}{n}") for side in "abc" for n in range(11)), [])
questions = []
for side in "ab":
    matched = " or ".join(f'{side}{n} is "Yes" and c{n} is "Yes"' for n in range(11))
    start += yes_no(side, f"show if {matched}")
    questions += [yes_no(f"{side}.{n}", f"show if {side} was asked") for n in range(60)]
a, b = questions[:60], questions[60:]
in_order = sum(questions, start)
compare("swapped", in_order, sum(b + a, start), 3, "Undecided: 0 differences found, 60 undecided.")
compare("swapped and reversed", in_order, sum(questions[::-1], start), 1, "Different: ")

places = set(random.Random(1).sample(range(120), 60))
mixed = [(a if place in places else b).pop(0) for place in range(120)]
compare("mixed", in_order, sum(mixed, start), 3, "Undecided: 0 differences found, ")


def in_branches(branches, count, shared):
    """Every branch has the same questions, which are printed for each or else once for all."""
    lines = ["question branch: Branch", f"number 1 to {branches}"]
    if shared:
        return lines + [line for q in range(count) for line in yes_no(f"q{q}")]
    for b in range(1, branches + 1):
        for q in range(count):
            lines += [f"question b{b}.{q}: About q{q}?", f"show if branch = {b}", "( ) Yes", "( ) No"]
    return lines


for branches, count in (2, 1000), (50, 100), (2000, 2):
    name = f"{count} questions in {branches} branches"
    paper = in_branches(branches, count, shared=False)
    compare(f"{name}, and once", paper, in_branches(branches, count, shared=True), 0, "Same")
    compare(f"{name}, but for a choice", paper + ["( ) Maybe"], paper, 1, "Different: 1 difference found.")

# Nobody is asked both, but that's too large to work out.
start = sum((yes_no(f"{side}{n}") for side in "ab" for n in range(40)), [])
matched = " or ".join(f'a{n} is "Yes" and b{n} is "Yes"' for n in range(40))
twice = ["question x: Health", f"show if {matched}", "text"]
twice += ["question y: Health", "show if not x was asked", "text"]
once = ["question x: Health", "text"]
compare("perhaps copies", start + twice, start + once, 3, "Undecided: 0 differences found, ")
compare("declared copies, perhaps", start + twice, start + once, 3, "Undecided: ", ["question x or y = x"])


def reworded(lines):
    """Gives every question and choice another wording."""
    return [line.replace(": ", ": Please, ").replace("Yes", "Y").replace("No", "N") for line in lines]


def one_to_one(lines):
    labels = [line.split()[1][:-1] for line in lines if line.startswith("question")]
    return [f"question {label} = {label}" for label in labels]


paper, online = census(1000, 15)
unused = [f'everywhere "Unused {n}" = "N"' for n in range(1000)]
pairs = one_to_one(paper) + unused + ['everywhere "Yes" = "Y"', 'everywhere "No" = "N"']
compare("10,000 declared questions", paper, reworded(online), 0, "Same, given", pairs)

trades = ["question job: Trade"] + [f"( ) Trade {n}" for n in range(30_000)]
pairs = ["question job = job"] + [f'choice "Job {n}" = "Trade {n}"' for n in range(29_999)]
compare("30,000 declared choices", jobs, trades, 1, "Different: 2 differences found.", pairs)

parts = " or ".join(f'"Job {n}"' for n in range(1, 30_000))
compare(
    "30,000 parts",
    jobs + yes_no("q", 'show if job is not "Job 0"'),
    jobs[:2] + ["( ) Other"] + yes_no("q", 'show if job is "Other"'),
    0,
    "Same, given",
    ["question job = job", f'choice {parts} = "Other"'],
)

nested = 'a is "Yes"'
for depth in range(1000):
    nested = f'not a was asked or a was asked and ({nested})'
paper = yes_no("a") + yes_no("q", 'show if a is "Yes"')
online = reworded(yes_no("a") + yes_no("q", f"show if {nested}"))
pairs = one_to_one(paper) + ['everywhere "Yes" = "Y"', 'everywhere "No" = "N"']
compare("declared, and nested 1,000 deep", paper, online, 0, "Same, given", pairs)

paper = in_branches(2000, 1, shared=False)
copies = " or ".join(f"b{b}.0" for b in range(1, 2001))
pairs = ["question branch = branch", f"question {copies} = q0", 'choice "Yes" = "Y"', 'choice "No" = "N"']
compare("2,000 declared copies", paper, reworded(in_branches(2000, 1, shared=True)), 0, "Same, given", pairs)

# Finding an example for each of these choices would take many minutes.
paper, online = census(1000, 15)
paper = [line.replace('is "No"', 'is not "Yes"') for line in paper]
online = [line.replace("( ) No", "( ) No\n( ) Prefer not to say") for line in online]
pairs = ['allow online "Prefer not to say"']
output = compare("10,000 questions with an allowed choice", paper, online, 0, "Same, given", pairs)
assert output.startswith('Allowed:\n   Only online offers "Prefer not to say" for 9,000 questions\n\n'), output

pairs = [f'allow paper "Job {n}"' for n in range(30_000)]
output = compare("30,000 allowed choices", jobs, jobs[:2], 0, "Same, given", pairs)
assert output.count(" for 1 question\n") == 29_999

paper = in_branches(2000, 2, shared=False)
online = [line.replace("( ) No", "( ) No\n( ) Maybe") for line in paper]
output = compare("2,000 copies with an allowed choice", paper, online, 0, "Same, given", ['allow online "Maybe"'])
assert output.startswith('Allowed:\n   Only online offers "Maybe" for 2 questions\n\n'), output
