#!/usr/bin/env python3
"""Runs the built program on forms that are long, wide or exponentially hard.

A form or a pairs file is a list of lines. Each function whose name begins with `test_` is run.
"""
import os
import random
import subprocess
import time

# An exit code, and how the report's last line begins.
SAME = 0, "Same"
SAME_AS_DECLARED = 0, "Same, given"
ONE_DIFFERENCE = 1, "Different: 1 difference found."
SOME_UNDECIDED = 3, "Undecided: 0 differences found, "


def compare(name, paper, online, expected, pairs=()):
    for file, lines in ("paper", paper), ("online", online), ("pairs", pairs):
        with open(file, "w") as out:
            out.write("\n".join(lines))
    start = time.monotonic()
    run = subprocess.run(
        [os.environ["PROGRAM"], "compare", "paper", "online"] + (["--pairs", "pairs"] if pairs else []),
        capture_output=True,
        text=True,
        timeout=60,
    )
    print(f"{name}: {time.monotonic() - start:.1f} s")
    exit_code, conclusion = expected
    assert (run.returncode, run.stderr) == (exit_code, ""), (name, run.returncode, run.stderr)
    assert run.stdout.splitlines()[-1].startswith(conclusion), (name, run.stdout[-300:])
    return run.stdout


# Parts of forms

AGE = ["question age: Age", "number 0 to 120"]
JOBS = ["question job: Job"] + [f"( ) Job {n}" for n in range(30_000)]


def joined(questions):
    return [line for question in questions for line in question]


def yes_no(label, *rules):
    return [f"question {label}: About {label}?", "( ) Yes", "( ) No", *rules]


def lists_of_questions(names, length):
    return joined(yes_no(f"{name}{n}") for name in names for n in range(length))


def if_matched(first, second, length):
    """Two lists have a yes in the same place. That takes a diagram of about 2^length nodes."""
    return "show if " + " or ".join(f'{first}{n} is "Yes" and {second}{n} is "Yes"' for n in range(length))


def census(sections, youngest_online):
    """Each section of ten questions is for adults who say yes to its first."""
    paper, online = AGE.copy(), AGE.copy()
    for s in range(sections):
        after = f"s{s + 1}" if s + 1 < sections else "end"
        paper += [f"question s{s}: Section {s}", "text", f"skip to {after} if age < 15"]
        online += [f"question s{s}: Section {s}", "text"]
        paper += yes_no(f"gate{s}", f'skip to {after} if gate{s} is "No"')
        online += yes_no(f"gate{s}", f"show if age >= {youngest_online}")
        for q in range(8):
            paper += yes_no(f"q{s}.{q}")
            online += yes_no(f"q{s}.{q}", f'show if gate{s} is "Yes"')
    return paper, online


def in_branches(branches, count, shared):
    """Every branch has the same questions, which are printed for each or else once for all."""
    lines = ["question branch: Branch", f"number 1 to {branches}"]
    if shared:
        return lines + joined(yes_no(f"q{q}") for q in range(count))
    for b in range(1, branches + 1):
        for q in range(count):
            lines += [f"question b{b}.{q}: About q{q}?", f"show if branch = {b}", "( ) Yes", "( ) No"]
    return lines


# Long and wide forms


def test_long_forms():
    compare("10,000 questions, the same", *census(1000, 15), SAME)
    compare("2,000 questions, most different", *census(200, 16), (1, "Different: 1,800 differences found."))


def test_many_ways_out():
    paper, online = [], []
    for q in range(500):
        paper += yes_no(f"q{q}", f'skip to end if q{q} is "No"')
        online += yes_no(f"q{q}", f'show if q{q - 1} is "Yes"' if q else "")
    compare("500 ways out", paper, online, SAME)


def test_many_choices():
    compare("30,000 choices", JOBS, JOBS[:-1], ONE_DIFFERENCE)


def test_deep_condition():
    nested = "age > 200 or age >= 0 and (" * 1000 + "age >= 15" + ")" * 1000
    paper, online = AGE + yes_no("q", f"show if {nested}"), AGE + yes_no("q", "show if age > 15")
    compare("nested 1,000 deep", paper, online, ONE_DIFFERENCE)


def test_no_shared_choices():
    """Nobody can answer a follow-up in both versions, so each example has to avoid the others."""
    gates = ["question gate: Gate"] + [f"[ ] {n}" for n in range(100)]
    paper, online = gates.copy(), gates.copy()
    for n in range(100):
        follow_up = [f"question q{n}: About {n}?", f'show if gate has "{n}"']
        paper += [*follow_up, "( ) Yes", "( ) No"]
        online += [*follow_up, "( ) Y", "( ) N"]
    compare("no shared choices", paper, online, (1, "Different: 400 differences found."))


# Heavy rules


def test_too_large():
    hard = lists_of_questions("ab", 40) + yes_no("hard", if_matched("a", "b", 40))
    compare("too large", hard, hard, (3, "Undecided: 0 differences found, 2 undecided."))
    output = compare(
        "too large, but not all of it",
        hard + yes_no("easy"),
        hard + yes_no("easy", 'show if a0 is "Yes"'),
        (1, "Different: 1 difference found, 2 undecided."),
    )
    assert output.startswith('1. Paper asks, but online skips, "About easy?"'), output


def illnesses(count):
    """People mark what they've had, and are asked of each whether they still have it."""
    had = ["question had: Which have you had?"] + [f"[ ] {n}" for n in range(count)]
    return had + joined(yes_no(f"s{n}", f'show if had has "{n}"') for n in range(count))


def still_any(count):
    return " or ".join(f's{n} is "Yes"' for n in range(count))


def after_ill(first_gate):
    """Who is asked each of these takes as much memory as who is asked `ill`."""
    lines = []
    for n in range(120):
        gate = first_gate if n == 0 else "Yes"
        lines += yes_no(f"g{n}") + yes_no(f"f{n}", f'show if ill is "Yes" and g{n} is "{gate}"')
    return lines


def test_long_list():
    paper = illnesses(40) + yes_no("health", f"skip to end if not ({still_any(40)})") + yes_no("ill")
    online = illnesses(40) + yes_no("health") + yes_no("ill", f"show if {still_any(40)}")
    rest = after_ill("Yes")
    compare("40 illnesses", paper + rest, online + rest, (1, "Different: 120 differences found."))


def test_full_memory():
    for name, start in (
        ("matching pairs", lists_of_questions("ab", 14) + yes_no("ill", if_matched("a", "b", 14))),
        ("illnesses", illnesses(14) + yes_no("ill", f"show if {still_any(14)}")),
    ):
        paper, online = start + after_ill("Yes"), start + after_ill("No")
        output = compare(f"memory fills up, after {name}", paper, online, (1, "Different: 2 differences found"))
        assert output.startswith('1. Paper asks, but online skips, "About f0?"'), output
        assert '\n2. Online asks, but paper skips, "About f0?"' in output, output


# Changes of order


def test_reversed():
    plain = [yes_no(f"q{q}") for q in range(1000)]
    compare("reversed", joined(plain), joined(plain[::-1]), (1, "Different: 999 differences found."))


def test_move_among_swapped_sections():
    for size in 40, 1000:
        child = joined(yes_no(f"c{q}", "show if age < 15") for q in range(size))
        adult = joined(yes_no(f"a{q}", "show if age >= 15") for q in range(size + 10))
        paper, online = AGE + yes_no("x") + child + adult, AGE + adult + child + yes_no("x")
        compare(f"one moved, and {size} swapped", paper, online, ONE_DIFFERENCE)


def test_heavy_sections():
    """Whether anybody is asked questions from both of two sections is too large to work out. However
    they're rearranged, the time should go with the number of questions, and not of pairs."""
    start = lists_of_questions("abc", 11) + joined(yes_no(side, if_matched(side, "c", 11)) for side in "ab")
    a, b = ([yes_no(f"{side}.{n}", f"show if {side} was asked") for n in range(60)] for side in "ab")
    paper = start + joined(a + b)
    compare("swapped", paper, start + joined(b + a), (3, "Undecided: 0 differences found, 60 undecided."))
    compare("swapped and reversed", paper, start + joined((a + b)[::-1]), (1, "Different: "))

    places = set(random.Random(1).sample(range(120), 60))
    mixed = [(a if place in places else b).pop(0) for place in range(120)]
    compare("mixed", paper, start + joined(mixed), SOME_UNDECIDED)


# Copies


def test_many_copies():
    for branches, count in (2, 1000), (50, 100), (2000, 2):
        name = f"{count} questions in {branches} branches"
        paper = in_branches(branches, count, shared=False)
        compare(f"{name}, and once", paper, in_branches(branches, count, shared=True), SAME)
        compare(f"{name}, but for a choice", paper + ["( ) Maybe"], paper, ONE_DIFFERENCE)


def test_perhaps_copies():
    """Nobody is asked both, but that's too large to work out."""
    start = lists_of_questions("ab", 40)
    twice = start + ["question x: Health", if_matched("a", "b", 40), "text"]
    twice += ["question y: Health", "show if not x was asked", "text"]
    once = start + ["question x: Health", "text"]
    compare("perhaps copies", twice, once, SOME_UNDECIDED)
    compare("declared copies, perhaps", twice, once, (3, "Undecided: "), ["question x or y = x"])


# Declared pairs

YES_AND_NO_EVERYWHERE = ['everywhere "Yes" = "Y"', 'everywhere "No" = "N"']


def reworded(lines):
    """Gives every question and choice another wording."""
    return [line.replace(": ", ": Please, ").replace("Yes", "Y").replace("No", "N") for line in lines]


def one_to_one(lines):
    labels = [line.split()[1][:-1] for line in lines if line.startswith("question")]
    return [f"question {label} = {label}" for label in labels]


def test_declared_questions():
    paper, online = census(1000, 15)
    unused = [f'everywhere "Unused {n}" = "N"' for n in range(1000)]
    pairs = one_to_one(paper) + unused + YES_AND_NO_EVERYWHERE
    compare("10,000 declared questions", paper, reworded(online), SAME_AS_DECLARED, pairs)


def test_declared_choices():
    trades = ["question job: Trade"] + [f"( ) Trade {n}" for n in range(30_000)]
    pairs = ["question job = job"] + [f'choice "Job {n}" = "Trade {n}"' for n in range(29_999)]
    compare("30,000 declared choices", JOBS, trades, (1, "Different: 2 differences found."), pairs)


def test_declared_parts():
    parts = " or ".join(f'"Job {n}"' for n in range(1, 30_000))
    compare(
        "30,000 parts",
        JOBS + yes_no("q", 'show if job is not "Job 0"'),
        JOBS[:2] + ["( ) Other"] + yes_no("q", 'show if job is "Other"'),
        SAME_AS_DECLARED,
        ["question job = job", f'choice {parts} = "Other"'],
    )


def test_declared_deep_condition():
    nested = "not a was asked or a was asked and (" * 1000 + 'a is "Yes"' + ")" * 1000
    paper = yes_no("a") + yes_no("q", 'show if a is "Yes"')
    online = reworded(yes_no("a") + yes_no("q", f"show if {nested}"))
    pairs = one_to_one(paper) + YES_AND_NO_EVERYWHERE
    compare("declared, and nested 1,000 deep", paper, online, SAME_AS_DECLARED, pairs)


def test_declared_copies():
    paper, online = in_branches(2000, 1, shared=False), reworded(in_branches(2000, 1, shared=True))
    copies = " or ".join(f"b{b}.0" for b in range(1, 2001))
    pairs = ["question branch = branch", f"question {copies} = q0", 'choice "Yes" = "Y"', 'choice "No" = "N"']
    compare("2,000 declared copies", paper, online, SAME_AS_DECLARED, pairs)


# Allowed choices


def with_choice(lines, wording):
    return [line.replace("( ) No", f"( ) No\n( ) {wording}") for line in lines]


def test_allowed_on_many_questions():
    """Finding an example for each of these choices would take many minutes."""
    paper, online = census(1000, 15)
    output = compare(
        "10,000 questions with an allowed choice",
        [line.replace('is "No"', 'is not "Yes"') for line in paper],
        with_choice(online, "Prefer not to say"),
        SAME_AS_DECLARED,
        ['allow online "Prefer not to say"'],
    )
    assert output.startswith('Allowed:\n   Only online offers "Prefer not to say" for 9,000 questions\n\n'), output


def test_many_allowed_choices():
    pairs = [f'allow paper "Job {n}"' for n in range(30_000)]
    output = compare("30,000 allowed choices", JOBS, JOBS[:2], SAME_AS_DECLARED, pairs)
    assert output.count(" for 1 question\n") == 29_999


def test_allowed_on_many_copies():
    paper = in_branches(2000, 2, shared=False)
    online, pairs = with_choice(paper, "Maybe"), ['allow online "Maybe"']
    output = compare("2,000 copies with an allowed choice", paper, online, SAME_AS_DECLARED, pairs)
    assert output.startswith('Allowed:\n   Only online offers "Maybe" for 2 questions\n\n'), output


def main():
    for name, test in globals().items():
        if name.startswith("test_"):
            test()


if __name__ == "__main__":
    main()
