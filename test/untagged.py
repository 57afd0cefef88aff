#!/usr/bin/env python3
"""Runs 70 years of 200 untagged calves a year. Each run has ten seconds to answer or refuse."""
import os
import random
import resource
import subprocess
from datetime import date, timedelta as days

HEADER = "date,event,tag,sex,sire,dam,service,new_tag"
CALVES = 70 * 200


def run(lines):
    """The limit is on the processor's time, so that a busy machine doesn't fail the test."""
    with open("records.csv", "w") as file:
        file.write("\n".join([HEADER, *lines]))
    result = subprocess.run(
        [os.environ["PROGRAM"], "pedigree", "records.csv"],
        capture_output=True,
        text=True,
        preexec_fn=lambda: resource.setrlimit(resource.RLIMIT_CPU, (10, 10)),
    )
    assert result.returncode >= 0, "it ran out of time"
    return result


def spring_calves():
    """A bull and a heifer are born on each of a year's 100 days."""
    for year in range(1955, 2025):
        for n in range(200):
            yield year, n, date(year, 2, 1) + days(n // 2), "MF"[n % 2]


def check_calves_tagged_at_two_days_old():
    lines = []
    for year, n, born, sex in spring_calves():
        tag, sold = f"{year % 10}-{n}", born + days(2500 if n % 5 == 0 else 240)
        lines += [f"{born},birth,?,{sex}", f"{born + days(2)},retag,?,{sex},,,,{tag}", f"{sold},sale,{tag},{sex}"]

    result = run(lines)
    assert (result.returncode, result.stdout) == (1, ""), result.returncode
    [error] = result.stderr.splitlines()
    assert error.startswith("records.csv:3003: error: tag ? could mean 502 animals"), error


def check_all_are_listed(lines):
    result = run(lines)
    assert result.returncode == 0, result.stderr[:500]
    assert len(result.stdout.splitlines()) == 1 + sum(",birth," in line for line in lines)


def check_retaggings_at_the_limit():
    """All are sold within five years, so each retag line could mean up to 500, and none more. Then
    their tags are reused, and birth lines name parents by them."""
    lines = []
    for year, n, born, sex in spring_calves():
        tag, sold = f"{year % 5}-{n}", date(year + 4, 7, 1) + days((199 - n) // 2)
        parents = f"{(year - 2) % 5}-{n // 2 * 2},{(year - 2) % 5}-{n // 2 * 2 + 1}"
        lines += [f"{born},birth,?,{sex},{parents}", f"{born + days(2)},retag,?,{sex},,,,{tag}", f"{sold},sale,{tag},{sex}"]

    check_all_are_listed(lines)


def check_twins_among_calves_sold_young():
    """The twins' two lines count as one, so no count is ever complete."""
    for twin_leaves_by, age in [("sale", 1), ("death", 1), ("sale", 200)]:
        first = date(1955, 1, 1)
        lines = [f"{first},birth,?,M", f"{first + days(age)},{twin_leaves_by},?,M"]
        for n in range(CALVES):
            born = first + days(n * 365 // 200)
            lines += [f"{born},birth,?,M", f"{born + days(age)},sale,?,M"]

        check_all_are_listed(lines)


def check_drawn_ways_of_selling():
    """Calves leave young or old, alone or in lots, on lines that give the sex or leave it out."""
    rng = random.Random(1)
    for oldest, days_between_lots, odds_of_sex in [(1, 1, 0.5), (300, 7, 0), (300, 365, 1), (9000, 1, 0.5)]:
        lines = []
        for n in range(CALVES):
            born, sex = date(1955 + n // 200, 1, 1) + days(rng.randrange(365)), rng.choice("MF")
            left = born + days(rng.randint(1, oldest))
            left += days(-left.toordinal() % days_between_lots)
            event, given = rng.choice(["sale", "sale", "death"]), sex if rng.random() < odds_of_sex else ""
            lines += [f"{born},birth,?,{sex}", f"{left},{event},?,{given}"]

        check_all_are_listed(lines)


check_calves_tagged_at_two_days_old()
check_retaggings_at_the_limit()
check_twins_among_calves_sold_young()
check_drawn_ways_of_selling()
