#!/usr/bin/env python3
"""Runs the built program on a wide herd and on a very deep one, against Python's own fractions."""
import csv
import datetime
import functools
import os
import random
import subprocess
from decimal import Decimal
from fractions import Fraction

HEADER = "date,event,tag,sex,sire,dam,service,new_tag"


def save(name, lines):
    with open(name, "w") as file:
        file.write("\n".join(lines))
    return name


def run(command, *files, facts=None):
    names = [save(f"{position}.csv", lines) for position, lines in enumerate(files)]
    if facts:
        names += ["--facts", save("facts.csv", ["fact,tag,date,parent_tag,parent_date"] + facts)]
    result = subprocess.run([os.environ["PROGRAM"], command, *names], capture_output=True, text=True)
    assert (result.returncode, result.stderr) == (0, ""), (result.returncode, result.stderr[:500])
    return list(csv.DictReader(result.stdout.splitlines()))


class Farm:
    """A closed herd that reuses its tags. Animals are numbered as the pedigree should have them."""

    def __init__(self):
        self.lines, self.free_tags, self.tags, self.parents = [HEADER], list(range(1, 601)), {}, {}
        self.names = {}

    def add(self, date, event, sex, sire=0, dam=0):
        animal = len(self.parents) + 1
        self.tags[animal], self.parents[animal] = self.free_tags.pop(0), (sire, dam)
        self.names[animal] = f"{self.tags[animal]},{date}"
        breeding = f",{self.tags[sire]},{self.tags[dam]},natural" if sire else ""
        self.lines.append(f"{date},{event},{self.tags[animal]},{sex}{breeding}")
        return animal

    def sell(self, date, animal):
        self.lines.append(f"{date},sale,{self.tags[animal]}")
        self.free_tags.append(self.tags[animal])

    def parents_as_facts(self):
        return [
            f"{fact},{self.names[calf]},{self.names[parent]}"
            for calf, pair in self.parents.items()
            for fact, parent in zip(["sire", "dam"], pair)
            if parent
        ]

    @functools.cache
    def kinship(self, one, other):
        if one < other:
            return self.kinship(other, one)
        if other == 0:
            return Fraction(0)
        sire, dam = self.parents[one]
        if one == other:
            return (1 + self.kinship(sire, dam)) / 2
        return (self.kinship(sire, other) + self.kinship(dam, other)) / 2


def check_200_cows_for_70_years():
    farm, rng = Farm(), random.Random(1)
    cows = [farm.add("1950-01-01", "purchase", "F") for _ in range(200)]
    bulls = [farm.add("1950-01-01", "purchase", "M") for _ in range(8)]
    heifers, young_bulls = [], []
    for year in range(1951, 2021):
        calves = [
            farm.add(f"{year}-03-01", "birth", "FM"[position % 2], rng.choice(bulls), cow)
            for position, cow in enumerate(cows)
        ]
        before = cows + bulls + calves
        cows, bulls = cows[len(heifers):] + heifers, bulls[len(young_bulls):] + young_bulls
        heifers, young_bulls = rng.sample(calves[0::2], 40), rng.sample(calves[1::2], 4)
        for animal in sorted(set(before) - set(cows + bulls + heifers + young_bulls)):
            farm.sell(f"{year}-04-01", animal)

    pairs = [(bull, cow) for bull in bulls for cow in cows]
    proposals = [f"{farm.tags[bull]},{farm.tags[cow]},natural" for bull, cow in pairs]

    # The answers are the same if the birth lines name no parents, and the facts state them all.
    without_parents = [HEADER] + [",".join(line.split(",")[:4]) for line in farm.lines[1:]]
    for lines, facts in [(farm.lines, None), (without_parents, farm.parents_as_facts())]:
        rows = run("pedigree", lines, facts=facts)
        assert {int(row["id"]): (int(row["sire_id"]), int(row["dam_id"])) for row in rows} == farm.parents

        rows = run("matings", lines, ["sire,dam,service"] + proposals, facts=facts)
        assert [row["inbreeding"] for row in rows] == [str(farm.kinship(*pair)) for pair in pairs]

    # And if every animal was bought, each one before its parents.
    last = len(farm.parents)
    farm.names = {animal: f"A{animal},2020-01-01" for animal in farm.parents}
    sexes = [line.split(",")[3] for line in farm.lines[1:] if ",sale," not in line]
    lines = [HEADER] + [f"2020-01-01,purchase,A{animal},{sexes[animal - 1]}" for animal in range(last, 0, -1)]
    rows = run("pedigree", lines, facts=farm.parents_as_facts())
    listed, found = [0], {}
    for row in rows:
        assert int(row["id"]) == len(listed)
        animal = int(row["first_tag"][1:])
        found[animal] = (listed[int(row["sire_id"])], listed[int(row["dam_id"])])
        listed.append(animal)
    assert found == farm.parents

    proposals = [f"A{bull},A{cow}" for bull, cow in pairs]
    rows = run("matings", lines, ["sire,dam"] + proposals, facts=farm.parents_as_facts())
    assert [row["inbreeding"] for row in rows] == [str(farm.kinship(*pair)) for pair in pairs]


def check_long_line_of_bought_cows():
    """Dates don't limit these generations. Each cow's dam is on the next line."""
    cows = 50_000
    lines = [HEADER, "2000-01-01,purchase,C0,M"] + [f"2000-01-01,purchase,C{cow},F" for cow in range(1, cows + 1)]
    facts = [f"dam,C{calf},2000-01-01,C{calf + 1},2000-01-01" for calf in range(cows)]
    rows = run("pedigree", lines, facts=facts)
    assert [(row["first_tag"], int(row["dam_id"])) for row in rows] == [(f"C{cows - at}", at) for at in range(cows + 1)]

    [row] = run("matings", lines, ["sire,dam", f"C0,C{cows}"], facts=facts)
    assert row["inbreeding"] == f"1/{Decimal(2 ** (cows + 1))}"


def check_as_many_generations_as_dates_allow():
    """Two cow families are bred back to one bull's semen until the year 9998."""
    generations = 8694
    lines = [HEADER] + [f"0001-01-01,purchase,{animal}" for animal in ["B,M", "X0,F", "Y0,F"]]
    for generation in range(1, generations + 1):
        date = datetime.date.fromordinal(1 + 420 * generation).isoformat()
        for family, sex in zip("XY", "MF" if generation == generations else "FF"):
            lines.append(f"{date},birth,{family}{generation},{sex},B,{family}{generation - 1}")

    [row] = run("matings", lines, ["sire,dam", f"X{generations},Y{generations}"])
    share_of_bull = 1 - Fraction(1, 2**generations)
    expected = share_of_bull**2 / 2
    # Decimal prints numbers that are longer than Python's limit for an int.
    assert row["inbreeding"] == f"{Decimal(expected.numerator)}/{Decimal(expected.denominator)}"


def check_thousands_of_cows_with_one_tag():
    """Each sale could mean any cow so far, and only the last one completes the count."""
    cows = 3000
    lines = [HEADER, "2000-01-01,purchase,B,M"]
    for cow in range(cows):
        bought = datetime.date(2000, 1, 2) + datetime.timedelta(days=cow)
        lines += [f"{bought},purchase,5,F", f"{bought + datetime.timedelta(days=200)},sale,5"]

    [row] = run("matings", lines + ["2010-01-01,purchase,5,F"], ["sire,dam", "B,5"])
    assert row["dam_id"] == str(cows + 2)


check_200_cows_for_70_years()
check_thousands_of_cows_with_one_tag()
check_as_many_generations_as_dates_allow()
check_long_line_of_bought_cows()
