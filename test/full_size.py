#!/usr/bin/env python3
"""Reprices half a million items with the built program, $PROGRAM, and compares its reports, byte
for byte, with those of a reference that shares no code with it. It does so without policies, and
with a few hundred rows of them, and then both ways again with rivals' prices."""
import bisect
import csv
import functools
import itertools
import multiprocessing
import os
import random
import subprocess
import time
from decimal import Decimal

ITEMS = 500_000
RATES = {"USD": "1", "EUR": "1.0842", "GBP": "1.2715", "JPY": "0.006513", "VND": "0.000039345"}
MIN_MARGIN, MAX_MOVE, ENDINGS = "22.5", "12", [49, 95, 99]
CATEGORIES = ["", "Tools", "tools ", "tools", 'Pipes, 12"', "Décor\nand more", *(f"Aisle {n}" for n in range(30))]


def money(cents):
    return f"{cents // 100}.{cents % 100:02}"


def make_catalog():
    """Most items are ordinary. A few are huge, have no cost or a margin under 1%, or are oddly spelled."""
    rng = random.Random(1)
    currencies = list(RATES)
    for n in range(ITEMS):
        price = int(10 ** rng.uniform(2, 5 if n % 1000 else 11))
        if rng.random() < 0.8:
            price = price // 100 * 100 + rng.choice(ENDINGS)
        currency = rng.choice(currencies)
        margin = rng.randrange(150, 600) / 10
        margin = margin if n % 401 else round(margin / 100, 2)
        cost = price / 100 * (1 - margin / 100) * rng.uniform(0.8, 1.2) / float(RATES[currency])
        cost = cost if n % 331 else 0
        cost = f"{min(cost, 1e11 if currency == 'VND' else 7e8):.{rng.choice([0, 2, 2, 4])}f}"
        sku = f"SKU-{n:07}" if n % 100_000 else f'{n}, 12" größe\nB'
        name = f"Article {n % 977}" if n % 10 else f'Article {n % 977}, "large"'
        cost = cost if n % 70_000 else f" {cost}e0"
        yield [sku, name, cost, currency, money(price), f"{margin:g}", CATEGORIES[n % len(CATEGORIES)]]


def make_rivals():
    """A cell for each item. Most are near its price, and many have an approved ending."""
    rng = random.Random(4)
    for n, row in enumerate(catalog):
        price = units(row[4], 2)
        near = int(price * rng.uniform(0.8, 1.15))
        rival = money(min(rng.choice([price, near, *(near // 100 * 100 + e for e in ENDINGS)]), 10**11))
        yield rng.choice(["", "", "0", "0.00", *[rival if n % 900 else f" {rival}e0"] * 8])


def make_policies():
    """Each row has a category, a band in cents and three settings. Many bands are narrow, and some touch."""
    rng = random.Random(2)
    rows = [("", 0, None, "15", None, None), ("typo", 0, None, "40", None, None)]
    rows += [(category, 0, None, None, None, None) for category in ["Tools", "tools "]]
    for category in ["", *CATEGORIES[3:-3]]:
        if category and rng.random() < 0.6:
            rows.append((category, 0, None, str(rng.randrange(45)), None, None))
        start = 0
        for left in reversed(range(rng.randrange(12) if category else 150)):
            start += rng.choice([0, 0, rng.randrange(300 if not category else 3000)])
            below = start + rng.choice([1, rng.randrange(1, 100), rng.randrange(1, 500)])
            below = below if left or rng.random() < 0.5 else None
            move = rng.choice([None, str(rng.randrange(500) / 10)])
            endings = rng.choice([None, [0], [99], rng.sample(range(100), rng.randint(1, 4))])
            rows.append((category, start, below, None, move, endings))
            start = below
    return rows


class Policies:
    def __init__(self, rows):
        self.rows = rows
        self.edges = sorted({0, *(edge for row in rows for edge in row[1:3] if edge)})

    @functools.cache
    def settings_from(self, category, edge):
        covering = [row for row in self.rows if row[1] <= edge and (row[2] is None or edge < row[2])]
        ranked = [row[3:] for name in [category, ""] for row in covering if row[0] == name]
        columns = zip(*ranked, (MIN_MARGIN, MAX_MOVE, ENDINGS))
        margin, move, endings = (next(value for value in column if value is not None) for column in columns)
        return units(margin, 2), units(move, 2), endings

    def settings(self, category, price):
        return self.settings_from(category, self.edges[bisect.bisect_right(self.edges, price) - 1])

    @functools.cache
    def approved(self, category, dollars):
        prices = range(max(dollars * 100, 1), dollars * 100 + 100)
        if dollars * 100 >= self.edges[-1]:
            prices = [p for ending in sorted(self.settings(category, prices[0])[2]) if (p := dollars * 100 + ending)]
        return [p for p in prices if p % 100 in self.settings(category, p)[2]]

    def around(self, category, price):
        """The next approved price on each side."""
        down = (p for d in range(price // 100, -1, -1) for p in reversed(self.approved(category, d)) if p <= price)
        up = (p for d in itertools.count(price // 100) for p in self.approved(category, d) if p > price)
        return [*itertools.islice(down, 1), next(up)]


def decide(cost, rate, price, margin, rival, category, policies):
    """The cost is in 10^-4, the rate in 10^-9, the prices in cents and the margin in 10^-2 percent."""
    if cost == 0:
        return None, ["", "", "", "no_cost"]

    min_margin, max_move, _ = policies.settings(category, price)
    cost *= rate
    target_divisor = (10_000 - margin) * 10**7
    margin_floor = max(1, -(-cost // ((10_000 - min_margin) * 10**7)))
    drop_floor = -(-price * (10_000 - max_move) // 10_000)
    lowest, highest = max(margin_floor, drop_floor), price * (10_000 + max_move) // 10_000

    # The exact target is aim / target_divisor.
    follows_rival = 0 < rival * target_divisor < cost
    aim = rival * target_divisor if follows_rival else cost
    target = -((target_divisor - 2 * aim) // (2 * target_divisor))

    def best(around, low, high):
        prices = [p for p in policies.around(category, around) if low <= p <= high]
        return min(prices, key=lambda p: (abs(p * target_divisor - aim), p), default=None)

    ideal = best(aim // target_divisor, 1, float("inf"))
    chosen = best(min(max(aim // target_divisor, lowest), highest), lowest, highest)
    if chosen is None:
        reason = "margin_out_of_reach" if margin_floor > highest else "no_ending_in_range"
    elif ideal > highest:
        reason = "max_rise"
    elif ideal < lowest:
        reason = "min_margin" if margin_floor >= drop_floor else "max_drop"
    else:
        reason = "rival" if follows_rival and chosen == rival else "target"
    return chosen, [money(target), money(lowest), money(highest), reason]


@functools.cache
def units(text, places):
    return int(Decimal(text).scaleb(places))


def write(path, header, rows, line_end="\n"):
    with open(path, "w", newline="", encoding="utf-8") as file:
        writer = csv.writer(file, lineterminator=line_end)
        writer.writerow(header.split(","))
        writer.writerows(rows)


def reprice(*more):
    options = ["--min-margin", MIN_MARGIN, "--max-move", MAX_MOVE, "--endings", ",".join(map(str, ENDINGS))]
    command = [os.environ["PROGRAM"], "catalog.csv", "--rates", "rates.csv", "--out", "out", *options, *more]
    return subprocess.run(command, capture_output=True, text=True)


def decide_row(policies, row, rival):
    _, _, cost, currency, price, margin, category = row
    item = units(cost, 4), units(RATES[currency], 9), units(price, 2), units(margin, 2), units(rival or "0", 2)
    return decide(*item, category, policies)


def write_reference(policies, rivals=None):
    """Writes the three reports, and returns the counts."""
    with multiprocessing.get_context("fork").Pool(4) as pool:
        work = zip(itertools.repeat(policies), catalog, rivals or [""] * ITEMS)
        decisions = pool.starmap(decide_row, work, chunksize=len(catalog) // 4)

    changes, held, review = [], [], []
    for (sku, _, _, _, price, _, _), (chosen, why) in zip(catalog, decisions):
        if chosen is None:
            review.append([sku, price, *why])
        elif chosen != units(price, 2):
            changes.append([sku, price, money(chosen), *why])
        elif why[-1] in ["min_margin", "max_drop", "max_rise"]:
            held.append([sku, price, *why])

    assert len({row[-1] for row in changes + review}) == (8 if rivals else 7), "the catalog should bring out every reason"
    assert len({row[-1] for row in held}) == 3, "each limit should hold some price"
    why_header = "target_price,lowest_allowed,highest_allowed,reason"
    write("changes.csv", f"sku,old_price,new_price,{why_header}", changes)
    write("held.csv", f"sku,price,{why_header}", held)
    write("review.csv", f"sku,price,{why_header}", review)
    at_best = len(catalog) - len(changes) - len(held) - len(review)
    return (
        f"{len(catalog):,} items: {len(changes):,} changed, {at_best:,} already at the best price, "
        f"{len(held):,} held by a limit, {len(review):,} for review\n"
    )


def compare(summary, *options, warnings=""):
    small = sum(0 < units(row[5], 2) < 100 for row in catalog)
    warnings += f"reprice: {small:,} items have a target margin under 1%; 40% is written 40\n"
    start = time.monotonic()
    result = reprice(*options)
    print(f"{len(catalog)} items took {time.monotonic() - start:.3f} s", *options)
    assert (result.returncode, result.stdout, result.stderr) == (0, summary, warnings), result
    for name in ["changes.csv", "held.csv", "review.csv"]:
        with open(name, "rb") as wanted, open(f"out/{name}", "rb") as found:
            assert found.read() == wanted.read(), f"{name} differs from the reference's"


catalog = list(make_catalog())
write("rates.csv", "currency,rate", RATES.items())
catalog_header = "sku,name,cost,currency,price,target_margin,category"

# The last row repeats an early one, and five SKUs and one category take two lines each.
last_line = ITEMS + 7 + sum("\n" in row[-1] for row in catalog)
write("catalog.csv", catalog_header, catalog + [catalog[1]])
result = reprice()
expected = f"reprice: catalog.csv, line {last_line}: the sku SKU-0000001 is on an earlier line too\n"
assert (result.returncode, result.stderr) == (1, expected), result
assert not os.path.exists("out")

summary = write_reference(Policies([]))
for line_end in ["\r\n", "\n"]:
    write("catalog.csv", catalog_header, catalog, line_end)
    compare(summary)

rows = make_policies()
assert len(rows) > 300
summary = write_reference(Policies(rows))
spelled = [
    [category, money(start), below and money(below), margin, move, endings and ",".join(f"{e:02}" for e in endings)]
    for category, start, below, margin, move, endings in rows
]
warning = "reprice: the policies name the category typo, but no item has it\n"
for order in [spelled, random.Random(3).sample(spelled, len(spelled))]:
    write("policies.csv", "category,from_price,below_price,min_margin,max_move,endings", order)
    compare(summary, "--policies", "policies.csv", warnings=warning)

rivals = list(make_rivals())
with_rivals = [[*row, rival] for row, rival in zip(catalog, rivals)]
write("catalog.csv", f"{catalog_header},rival_price", with_rivals, "\r\n")
compare(write_reference(Policies([]), rivals))

# The reference is slow under policies, so this takes a fifth of the items.
del catalog[ITEMS // 5 :]
write("catalog.csv", f"{catalog_header},rival_price", with_rivals[: len(catalog)])
compare(write_reference(Policies(rows), rivals), "--policies", "policies.csv", warnings=warning)
