#!/usr/bin/env python3
"""Reprices half a million items with the built program, $PROGRAM, and compares its reports, byte
for byte, with those of a reference that shares no code with it."""
import csv
import os
import random
import subprocess
import time
from decimal import Decimal

ITEMS = 500_000
RATES = {"USD": "1", "EUR": "1.0842", "GBP": "1.2715", "JPY": "0.006513", "VND": "0.000039345"}
MIN_MARGIN, MAX_MOVE, ENDINGS = "22.5", "12", [49, 95, 99]


def money(cents):
    return f"{cents // 100}.{cents % 100:02}"


def make_catalog():
    """Most items are ordinary. A few are huge, have no cost, or are spelled in a way that's seldom seen."""
    rng = random.Random(1)
    currencies = list(RATES)
    for n in range(ITEMS):
        price = int(10 ** rng.uniform(2, 5 if n % 1000 else 11))
        if rng.random() < 0.8:
            price = price // 100 * 100 + rng.choice(ENDINGS)
        currency = rng.choice(currencies)
        margin = rng.randrange(150, 600) / 10
        cost = price / 100 * (1 - margin / 100) * rng.uniform(0.8, 1.2) / float(RATES[currency])
        cost = cost if n % 331 else 0
        cost = f"{min(cost, 1e11 if currency == 'VND' else 7e8):.{rng.choice([0, 2, 2, 4])}f}"
        sku = f"SKU-{n:07}" if n % 100_000 else f'{n}, 12" größe\nB'
        name = f"Article {n % 977}" if n % 10 else f'Article {n % 977}, "large"'
        yield [sku, name, cost if n % 70_000 else f" {cost}e0", currency, money(price), f"{margin:g}"]


def decide(cost, rate, price, margin):
    """The cost is in 10^-4, the rate in 10^-9, the price in cents and the margin in 10^-2 percent."""
    if cost == 0:
        return None, ["", "", "", "no_cost"]

    cost *= rate
    target_divisor = (10_000 - margin) * 10**7
    margin_floor = max(1, -(-cost // ((10_000 - min_margin) * 10**7)))
    drop_floor = -(-price * (10_000 - max_move) // 10_000)
    lowest, highest = max(margin_floor, drop_floor), price * (10_000 + max_move) // 10_000
    target = -((target_divisor - 2 * cost) // (2 * target_divisor))

    def best(around, low, high):
        units = range(around // 100 - 1, around // 100 + 2)
        prices = [p for u in units for e in ENDINGS if low <= (p := u * 100 + e) <= high]
        return min(prices, key=lambda p: (abs(p * target_divisor - cost), p), default=None)

    ideal = best(target, 1, target + 200)
    chosen = best(min(max(target, lowest), highest), lowest, highest)
    if chosen is None:
        reason = "margin_out_of_reach" if margin_floor > highest else "no_ending_in_range"
    elif ideal > highest:
        reason = "max_rise"
    elif ideal < lowest:
        reason = "min_margin" if margin_floor >= drop_floor else "max_drop"
    else:
        reason = "target"
    return chosen, [money(target), money(lowest), money(highest), reason]


def units(text, places):
    return int(Decimal(text).scaleb(places))


def write(path, header, rows, line_end="\n"):
    with open(path, "w", newline="", encoding="utf-8") as file:
        writer = csv.writer(file, lineterminator=line_end)
        writer.writerow(header.split(","))
        writer.writerows(rows)


def reprice():
    options = ["--min-margin", MIN_MARGIN, "--max-move", MAX_MOVE, "--endings", ",".join(map(str, ENDINGS))]
    command = [os.environ["PROGRAM"], "catalog.csv", "--rates", "rates.csv", "--out", "out", *options]
    return subprocess.run(command, capture_output=True, text=True)


min_margin, max_move = units(MIN_MARGIN, 2), units(MAX_MOVE, 2)
catalog = list(make_catalog())
changes, held, review = [], [], []
for sku, _, cost, currency, price, margin in catalog:
    cents = units(price, 2)
    chosen, why = decide(units(cost, 4), units(RATES[currency], 9), cents, units(margin, 2))
    if chosen is None:
        review.append([sku, price, *why])
    elif chosen != cents:
        changes.append([sku, price, money(chosen), *why])
    elif why[-1] in ["min_margin", "max_drop", "max_rise"]:
        held.append([sku, price, *why])

assert len({row[-1] for row in changes + review}) == 7, "the catalog should bring out every reason"
assert len({row[-1] for row in held}) == 3, "each limit should hold some price"
why_header = "target_price,lowest_allowed,highest_allowed,reason"
write("changes.csv", f"sku,old_price,new_price,{why_header}", changes)
write("held.csv", f"sku,price,{why_header}", held)
write("review.csv", f"sku,price,{why_header}", review)
write("rates.csv", "currency,rate", RATES.items())
catalog_header = "sku,name,cost,currency,price,target_margin"

# The last row repeats an early one, and five SKUs take two lines each.
write("catalog.csv", catalog_header, catalog + [catalog[1]])
result = reprice()
expected = f"reprice: catalog.csv, line {ITEMS + 7}: the sku SKU-0000001 is on an earlier line too\n"
assert (result.returncode, result.stderr) == (1, expected), result
assert not os.path.exists("out")

at_best = ITEMS - len(changes) - len(held) - len(review)
summary = (
    f"{ITEMS:,} items: {len(changes):,} changed, {at_best:,} already at the best price, "
    f"{len(held):,} held by a limit, {len(review):,} for review\n"
)
for line_end in ["\r\n", "\n"]:
    write("catalog.csv", catalog_header, catalog, line_end)
    start = time.monotonic()
    result = reprice()
    print(f"{ITEMS} items took {time.monotonic() - start:.3f} s")
    assert (result.returncode, result.stdout, result.stderr) == (0, summary, ""), result
    for name in ["changes.csv", "held.csv", "review.csv"]:
        with open(name, "rb") as wanted, open(f"out/{name}", "rb") as found:
            assert found.read() == wanted.read(), f"{name} differs from the reference's"
