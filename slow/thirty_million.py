#!/usr/bin/env python3
"""Times the built program on a store's export of 30 million items. It needs 5 GB of disk, in the
current folder.

    PROGRAM=path/to/reprice path/to/thirty_million.py

The catalog is sixty copies of half a million items, whose SKUs differ in two characters. So its
reports have to be sixty copies of theirs. It's repriced without policies, and with 400 rows of them, and
once with a column of rivals' prices."""
import os
import random
import shutil
import string
import subprocess
import time

ITEMS, COPIES = 500_000, 60
RATES = {
    "USD": "1", "EUR": "1.0842", "GBP": "1.2715", "JPY": "0.006513", "CNY": "0.13812", "INR": "0.011987",
    "VND": "0.000039345", "MXN": "0.05843", "CAD": "0.7341", "KRW": "0.000731", "CHF": "1.1287", "TRY": "0.030912",
}
KINDS = "Red Large Oak Steel Café Mini Soft Blue Crème Wool Glass Pro".split()
THINGS = "mug kettle lamp towel chair notebook teapot basket scarf candle".split()
CATEGORIES = "Kitchen Home Garden Toys Office Outdoor Bath Décor".split()


def make_rows():
    """Each SKU has ## where the number of its copy will go."""
    rng = random.Random(1)
    currencies = list(RATES)
    for n in rng.sample(range(10**6), ITEMS):
        sku = "".join(rng.choices(string.ascii_uppercase, k=rng.randint(2, 8))) + f"-##{n:06}"
        name = f"{rng.choice(KINDS)} {rng.choice(THINGS)}"
        name = f"{name} {n % 1000}" if n % 10 else f'"{name}, {n % 29 + 2}"" wide"'
        skew = rng.random() * rng.random()
        price = int(0.7 + 99 * skew if rng.random() < 0.88 else 100 * 30**skew) + rng.choice([0.49, 0.99, 0.99])
        margin = rng.choice([rng.randint(25, 60), rng.randint(250, 600) / 10])
        currency = rng.choice(currencies)
        drift = rng.uniform(0.75, 1.2) if n % 25 else 1
        cost = price * (1 - margin / 100) * drift / float(RATES[currency])
        cost = f"{cost:.{rng.randint(0, 4)}f}"
        yield f"{sku},{name},{rng.choice(CATEGORIES)},{cost},{currency},{price:.2f},{margin:g}\n"


def make_policies():
    """Of these 400 rows, 200 are for all, and each category has a margin and 24 bands of its own."""
    rng = random.Random(2)
    for category, count, step in [("", 200, 0.6), *((name, 24, 5) for name in CATEGORIES)]:
        if category:
            yield f"{category},,,{rng.randint(0, 35)},,\n"
        for n in range(count):
            endings = ",".join(rng.sample(["00", "29", "49", "79", "95", "99"], rng.randint(1, 4)))
            yield f'{category},{n * step:.2f},{(n + 0.7) * step:.2f},,{rng.randint(5, 40)},"{endings}"\n'


def with_rivals(text):
    """A third of the items have a rival, whose price is within a dollar of theirs."""
    rng = random.Random(3)
    header, *rows = text.splitlines()
    yield header + b",rival_price\n"
    for row in rows:
        rival = max(float(row.split(b",")[-2]) + rng.choice([-1, -0.5, -0.04, 0, 0.5]), 0)
        yield row + (b",%.2f\n" % rival if rng.randrange(3) == 0 else b",\n")


def write_catalogs(text):
    with open("half.csv", "wb") as file:
        file.write(text)
    with open("big.csv", "wb") as file:
        file.writelines(enlarged(text))
    os.sync()


def enlarged(text):
    header, rows = text.split(b"\n", 1)
    yield header + b"\n"
    for copy in range(COPIES):
        yield rows.replace(b"##", b"%02d" % (copy * 37 % 100))


def reprice(catalog, out, *more):
    options = "--rates rates.csv --min-margin 20 --max-move 10 --endings 49,99 --out".split()
    start = time.monotonic()
    result = subprocess.run([os.environ["PROGRAM"], catalog, *options, out, *more], stderr=subprocess.PIPE, text=True)
    print(f"{catalog} took {time.monotonic() - start:.3f} s", *more)
    return result.returncode, result.stderr


def compare_reports():
    for name in ["changes.csv", "held.csv", "review.csv"]:
        with open(f"half/{name}", "rb") as small, open(f"big/{name}", "rb") as large:
            for part in enlarged(small.read()):
                assert large.read(len(part)) == part, f"{name} isn't sixty copies of the small one"
            assert not large.read(1)


export = ("sku,name,category,cost,currency,price,target_margin\n" + "".join(make_rows())).encode()
with open("rates.csv", "w") as file:
    file.write("currency,rate\n" + "".join(f"{name},{rate}\n" for name, rate in RATES.items()))
with open("policies.csv", "w", encoding="utf-8") as file:
    file.write("category,from_price,below_price,min_margin,max_move,endings\n" + "".join(make_policies()))

print("With rivals' prices:")
write_catalogs(b"".join(with_rivals(export)))
for size in ["half", "big"]:
    assert reprice(f"{size}.csv", size) == (0, "")
compare_reports()
shutil.rmtree("half")
shutil.rmtree("big")

print("Without them:")
write_catalogs(export)
for size in ["half", "big"]:
    assert reprice(f"{size}.csv", size, "--policies", "policies.csv") == (0, "")
compare_reports()
shutil.rmtree("half")
shutil.rmtree("big")
os.sync()

assert reprice("half.csv", "half") == (0, "")
assert reprice("big.csv", "big") == (0, "")

# A last row that repeats the first is refused, and the reports stay as they are.
first_row = export.split(b"\n")[1].replace(b"##", b"00")
with open("big.csv", "ab") as file:
    file.write(first_row)
repeat = f"line {ITEMS * COPIES + 2}: the sku {first_row.split(b',')[0].decode()} is on an earlier line too"
assert reprice("big.csv", "big") == (1, f"reprice: big.csv, {repeat}\n")
compare_reports()
