#!/bin/sh
# Bills a month for 100 teams, 25 families and 1,000 commitments, and checks that the charges add up.
# With HOURS=8760 it bills a year.
set -eu

python3 - "${HOURS:-744}" <<'PYTHON'
import csv, datetime, io, os, random, subprocess, sys, time
from decimal import Decimal

hours = int(sys.argv[1])
rng = random.Random(1)
teams = [f"team{n}" for n in range(100)]
sizes = {"nano": Decimal("0.25"), "large": 4, "xlarge": 8}
prices = {
    f"region{r},family{f},{size}": units * Decimal(20 + r + f) / 1000
    for r in range(5) for f in range(5) for size, units in sizes.items()
}
machines = list(prices)


def hour(n):
    return f"{datetime.datetime(2026, 1, 1) + datetime.timedelta(hours=n):%Y-%m-%dT%H}:00:00Z"


with open("prices.csv", "w") as out:
    print("region,family,size,units,hourly_price", file=out)
    for machine, price in prices.items():
        print(machine, sizes[machine.split(",")[2]], price, sep=",", file=out)

fees = 0
with open("commitments.csv", "w") as out:
    print("id,team,kind,start,end,hourly_fee,region,family,size,count,discount_percent", file=out)
    for n in range(1000):
        start, machine, count = rng.randrange(hours), rng.choice(machines), rng.randint(1, 60)
        fee = prices[machine] * count * Decimal("0.6")
        fees += fee * (hours - start)
        kind, terms = ("spend", ",,,,27.5") if n % 5 == 0 else ("reservation", f"{machine},{count},")
        print(n, rng.choice(teams), kind, hour(start), hour(hours), fee, terms, sep=",", file=out)

list_cost = 0
with open("usage.csv", "w") as out:
    print("hour,team,region,family,size,quantity", file=out)
    for n in range(hours):
        when = hour(n)
        for team in teams:
            for machine in rng.sample(machines, 14):
                quantity = Decimal(rng.randrange(2000)) / 100
                list_cost += prices[machine] * quantity
                out.write(f"{when},{team},{machine},{quantity}\n")

began = time.monotonic()
output = subprocess.check_output([
    os.environ["PROGRAM"], "--prices", "prices.csv", "--commitments", "commitments.csv",
    "--usage", "usage.csv", "--from", hour(0), "--to", hour(hours), "--csv",
], text=True)
print(f"billed {hours * 1400:,} rows in {time.monotonic() - began:.1f} s")

rows = list(csv.DictReader(io.StringIO(output)))
assert [row["team"] for row in rows] == sorted(teams)
for row in rows:
    parts = [Decimal(row[name]) for name in ("on_demand", "own", "borrowed", "wasted")]
    assert sum(parts) == Decimal(row["cost"]), row


def total(name):
    return sum(Decimal(row[name]) for row in rows)


# Each team's figure in these columns is rounded by less than a cent.
rounding = Decimal("0.01") * len(teams)
assert abs(total("list_cost") - list_cost) < rounding
assert abs(total("cost") - total("on_demand") - fees) < rounding
assert all(total(name) > 0 for name in ("on_demand", "own", "borrowed", "wasted"))
PYTHON
