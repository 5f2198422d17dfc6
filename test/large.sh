#!/bin/sh
# Bills a month for 100 teams, 25 families and 1,000 commitments, and checks that the charges add up,
# that each team has its own usage and waste, and that a premium only moves money between teams.
# With HOURS=8760 it bills a year.
set -eu

python3 - "${HOURS:-744}" <<'PYTHON'
import csv, datetime, io, os, random, subprocess, sys, time
from decimal import ROUND_HALF_UP, Decimal

hours = int(sys.argv[1])
rng = random.Random(1)
teams = [f"team{n}" for n in range(100)]
sizes = {"nano": Decimal("0.25"), "large": 4, "xlarge": 8}
prices = {
    f"region{r},family{f},{size}": units * Decimal(20 + r + f) / 1000
    for r in range(5) for f in range(5) for size, units in sizes.items()
}
machines = list(prices)


def hour(n):
    return f"{datetime.datetime(2026, 1, 1) + datetime.timedelta(hours=n):%Y-%m-%dT%H}:00:00Z"


with open("prices.csv", "w") as out:
    print("region,family,size,units,hourly_price", file=out)
    for machine, price in prices.items():
        print(machine, sizes[machine.split(",")[2]], price, sep=",", file=out)

# Terms may begin before the period, and end after it.
fees = dict.fromkeys(teams, 0)
with open("commitments.csv", "w") as out:
    print("id,team,kind,start,end,hourly_fee,region,family,size,count,discount_percent", file=out)
    for n in range(1000):
        team, machine, count = rng.choice(teams), rng.choice(machines), rng.randint(1, 60)
        start = rng.randrange(-hours, hours)
        end = rng.randrange(max(start, 0), 2 * hours) + 1
        fee = prices[machine] * count * Decimal("0.6")
        fees[team] += fee * (min(end, hours) - max(start, 0))
        kind, terms = ("spend", ",,,,27.5") if n % 5 == 0 else ("reservation", f"{machine},{count},")
        print(n, team, kind, hour(start), hour(end), fee, terms, sep=",", file=out)

list_costs = dict.fromkeys(teams, 0)
with open("usage.csv", "w") as out:
    print("hour,team,region,family,size,quantity", file=out)
    for n in range(hours):
        when = hour(n)
        for team in teams:
            for machine in rng.sample(machines, 14):
                quantity = Decimal(rng.randrange(2000)) / 100
                list_costs[team] += prices[machine] * quantity
                out.write(f"{when},{team},{machine},{quantity}\n")


def bill(*options):
    began = time.monotonic()
    output = subprocess.check_output([
        os.environ["PROGRAM"], "--prices", "prices.csv", "--commitments", "commitments.csv",
        "--usage", "usage.csv", "--from", hour(0), "--to", hour(hours), "--csv", *options,
    ], text=True)
    print(f"billed {hours * 1400:,} rows in {time.monotonic() - began:.1f} s", *options)
    return list(csv.DictReader(io.StringIO(output)))


cent = Decimal("0.01")
rows = bill()
assert [row["team"] for row in rows] == sorted(teams)
for row in rows:
    parts = [Decimal(row[name]) for name in ("on_demand", "own", "borrowed", "wasted")]
    assert sum(parts) == Decimal(row["cost"]), row
    assert Decimal(row["list_cost"]) == list_costs[row["team"]].quantize(cent, ROUND_HALF_UP), row
    assert Decimal(row["wasted"]) < fees[row["team"]] + cent, row


def total(name):
    return sum(Decimal(row[name]) for row in rows)


# Each team's on_demand is rounded by less than a cent.
assert abs(total("cost") - total("on_demand") - sum(fees.values())) < cent * len(teams)
assert all(total(name) > 0 for name in ("on_demand", "own", "borrowed", "wasted"))

# No price here is over 72.5% of list price, so a premium of 25% is paid in full. None is under 60%,
# so one of 100% stops at list price.
for premium in (25, 100):
    charged = bill("--premium", str(premium))
    assert sum(Decimal(row["cost"]) for row in charged) == total("cost")
    for before, row in zip(rows, charged, strict=True):
        parts = [Decimal(row[name]) for name in ("on_demand", "own", "borrowed", "wasted")]
        assert sum(parts) - Decimal(row["premium_earned"]) == Decimal(row["cost"]), row
        for name in ("on_demand", "own", "wasted"):
            assert abs(Decimal(row[name]) - Decimal(before[name])) <= cent, row

        price, saved = Decimal(before["borrowed"]), Decimal(before["borrowed_savings"])
        extra = price / 4 if premium == 25 else saved
        assert abs(Decimal(row["borrowed"]) - price - extra) < 3 * cent, row
        assert abs(Decimal(row["borrowed_savings"]) - saved + extra) < 2 * cent, row
PYTHON
