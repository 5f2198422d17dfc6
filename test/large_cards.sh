#!/bin/sh
# Bills a month of a million rows with four cards of 2,000 rows, each row at its own discount, and
# 400 commitments on them. The fees are ample, so that every row is reached, and each team's bill can
# be worked out here.
set -eu

python3 - <<'PYTHON'
import csv, datetime, io, os, random, subprocess, time
from decimal import Decimal

hours = 744
rng = random.Random(1)
teams = [f"team{n}" for n in range(100)]
families = [f"region{r},family{f}" for r in range(21) for f in range(100)]
prices = {family: Decimal(rng.randrange(20, 300)) / 1000 for family in families}
cards = {
    f"card{n}": {
        family: Decimal(percent) / 100
        for family, percent in zip(rng.sample(families[:2050], 2000), rng.sample(range(7000), 2000))
    }
    for n in range(4)
}


def hour(n):
    return f"{datetime.datetime(2026, 1, 1) + datetime.timedelta(hours=n):%Y-%m-%dT%H}:00:00Z"


with open("prices.csv", "w") as out:
    print("region,family,size,units,hourly_price", file=out)
    for family, price in prices.items():
        print(family, "large", 4, price, sep=",", file=out)

with open("rates.csv", "w") as out:
    print("rate_card,region,family,discount_percent", file=out)
    for name, card in cards.items():
        for family, percent in card.items():
            print(name, family, percent, sep=",", file=out)

# Even teams have enough on every card. Odd ones have nothing, and borrow.
fee = 50
with open("commitments.csv", "w") as out:
    columns = "id,team,kind,start,end,hourly_fee,region,family,size,count,discount_percent,rate_card"
    print(columns, file=out)
    for team in teams[::2]:
        for n, name in enumerate(list(cards) * 2):
            print(f"{team}-{n},{team},spend,{hour(0)},{hour(hours)},{fee},,,,,,{name}", file=out)

# The cards are equally long, so usage gets the deepest discount that any of them offers.
deepest = {
    family: max((card[family] for card in cards.values() if family in card), default=None)
    for family in families
}
on_demand, covered = dict.fromkeys(teams, 0), dict.fromkeys(teams, 0)
with open("usage.csv", "w") as out:
    print("hour,team,region,family,size,quantity", file=out)
    for n in range(hours):
        when = hour(n)
        for team in teams:
            for family in rng.sample(families, 14):
                quantity = Decimal(rng.randrange(2000)) / 100
                if deepest[family] is None:
                    on_demand[team] += prices[family] * quantity
                else:
                    covered[team] += prices[family] * quantity * (100 - deepest[family]) / 100
                out.write(f"{when},{team},{family},large,{quantity}\n")

began = time.monotonic()
output = subprocess.check_output([
    os.environ["PROGRAM"], "--prices", "prices.csv", "--commitments", "commitments.csv",
    "--usage", "usage.csv", "--rates", "rates.csv", "--from", hour(0), "--to", hour(hours), "--csv",
], text=True)
print(f"billed {hours * 1400:,} rows in {time.monotonic() - began:.1f} s")

cent = Decimal("0.01")
rows = list(csv.DictReader(io.StringIO(output)))
assert [row["team"] for row in rows] == sorted(teams)
for row in rows:
    team = row["team"]
    used, unused = ("own", "borrowed") if team in teams[::2] else ("borrowed", "own")
    assert abs(Decimal(row["on_demand"]) - on_demand[team]) < cent, row
    assert abs(Decimal(row[used]) - covered[team]) < cent and Decimal(row[unused]) == 0, row

bill = 400 * fee * hours + sum(on_demand.values())
assert abs(sum(Decimal(row["cost"]) for row in rows) - bill) <= cent / 2
PYTHON
