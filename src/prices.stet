// The price list, which turns machines of any size into size units and dollars.
import ./inputs { Amount, Machine, Number, Price, Problem }
import ./numbering { Numbering }
import ./shares { Nanos }

const billion = 1_000_000_000

pub type PriceList {
  entries: Map<Machine, Entry> = Map(),
  families: Numbering<(Text, Text)> = Numbering.new(),
}
  // Machines have the same family number if they're of one family and region, and not otherwise.
  claim every machine, entry in @entries { @family_of(machine) == entry.family }

type Entry { family: Size, units: Number, hourly_price: Number }

// An hour of some machines. `family` is a number for their family and region together.
pub data Load { family: Size, units: Nanos, list_cost: Nanos }

// Returns the number of this machine's family and region, if any size of it has a price.
pub spec fn PriceList.family_of(self, machine: Machine) -> Size? {
  @families.find((machine.region, machine.family))
}

// Returns a machine's size in billionths of a unit, if it has a price.
pub spec fn PriceList.units_of(self, machine: Machine) -> Int? {
  @entries.get(machine)?.units.units
}

pub proof fn families_differ(prices: PriceList, a: Machine, b: Machine) {
  require prices.family_of(a) is not none
  claim (prices.family_of(a) == prices.family_of(b))
    == (a.region == b.region and a.family == b.family)
}

pub fn PriceList.new() -> PriceList { PriceList {} }

pub fn PriceList.add(edit self, price: Price) fails Problem {
  claim fails == (old @entries).has(price.machine)
  claim if fails { identical(self, old self) }
  claim if succeeds {
    @entries.get(price.machine) is some(entry)
      and entry.units == price.units
      and entry.hourly_price == price.hourly_price
  }

  claim every other: Machine {
    other == price.machine or @entries.get(other) == (old @entries).get(other)
  }

  if @entries.has(price.machine) { fail :repeated_price(price.machine) }
  family = @families.number((price.machine.region, price.machine.family))
  @entries[price.machine] = Entry { family, units: price.units, hourly_price: price.hourly_price }
}

internal fn PriceList.load(self, machine: Machine, quantity: Amount) -> Load fails Problem {
  claim if succeeds { @family_of(machine) == result.family }

  // The list cost is right to the nearest billionth, and so are the units, but for rounding up.
  claim if succeeds {
    @entries.get(machine) is some(entry)
      and (result.list_cost * billion - entry.hourly_price.units * quantity.units).abs() * 2
        <= billion
      and 0 <= result.units * billion - entry.units.units * quantity.units < billion
  }

  entry = @entries.get(machine) else fail :no_price(machine)

  // Units round up, so that no usage is too small for a reservation to count.
  units = entry.units.mul(quantity, :up) else fail :too_large
  list_cost = entry.hourly_price.mul(quantity, :half_even) else fail :too_large
  Load { family: entry.family, units: units.units, list_cost: list_cost.units }
}

// Returns the place of each family number, when they're sorted by region and then by family. Names
// go in byte order, so capitals come first.
internal fn PriceList.family_ranks(self) -> List<Size> {
  claim result.size == @families.size()
  claim every j in 0..result.size {
    every i in 0..j { result[i] != result[j] }
  }

  @families.ranks()
}

// Returns the number of a region and family, if any size of it has a price.
internal fn PriceList.find_family(self, name: (Text, Text)) -> Size? { @families.find(name) }
