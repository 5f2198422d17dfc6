// The price list, which turns machines of any size into size units and dollars.
import ./inputs { Amount, Machine, Number, Price, Problem }
import ./numbering { Numbering }
import ./shares { Nanos }

pub type PriceList {
  entries: Map<Machine, Entry> = Map(),
  families: Numbering<(Text, Text)> = Numbering.new(),
}

type Entry { family: Size, units: Number, hourly_price: Number }

// An hour of some machines. `family` is a number for their family and region together.
pub data Load { family: Size, units: Nanos, list_cost: Nanos }

pub fn PriceList.new() -> PriceList { PriceList {} }

pub fn PriceList.add(edit self, price: Price) fails Problem {
  if @entries.has(price.machine) { fail :repeated_price(price.machine) }
  family = @families.number((price.machine.region, price.machine.family))
  @entries[price.machine] = Entry { family, units: price.units, hourly_price: price.hourly_price }
}

pub fn PriceList.load(self, machine: Machine, quantity: Amount) -> Load fails Problem {
  entry = @entries.get(machine) else fail :no_price(machine)

  // Units round up, so that no usage is too small for a reservation to count.
  units = entry.units.mul(quantity, :up) else fail :too_large
  list_cost = entry.hourly_price.mul(quantity, :half_even) else fail :too_large
  Load { family: entry.family, units: units.units, list_cost: list_cost.units }
}

// Returns the place of each family number in alphabetical order.
pub fn PriceList.family_ranks(self) -> List<Size> { @families.ranks() }
