// Gives names small numbers, which are cheaper to store and compare.

pub type Numbering<Name: Key + Ordered + Copy + Owned> { numbers: Map<Name, Size> = Map() }
  // No two names share a number, and no number is skipped.
  claim every at, entry in @numbers.entry_list() { entry.value == at }

pub fn Numbering.new() -> Numbering<Name> { Numbering {} }

pub spec fn Numbering.size(self) -> Int { @numbers.size }

// Returns the name's number, if it has one.
pub fn Numbering.find(self, name: Name) -> Size? {
  claim if result is some(number) { number < @size() }

  @numbers.get(name)
}

pub proof fn numbers_differ<Name: Key + Ordered + Copy + Owned>(
  names: Numbering<Name>,
  a: Name,
  b: Name,
) {
  claim if names.find(a) is not none and names.find(a) == names.find(b) { a == b }
}

// Returns the name's number, and gives it the next one if it's new.
pub fn Numbering.number(edit self, name: Name) -> Size {
  claim result == ((old self).find(name) else (old self).size()) and @find(name) == result
  claim @size() == max((old self).size(), result + 1)
  claim every other: Name { other == name or @find(other) == (old self).find(other) }

  if @numbers.get(name) is some(number) { return number }
  number = @numbers.size
  @numbers[name] = number
  number
}

pub fn Numbering.sorted_names(self) -> List<Name> {
  claim result.size == @size()
  claim every name in result { @find(name) is not none }
  claim every name, _ in @numbers { result.has(name) }
  claim every j in 0..result.size {
    every i in 0..j { result[i] != result[j] }
  }

  @numbers.keys().sorted()
}

// Returns, for each number, where its name is in `sorted_names`. Unlike the numbers, these don't
// depend on which name came first.
pub fn Numbering.ranks(self) -> List<Size> {
  claim @is_ranking(@sorted_names(), result)

  var ranks = List<Size>.filled(@numbers.size, 0)
  names = @sorted_names()
  for rank, name in names {
    invariant every done in 0..rank { @find(names[done]) is some(number) and ranks[number] == done }

    ranks[@numbers[name]] = rank
  }

  prove every number, entry in @numbers.entry_list() {
    @find(entry.key) == number
      and names.has(entry.key)
      and ranks[number] < names.size
      and names[ranks[number]] == entry.key
  }

  ranks
}

// True if `names` has each name once, and `ranks` leads from each number to its name there.
pub spec fn Numbering.is_ranking(self, names: [Name], ranks: [Size]) -> Bool {
  names.size == @size()
    and ranks.size == @size()
    and (every number, rank in ranks { rank < names.size and @find(names[rank]) == number })
    and every rank, name in names { @find(name) is some(number) and ranks[number] == rank }
}

test "numbers go by arrival, and ranks by name" {
  var names = Numbering<Text>.new()
  expect names.number("web") == 0
  expect names.number("ads") == 1
  expect names.number("web") == 0
  expect names.number("ml") == 2
  expect names.sorted_names() == ["ads", "ml", "web"]
  expect names.ranks() == [2, 0, 1]
}
