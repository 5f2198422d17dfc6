// Gives names small numbers, which are cheaper to store and compare.

pub type Numbering<Name: Key + Ordered + Copy + Owned> { numbers: Map<Name, Size> = Map() }

pub fn Numbering.new() -> Numbering<Name> { Numbering {} }

// Returns the name's number, and gives it the next one if it's new.
pub fn Numbering.number(edit self, name: Name) -> Size {
  if @numbers.get(name) is some(number) { return number }
  number = @numbers.size
  @numbers[name] = number
  number
}

pub fn Numbering.sorted_names(self) -> List<Name> { @numbers.keys().sorted() }

// Returns, for each number, where its name is in `sorted_names`. Unlike the numbers, these don't
// depend on which name came first.
pub fn Numbering.ranks(self) -> List<Size> {
  var ranks = List<Size>.filled(@numbers.size, 0)
  for rank, name in @sorted_names() { ranks[@numbers[name]] = rank }
  ranks
}

test "numbers go by arrival, and ranks by name" {
  var names = Numbering<Text>.new()
  expect names.number("web") == 0
  expect names.number("ads") == 1
  expect names.number("web") == 0
  expect names.number("ml") == 2
  expect names.sorted_names() == ["ads", "ml", "web"]
  expect names.ranks() == [2, 0, 1]
}
