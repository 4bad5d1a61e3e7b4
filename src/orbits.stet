// The park orbits, and which of them are busy.

pub type Orbit = Int where it >= 0

// The orbits from `first` to `last`, including both.
pub data Range { first: Orbit, last: Orbit } where first <= last

pub Range is Shown, FromText {
  misfit = "must be a range such as 701-720"

  fn text(self) -> Text { "{@first}-{@last}" }
  fn read(text: Str) -> Range? { Range.parse(text) }
}

// Reads "701-720", or "701" for a single orbit.
fn Range.parse(text: Str) -> Range? {
  (before, after) = text.cut('-')
  first = try Orbit.of(try before.parse_digits(10))
  last = try Orbit.of(try (after else before).parse_digits(10))
  if first <= last { Range { first, last } } else { none }
}

pub fn Range.has(self, orbit: Int) -> Bool { @first <= orbit <= @last }

// `holders` has a place for each orbit up to the highest that was ever assigned, and `beyond` has
// the restored calls above that, so a wide range costs nothing. A holder is whatever number the
// caller knows its call by.
pub type Lot {
  pub readonly range: Range,
  holders: List<Size?> = [],
  beyond: Map<Int, Size> = Map(),
}
  claim @holders.size - 1 <= @range.last - @range.first

pub fn Lot.new(range: Range) -> Lot {
  claim result.range == range
  claim every orbit: Int { result.holder(orbit) is none }

  Lot { range }
}

pub spec fn Lot.holder(self, orbit: Int) -> Size? {
  index = orbit - @range.first
  if 0 <= index < @holders.size { @holders[index] } else { @beyond.get(orbit) }
}

// Puts `holder` back in the orbit that an earlier run gave it.
pub fn Lot.restore(edit self, orbit: Orbit, holder: Size) {
  require @range.has(orbit)

  claim @range == old @range
  claim (old self).holder(orbit) is none and @holder(orbit) == holder
  claim every other: Int { other == orbit or @holder(other) == (old self).holder(other) }

  if orbit - @range.first < @holders.size or @beyond.has(orbit) {
    panic("each orbit is restored once, before it can be assigned")
  }

  @beyond[orbit] = holder
}

// Gives `holder` the lowest free orbit, or returns none if every orbit is busy.
pub fn Lot.assign(edit self, holder: Size) -> Orbit? {
  claim @range == old @range
  claim if result is some(orbit) {
    @range.first <= orbit <= @range.last
      and (old self).holder(orbit) is none
      and @holder(orbit) == holder
  }

  claim every orbit in @range.first..=@range.last {
    if result is none or result is some(given) and orbit < given {
      (old self).holder(orbit) is not none
    }
  }

  claim every other: Int {
    result == other or @holder(other) == (old self).holder(other)
  }

  if @holders.find_where(held => held is none) is some(index) {
    @holders[index] = holder
    return @range.first + index
  }

  while @holders.size <= @range.last - @range.first {
    orbit = @range.first + @holders.size
    restored = @beyond.swap_remove(orbit)
    @holders.push(restored else holder)
    if restored is none { return orbit }
  }

  none
}

pub fn Lot.release(edit self, orbit: Orbit) {
  proved require @holder(orbit) is not none

  claim @range == old @range
  claim @holder(orbit) is none
  claim every other: Int { other == orbit or @holder(other) == (old self).holder(other) }

  index = orbit - @range.first
  if 0 <= index < @holders.size { @holders[index] = none } else { _ = @beyond.swap_remove(orbit) }
}
