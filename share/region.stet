// Households, and the boxes of them that a rule or a table covers. Incomes are counted in cents, so
// every range is of whole numbers, and nothing lies between one value and the next.

pub const max_cents = 99_999_999_999_999
pub const max_age = 150
pub const max_dependents = 99

pub type Cents = Int where 0 <= it <= max_cents
pub type Age = Int where 0 <= it <= max_age, "Enter an age from 0 to 150."
pub type Dependents = Int where 0 <= it <= max_dependents, "Enter a number from 0 to 99."

pub data Household { income: Cents, age: Age, dependents: Dependents }

pub type Axis = income | age | dependents

// A range that ends here has no upper limit.
pub table Axis.top(self) -> Cents {
  :income     => max_cents
  :age        => max_age
  :dependents => max_dependents
}

// Both ends are included, so a span is never empty.
pub data Span { low: Cents, high: Cents } where low <= high

pub fn Span.has(self, value: Int) -> Bool { @low <= value <= @high }

pub spec fn contains(outer: Span, inner: Span) -> Bool {
  outer.low <= inner.low and inner.high <= outer.high
}

pub fn Span.overlap(self, other: Span) -> Span? {
  (low, high) = (max(@low, other.low), min(@high, other.high))
  if low <= high { Span { low, high } } else { none }
}

// Returns what's below `hole` and what's above it.
fn Span.around(self, hole: Span) -> (Span?, Span?) {
  require @low <= hole.low and hole.high <= @high

  below = if @low < hole.low { some(Span { low: @low, high: hole.low - 1 }) } else { none }
  above = if hole.high < @high { some(Span { low: hole.high + 1, high: @high }) } else { none }
  (below, above)
}

pub data Region { income: Span, age: Span, dependents: Span }
  where age.high <= max_age and dependents.high <= max_dependents

// The region that has just this household.
pub fn Region.only(household: Household) -> Region {
  Household { income, age, dependents } = household
  Region {
    income: Span { low: income, high: income },
    age: Span { low: age, high: age },
    dependents: Span { low: dependents, high: dependents },
  }
}

pub fn Region.has(self, household: Household) -> Bool {
  // Every other claim rests on this one, which spells out what a range means.
  claim result
    == (@income.low <= household.income <= @income.high
      and @age.low <= household.age <= @age.high
      and @dependents.low <= household.dependents <= @dependents.high)

  @income.has(household.income)
    and @age.has(household.age)
    and @dependents.has(household.dependents)
}

pub fn Region.along(self, axis: Axis) -> Span {
  match axis {
    :income => @income
    :age => @age
    :dependents => @dependents
  }
}

pub fn Region.replacing(self, axis: Axis, span: Span) -> Region {
  require span.high <= axis.top()

  match axis {
    :income => Region { ..self, income: span }
    :age => Region { ..self, age: span }
    :dependents => Region { ..self, dependents: span }
  }
}

// The household at the low end of each range, where a slip of one cent or one year shows.
pub fn Region.first(self) -> Household {
  claim @has(result)

  Household { income: @income.low, age: @age.low, dependents: @dependents.low }
}

pub fn Region.overlap(self, other: Region) -> Region? {
  claim every household: Household {
    (result is some(shared) and shared.has(household)) == (@has(household) and other.has(household))
  }

  Region {
    income: try @income.overlap(other.income),
    age: try @age.overlap(other.age),
    dependents: try @dependents.overlap(other.dependents),
  }
}

pub spec fn any_has(regions: [Region], household: Household) -> Bool {
  any region in regions { region.has(household) }
}

pub spec fn count_having(regions: [Region], household: Household) -> Int {
  regions.count(region => region.has(household))
}

// Returns what's left once `other` is cut out, in up to six pieces that don't overlap.
pub fn Region.without(self, other: Region) -> List<Region> {
  claim result.size <= 6
  claim every household: Household {
    any_has(result, household) == (@has(household) and not other.has(household))
  }

  claim every household: Household { count_having(result, household) <= 1 }

  hole = @overlap(other) else return [self]
  same_income = Region { ..self, income: hole.income }
  same_age = Region { ..same_income, age: hole.age }
  @beside(hole, :income) + same_income.beside(hole, :age) + same_age.beside(hole, :dependents)
}

// The parts of this region that are on either side of `hole`, along one axis.
fn Region.beside(self, hole: Region, axis: Axis) -> List<Region> {
  require @along(axis).low <= hole.along(axis).low and hole.along(axis).high <= @along(axis).high

  (below, above) = @along(axis).around(hole.along(axis))
  var pieces = List<Region>()
  if below is some(span) { pieces.push(@replacing(axis, span)) }
  if above is some(span) { pieces.push(@replacing(axis, span)) }
  pieces
}

// A key for listing regions, from the lowest income up.
pub fn Region.order(self) -> (Int, Int, Int) { (@income.low, @age.low, @dependents.low) }
