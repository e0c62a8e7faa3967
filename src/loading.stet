// A boat's loading table, which says how deep it lies with each weight on board. That weight is
// cargo and ballast together. Between two rows, the draught follows a straight line.
import server/store
import ./units { Kilograms, Millimetres }

pub data Row { draught: Millimetres, weight: Kilograms }

// The first row is the empty boat, and the last is the most that it may carry.
pub type LoadingTable { pub readonly rows: List<Row> }
  claim @rows.size >= 2 and @rows[0].weight == 0
  claim every i in 1..@rows.size {
    @rows[i - 1].draught < @rows[i].draught and @rows[i - 1].weight < @rows[i].weight
  }

pub LoadingTable is store.Row

pub fn LoadingTable.of(take rows: List<Row>) -> LoadingTable? {
  if rows.size < 2 or rows[0].weight != 0 { return none }
  for i in 1..rows.size {
    if rows[i].draught <= rows[i - 1].draught or rows[i].weight <= rows[i - 1].weight {
      return none
    }
  }

  LoadingTable { rows }
}

pub fn LoadingTable.capacity(self) -> Kilograms {
  // The claims about cargo rely on this, so it has one of its own.
  claim (any row in @rows { row.weight == result }) and every row in @rows { row.weight <= result }

  @rows[@rows.size - 1].weight
}

pub fn LoadingTable.empty_draught(self) -> Millimetres { @rows[0].draught }

pub fn LoadingTable.full_draught(self) -> Millimetres { @rows[@rows.size - 1].draught }

// ## Draught

// The exact draught isn't a whole number of millimetres, so these two compare it without dividing.
pub spec fn LoadingTable.draws_at_most(self, weight: Int, draught: Int) -> Bool {
  0 <= weight <= @capacity() and @excess(weight, draught) <= 0
}

pub spec fn LoadingTable.draws_at_least(self, weight: Int, draught: Int) -> Bool {
  0 <= weight <= @capacity() and @excess(weight, draught) >= 0
}

// How much deeper than `draught` the boat lies, times the difference in weight of the two rows
// that it's between.
spec fn LoadingTable.excess(self, weight: Int, draught: Int) -> Int {
  lighter = @rows[@row_after(weight) - 1]
  heavier = @rows[@row_after(weight)]
  (weight - lighter.weight) * (heavier.draught - lighter.draught)
    - (draught - lighter.draught) * (heavier.weight - lighter.weight)
}

spec fn LoadingTable.row_after(self, weight: Int) -> Int {
  opaque

  claim 1 <= result < @rows.size
  claim if 0 <= weight <= @capacity() { @rows[result - 1].weight <= weight <= @rows[result].weight }

  @rows.partition_point(row => row.weight < weight).clamp(1, @rows.size - 1)
}

// Returns the draught rounded down, and rounded up.
pub fn LoadingTable.draught_with(self, weight: Kilograms) -> (Int, Int) {
  require weight <= @capacity()

  claim 0 <= result.0 <= result.1 <= result.0 + 1
  claim every draught: Int { @draws_at_least(weight, draught) == (draught <= result.0) }
  claim every draught: Int { @draws_at_most(weight, draught) == (draught >= result.1) }

  next = max(@rows.partition_point(row => row.weight < weight), 1)
  lighter = @rows[next - 1]
  heavier = @rows[next]
  added = (weight - lighter.weight) * (heavier.draught - lighter.draught)
  span = heavier.weight - lighter.weight
  (lighter.draught + added.floor_div(span), lighter.draught + added.ceil_div(span))
}

// Returns the most weight that keeps the boat within a draught, or none if it's too deep when
// empty.
pub fn LoadingTable.heaviest_within(self, draught: Int) -> Kilograms? {
  claim if result is some(most) { most <= @capacity() }
  claim every weight: Int {
    @draws_at_most(weight, draught) == (result is some(most) and 0 <= weight <= most)
  }

  proof rows_rise(self)
  deeper = @rows.partition_point(row => row.draught <= draught)
  if deeper == 0 { return none }
  if deeper == @rows.size { return @capacity() }
  lighter = @rows[deeper - 1]
  heavier = @rows[deeper]
  added = (draught - lighter.draught) * (heavier.weight - lighter.weight)
  limit = lighter.weight + added.floor_div(heavier.draught - lighter.draught)
  prove lighter.weight <= limit < heavier.weight
  prove every weight in 0..=@capacity() {
    (@excess(weight, draught) <= 0) == (weight <= limit)
  } by {
    compare_outside(self, weight, draught)
  }

  limit
}

// The weight is what the straight line between two rows gives for the draught, less under a
// kilogram. Both sides are multiplied by the rows' difference in draught, so nothing is rounded.
pub spec fn LoadingTable.gives(self, draught: Int, weight: Int) -> Bool {
  any i in 1..@rows.size {
    lighter = @rows[i - 1]
    heavier = @rows[i]
    span = heavier.draught - lighter.draught
    exact = lighter.weight * span + (draught - lighter.draught) * (heavier.weight - lighter.weight)
    lighter.draught <= draught <= heavier.draught and weight * span <= exact < (weight + 1) * span
  }
}

// Returns the weight on board at a draught, rounded down, or none if that's outside the table.
pub fn LoadingTable.weight_at(self, draught: Millimetres) -> Kilograms? {
  claim (result is not none) == (@rows[0].draught <= draught <= @rows[@rows.size - 1].draught)
  claim if result is some(weight) { @gives(draught, weight) }

  if draught > @full_draught() { return none }
  @heaviest_within(draught)
}

// Returns the least weight that sinks the boat to a draught, or none if a full load doesn't.
pub fn LoadingTable.lightest_reaching(self, draught: Int) -> Kilograms? {
  claim if result is some(least) { least <= @capacity() }
  claim every weight: Int {
    @draws_at_least(weight, draught) == (result is some(least) and least <= weight <= @capacity())
  }

  proof rows_rise(self)
  deeper = @rows.partition_point(row => row.draught < draught)
  if deeper == 0 { return 0 }
  if deeper == @rows.size { return none }
  lighter = @rows[deeper - 1]
  heavier = @rows[deeper]
  added = (draught - lighter.draught) * (heavier.weight - lighter.weight)
  limit = lighter.weight + added.ceil_div(heavier.draught - lighter.draught)
  prove lighter.weight < limit <= heavier.weight
  prove every weight in 0..=@capacity() {
    (@excess(weight, draught) >= 0) == (weight >= limit)
  } by {
    compare_outside(self, weight, draught)
  }

  limit
}

// No weight draws at most one draught, and at least a deeper one.
pub proof fn has_one_draught(loading: LoadingTable, weight: Int) {
  claim every least: Int {
    every most: Int {
      if loading.draws_at_least(weight, least) and loading.draws_at_most(weight, most) {
        least <= most
      }
    }
  }
}

// A weight's draught lies between those of the rows on either side of it.
proof fn compare_outside(loading: LoadingTable, weight: Int, draught: Int) {
  require 0 <= weight <= loading.capacity()

  spec lighter = loading.rows[loading.row_after(weight) - 1]
  spec heavier = loading.rows[loading.row_after(weight)]
  spec excess = loading.excess(weight, draught)

  claim if draught < lighter.draught { excess > 0 }
  claim if draught == lighter.draught {
    excess >= 0 and (excess == 0) == (weight == lighter.weight)
  }

  claim if draught == heavier.draught {
    excess <= 0 and (excess == 0) == (weight == heavier.weight)
  }

  claim if draught > heavier.draught { excess < 0 }
}

// The type only compares neighbors, so that a saved table is checked in one pass.
proof fn rows_rise(loading: LoadingTable) {
  spec rows = loading.rows

  claim every j in 0..rows.size {
    every i in 0..j {
      rows[i].draught < rows[j].draught and rows[i].weight < rows[j].weight
    }
  }
}
