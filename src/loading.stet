// A boat's loading table, which says how deep it lies with each weight on board. That weight is
// cargo and ballast together. Between two rows, the draught follows a straight line.
import ./units { Kilograms, Millimetres }

pub data Row { draught: Millimetres, weight: Kilograms }

// The first row is the empty boat, and the last is the most that it may carry.
pub type LoadingTable { pub readonly rows: List<Row> }
  claim @rows.size >= 2 and @rows[0].weight == 0
  claim every j in 0..@rows.size {
    every i in 0..j {
      @rows[i].draught < @rows[j].draught and @rows[i].weight < @rows[j].weight
    }
  }

pub fn LoadingTable.of(take rows: List<Row>) -> LoadingTable? {
  if rows.size < 2 or rows[0].weight != 0 { return none }
  for i in 1..rows.size {
    if rows[i].draught <= rows[i - 1].draught or rows[i].weight <= rows[i - 1].weight {
      return none
    }
  }

  LoadingTable { rows }
}

pub fn LoadingTable.capacity(self) -> Kilograms { @rows[@rows.size - 1].weight }

pub fn LoadingTable.empty_draught(self) -> Millimetres { @rows[0].draught }
