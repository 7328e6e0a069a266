// Decides whether a way that runs along the grain is worth a second search, for one that crosses
// it. In detailed artwork, each of those searches may take in all of it.

// A way that runs along the grain for less than this many millimeters, which is a groove's width,
// leaves no band.
const shortest_band = 6.0

// In vertices, how much searching a drawing may spend on ways that leave no band.
const effort_per_drawing = 1_000_000

// Each drawing has its own.
pub type Budget { spent: Int = 0 }

pub fn Budget.new() -> Budget { Budget {} }

// `along` is how far the first way runs along the grain.
pub fn Budget.allows(self, along: F64) -> Bool {
  along >= shortest_band or (along > 0.0 and @spent <= effort_per_drawing)
}

pub fn Budget.charge(edit self, along: F64, effort: Int) {
  if along < shortest_band { @spent += effort }
}

test "a way that would leave a band is always rerouted, and a shorter one until the budget is spent" {
  var budget = Budget()
  budget.charge(6.0, 5_000_000)
  budget.charge(5.9, 1_000_000)
  expect [0.0, 0.1, 6.0].map(along => budget.allows(along)) == [false, true, true]
  budget.charge(5.9, 1)
  expect [0.0, 5.9, 6.0].map(along => budget.allows(along)) == [false, false, true]
}
