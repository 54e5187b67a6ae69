// The stages of building, and what an extra costs at each. The server and the page both use this.

// A room goes through these in order.
pub table Stage | label: Str     | step: Int {
  open_walls    | "Open walls"   | 0
  closed_walls  | "Closed walls" | 1
  painted       | "Painted"      | 2
}

pub table Stage.next(self) -> Stage? {
  :open_walls   => :closed_walls
  :closed_walls => :painted
  :painted      => none
}

pub table Stage.previous(self) -> Stage? {
  :open_walls   => none
  :closed_walls => :open_walls
  :painted      => :closed_walls
}

pub fn Stage.later(self) -> List<Stage> { Stage.all.filter(stage => stage.step > @step) }

pub type Usd = Decimal(2)
pub type Price = Usd where 0 <= it <= 1_000_000, "Enter a price from $0 to $1,000,000."

pub data Prices { open_walls: Price, closed_walls: Price, painted: Price }

pub fn Prices.at(self, stage: Stage) -> Price {
  match stage {
    :open_walls => @open_walls
    :closed_walls => @closed_walls
    :painted => @painted
  }
}

test "each stage has its own price" {
  prices = Prices { open_walls: 85, closed_walls: 160, painted: 240.50 }
  expect Stage.all.map(stage => "{prices.at(stage)}") == ["85.00", "160.00", "240.50"]
}
