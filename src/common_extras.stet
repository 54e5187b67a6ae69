// Extras that most contractors sell, with typical prices for them to adjust.
import ../share/pricing { Price, Prices }
import ./state { Extra }

pub const all: List<Extra> = [
  Extra {
    name: "Outlet",
    description: "A standard duplex outlet, wherever you need one.",
    category: :power,
    prices: at(85, 165, 240),
  },
  Extra {
    name: "USB outlet",
    description: "A duplex outlet with two USB-C charging ports.",
    category: :power,
    prices: at(120, 200, 275),
  },
  Extra {
    name: "240-volt outlet",
    description: "On its own 50-amp circuit, for a car charger or a workshop.",
    category: :power,
    prices: at(480, 790, 1050),
  },
  Extra {
    name: "Ceiling light",
    description: "A ceiling box and a wall switch, ready for your fixture.",
    category: :lighting,
    prices: at(140, 290, 410),
  },
  Extra {
    name: "Recessed light",
    description: "A dimmable LED downlight, on the room's switch.",
    category: :lighting,
    prices: at(110, 195, 260),
  },
  Extra {
    name: "Network jack",
    description: "Cat 6 cable, run back to the utility panel.",
    category: :network,
    prices: at(95, 230, 330),
  },
  Extra {
    name: "Wall TV kit",
    description: "A recessed outlet and a conduit that hides the cables.",
    category: :network,
    prices: at(190, 340, 470),
  },
  Extra {
    name: "Ceiling fan wiring",
    description: "A braced box, with separate switches for the fan and its light.",
    category: :comfort,
    prices: at(175, 360, 495),
  },
]

fn at(open_walls: Price, closed_walls: Price, painted: Price) -> Prices {
  Prices { open_walls, closed_walls, painted }
}
