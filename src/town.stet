// The made-up town that the server knows. It has the things that make matching hard: one-way
// streets, a roundabout, two roads side by side, a dead end, a river with only two bridges, and an
// island that no street leads to.
import ./geometry { Coordinate, Position }
import ./streets { Street }

pub const all_streets: List<Street> = [
  two_way("Harbor Road", [(0, 0), (130, 0), (250, 0), (380, 10)]),
  one_way("Baker Street", [(0, 110), (130, 110), (250, 115), (380, 120)]),
  two_way("Market Street", [(0, 230), (130, 230), (220, 230)]),
  two_way("High Street", [(280, 230), (390, 230)]),
  one_way("Chapel Street", [(385, 340), (250, 345), (130, 340), (0, 340)]),
  two_way("Hill Road", [(0, 460), (130, 470), (250, 470), (370, 450)]),
  two_way("West Street", [(0, 0), (0, 110), (0, 230), (0, 340), (0, 460)]),
  one_way("Mill Lane", [(130, 0), (130, 110), (130, 230), (130, 340), (130, 470)]),
  two_way("South Parade", [(250, 0), (250, 115), (250, 200)]),
  two_way("North Parade", [(250, 260), (250, 345), (250, 470)]),
  one_way("The Circus", [(220, 230), (229, 209), (250, 200), (271, 209), (280, 230)]),
  one_way("The Circus", [(280, 230), (271, 251), (250, 260), (229, 251), (220, 230)]),
  two_way("River Walk", [(380, 10), (380, 120), (390, 230), (385, 340), (370, 450)]),
  two_way("Ferry Pier", [(380, 10), (380, -60)]),

  // East of the river.
  two_way("Old Bridge", [(380, 10), (540, 10)]),
  two_way("New Bridge", [(370, 450), (540, 450)]),
  two_way("Quay Street", [(540, 10), (545, 150), (550, 300), (540, 450)]),
  two_way("Dock Road", [(540, 10), (670, 0), (800, 0)]),
  two_way("Orchard Road", [(545, 150), (670, 150), (800, 150)]),
  two_way("Elm Street", [(550, 300), (670, 300), (800, 300)]),
  two_way("Park Road", [(540, 450), (670, 470), (800, 460)]),
  one_way("Garden Lane", [(670, 470), (670, 300), (670, 150), (670, 0)]),
  two_way("Abbey Way", [(540, 10), (670, 150), (800, 300)]),
  two_way("Station Road", [(800, 0), (800, 150), (800, 300), (800, 460)]),
  one_way("Depot Lane", [(800, 460), (830, 430), (830, 180), (800, 150)]),

  // The island.
  two_way("Island Pier", [(460, -230), (460, -280)]),
  two_way("Lighthouse Road", [(320, -300), (460, -280), (600, -290), (680, -250)]),
]

fn two_way(name: Str, corners: [(Coordinate, Coordinate)]) -> Street {
  Street { name, is_one_way: false, corners: corners.map(((x, y)) => Position { x, y }) }
}

fn one_way(name: Str, corners: [(Coordinate, Coordinate)]) -> Street {
  Street { ..two_way(name, corners), is_one_way: true }
}
