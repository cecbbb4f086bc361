// The ground that the town stands on. The map has a fixed set of ways, each with plots along both
// sides. A street may follow a way and a building may take a plot, but neither has to.

// A way begins at (x, y), and runs for `length` at `bearing` degrees clockwise from east. Its
// plots begin `setback` along it, and there are `pairs` of them facing each other.
pub table Way | label: Str | x: Int | y: Int | bearing: Int | length: Int | setback: Int
    | pairs: Int {
  market      | "From the cross to the market" | 190 | 365 | -3   | 495 | 62 | 8
  church      | "Up to the church"             | 190 | 365 | -100 | 235 | 82 | 3
  mill        | "Down to the mill"             | 215 | 650 | -95  | 286 | 20 | 4
  halt        | "Up to the old station"        | 684 | 339 | -80  | 285 | 80 | 4
  bridge      | "Down to the bridge"           | 668 | 640 | -87  | 301 | 36 | 4
  east        | "East to the railway"          | 684 | 339 | 12   | 275 | 76 | 4
  north_field | "Across the north field"       | 290 | 175 | -3   | 310 | 40 | 5
  south_field | "Across the water meadow"      | 300 | 535 | -3   | 265 | 40 | 4
  west        | "West out of town"             | 0   | 385 | -6   | 191 | 20 | 2
}

pub const plot_width = 46

// Plots are counted from 0 along a way. The even ones are on its left.
pub type Plot = u8

pub fn Way.has_plot(self, plot: Plot) -> Bool { plot < 2 * @pairs }

pub fn Way.runs_north(self) -> Bool { @bearing < -45 }

pub fn Way.plot_name(self, plot: Plot) -> Text {
  (left, right, start) = if @runs_north() {
    ("West", "East", "south")
  } else {
    ("North", "South", "west")
  }

  "{if plot % 2 == 0 { left } else { right }} side, plot {plot / 2 + 1} from the {start}"
}

expect Way.market.plot_name(3) == "South side, plot 2 from the west"
expect Way.mill.plot_name(0) == "West side, plot 1 from the south"
expect Way.church.has_plot(5) and not Way.church.has_plot(6)
