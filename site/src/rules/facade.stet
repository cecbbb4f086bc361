// What the front of a building looks like, in just enough detail to draw it and tell it from its
// neighbours.
pub table Style | label: Str {
  house         | "Town house"
  cottage       | "Cottage"
  villa         | "Gabled villa"
  shop          | "Shop"
  inn           | "Inn"
  hall          | "Hall or chapel"
  works         | "Workshop"
  modern        | "Modern"
}

pub table Wall | label: Str | color: Literal {
  brick        | "Brick"    | "#b9705a"
  stone        | "Stone"    | "#cbb994"
  limewash     | "Limewash" | "#f6efdf"
}

pub type Storeys = Int where 1 <= it <= 3

pub data Facade { style: Style = :house, wall: Wall = :brick, storeys: Storeys = 2 }
