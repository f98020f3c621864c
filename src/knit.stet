// The patterns that tell odd socks apart. Each is one small motif, which is drawn at the corners of
// the squares, since those are the only places that the thread never goes.

// `outline` is SVG path data around (0, 0), where a square is 100 wide.
pub table Knit | title: Str    | outline: Str {
  argyle       | "argyle"      | "M0-27L18 0 0 27-18 0ZM0-12L8 0 0 12-8 0Z"
  spotted      | "spotted"     | "M-13 0a13 13 0 1 0 26 0a13 13 0 1 0-26 0"
  striped      | "striped"     | "M-22-9H22M-22 0H22M-22 9H22"
  herringbone  | "herringbone" | "M-17-2L0-17 17-2M-17 8L0-7 17 8M-17 18L0 3 17 18"
  checked      | "checked"     | "M-15-15H15V15H-15ZM0-15V15M-15 0H15M-15-10H0M-15-5H0M0 5H15M0 10H15"
  starred      | "starred"     | "M0-21L5-7 20-7 8 3 12 17 0 9-12 17-8 3-20-7-5-7Z"
  hearts       | "with hearts" | "M0 17C-30-4-12-26 0-9C12-26 30-4 0 17Z"
  nordic       | "Nordic"      | "M-16-16L16 16M16-16L-16 16M-17-9H-9V-17M17-9H9V-17M-17 9H-9V17M17 9H9V17"
  wavy         | "wavy"        | "M-21-7q7-12 14 0t14 0t14 0M-21 7q7-12 14 0t14 0t14 0"
  fishy        | "with fish"   | "M-21 0Q-4-20 21 9V-9Q-4 20-21 0Z"
  lunar        | "with moons"  | "M8-17A18 18 0 1 0 16 10A16 16 0 0 1 8-17Z"
  electric     | "electric"    | "M7-23L-13 4H-1L-7 23 13-4H1Z"
}
