// The patterns that tell odd socks apart. Each is one small motif, which is drawn at the corners of
// the squares, since those are the only places that the thread never goes. None may look like a
// hole, the knot, or the ring where the needle changes socks.

// `outline` is SVG path data around (0, 0), where a square is 100 wide. `pen` is its line's width.
pub table Knit | title: Str    | pen: Int | outline: Str {
  argyle       | "argyle"      | 2        | "M0-27L18 0 0 27-18 0ZM0-12L8 0 0 12-8 0Z"
  spotted      | "spotted"     | 9        | "M0-12h0.1M-11 7h0.1M11 7h0.1"
  striped      | "striped"     | 2        | "M-22-9H22M-22 0H22M-22 9H22"
  herringbone  | "herringbone" | 2        | "M-17-2L0-17 17-2M-17 8L0-7 17 8M-17 18L0 3 17 18"
  checked      | "checked"     | 2        | "M-15-15H15V15H-15ZM0-15V15M-15 0H15M-15-10H0M-15-5H0M0 5H15M0 10H15"
  starred      | "starred"     | 2        | "M0-21L5-7 20-7 8 3 12 17 0 9-12 17-8 3-20-7-5-7Z"
  hearts       | "with hearts" | 2        | "M0 17C-30-4-12-26 0-9C12-26 30-4 0 17Z"
  nordic       | "Nordic"      | 2        | "M0-22L11-7H5L16 10H3V18H-3V10H-16L-5-7H-11Z"
  wavy         | "wavy"        | 2        | "M-21-7q7-12 14 0t14 0t14 0M-21 7q7-12 14 0t14 0t14 0"
  fishy        | "with fish"   | 2        | "M-21 0Q-4-20 21 9V-9Q-4 20-21 0Z"
  lunar        | "with moons"  | 2        | "M8-17A18 18 0 1 0 16 10A16 16 0 0 1 8-17Z"
  electric     | "electric"    | 2        | "M7-23L-13 4H-1L-7 23 13-4H1Z"
}
