// Sets type on a page. It's all monospaced, so a line's width is known without the font.
import markup
import unicode/wrapping

// `size` and `leading` are in tenths of a millimeter.
pub table Face | size: Int | leading: Int | class: Str {
  title        | 62        | 70           | "bold"
  heading      | 30        | 42           | "bold"
  body         | 28        | 35           | "plain"
  remark       | 29        | 37           | "italic"
  note         | 26        | 31           | "plain"
  small        | 22        | 28           | "plain"
}

// Monospaced letters are about 0.6 of their size wide. This allows for fonts that are a bit more.
pub fn Face.width_of(self, characters: Int) -> Int { (characters * @size * 61).ceil_div(100) }

pub fn Face.wrapped(self, text: Str, width: Int) -> List<Text> {
  wrapping.at_spaces(
    text.replace("\n", " "),
    F64(width * 100 / (@size * 61)),
    word => F64(word.char_count()),
  )
}

// `y` is the baseline.
pub fn Face.line(self, x: Int, y: Int, text: Str) -> Html {
  "<text class='{@class}' x='{x}' y='{y}' font-size='{@size}'>{text}</text>\n"
}

pub fn Face.line_ending_at(self, x: Int, y: Int, text: Str) -> Html {
  "<text class='{@class}' x='{x}' y='{y}' font-size='{@size}' text-anchor='end'>{text}</text>\n"
}

// A column of type that's filled from the top. `y` is the next baseline.
pub data Column { x: Int, y: Int, width: Int, parts: List<Html> = [] }

pub fn Column.add(edit self, face: Face, text: Str, indent: Int = 0) {
  for line in face.wrapped(text, @width - indent) {
    @parts.push(face.line(@x + indent, @y, line))
    @y += face.leading
  }
}

// Adds a paragraph whose first two words are bold, as in "Specimen C,".
pub fn Column.add_entry(edit self, face: Face, text: Str) {
  for at, line in face.wrapped(text, @width) {
    lead = if at == 0 { line.words().list().first_items(2).join(" ") } else { "" }
    @parts.push("""
      <text class='{face.class}' x='{@x}' y='{@y}' font-size='{face.size}'><tspan class='bold'>{lead}</tspan>{line[lead.size..]}</text>

      """)
    @y += face.leading
  }
}

pub fn Column.html(self) -> Html { Html.join(@parts) }

test "a paragraph is wrapped to its column, and moves the baseline down" {
  var column = Column { x: 0, y: 100, width: Face.body.width_of(10) }
  column.add(:body, "one two\nthree four & five")
  expect Face.body.wrapped("one two\nthree four & five", column.width)
    == ["one two", "three four", "& five"]
  expect column.y == 100 + 3 * Face.body.leading
  expect column.html().xml().contains(">&amp; five<")
}
