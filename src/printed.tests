// Reads the type back out of markup, for tests.

// The lines of type, in order.
pub fn lines(svg: Str) -> List<Text> {
  svg.split_text("</text>").map(line => "{without_tags(line).trim()}".replace("&#39;", "'"))
}

// All of the type, with one space wherever a line ends.
pub fn words(svg: Str) -> Text { lines(svg).join(" ").trim() }

fn without_tags(svg: Str) -> Text {
  svg.split('<').map(part => "{part.cut('>').1 else part}").join("")
}

expect words("<text x='1'><tspan>Specimen A,</tspan> it&#39;s</text>\n<text>said.</text>\n")
  == "Specimen A, it's said."
