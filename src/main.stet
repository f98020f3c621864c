// One Needle, Several Socks: a maker of printable thread puzzles.

fn main() { Log.line("socks: no trials are ready yet") }
