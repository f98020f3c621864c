// Reads and changes the folder out/ of the simulated machine, inside main.tests' with_tool.
import io
import server/scenarios { main_host, read_file }
import ./failing_disk { make_link }

pub fn saved(path: Str) -> Text { read_file(path) else panic("it wasn't saved") }

pub fn saved_paths() -> List<Text> {
  paths = main_host().edit_disk(disk => disk.files.keys())
  paths.filter(path => path.starts_with("out/")).sorted()
}

// What's in out/ with `part` in its name. An entry differs once it has been replaced or written to.
pub fn entries(part: Str = "") -> List<io.Entry> {
  main_host().run_function(() => io.list("out")).filter(entry => entry.name.contains(part))
}

pub fn replace_with_link(path: Str, target: Str) {
  scenarios.remove_file(path)
  main_host().run_function(() => make_link(path, target))
}
