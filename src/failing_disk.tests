// Saves the first trial on a fake disk that fails, and reports what's left.
import file_details
import io
import system { FakeDisk }
import ./first_trial { answer_file, first_plan, hints_file, sheet_file }
import ./saving { Sheets, save_trial }

// Saving never looks inside a sheet, so these stand in for real ones.
pub const short_sheets = Sheets {
  puzzle: "a puzzle, --seed 7",
  answer: "its answer, --seed 7",
  hint_pages: ["its first hints, --seed 7", "its last hints, --seed 7"],
}

// What's under one of a trial's names.
pub type Holding =
  | nothing
  | own         // Just what the run would save.
  | other       // Another puzzle's sheet, of the same size.
  | other_copy  // The same puzzle, stitched differently.

// An answer or a hint page has no other copies.
pub const holdings: [Holding; 3] = [:nothing, :own, :other]

fn Holding.contents(self, own: Str) -> Text? {
  match self {
    :nothing => none
    :own => "{own}"
    :other => own.replace("--seed 7", "--seed 8")
    :other_copy => stitched(own)
  }
}

fn stitched(puzzle: Str) -> Text { "{puzzle} --stitched 4" }

// The numbers are how many calls or changes get through first.
pub type Mishap = no_room | failed_call(Int) | power_cut(Int)

pub data Attempt {
  failure: Text?,
  left: List<Holding>,
  is_unchanged: Bool,  // Nothing has been added, removed, replaced or written to.
}

// `earlier` is what the names of the puzzle, its answer and any hint pages hold. Where `is_link`
// says so, that's kept in another folder, and the name is a link to it.
pub fn attempt_save(
  sheets: Sheets,
  earlier: [Holding],
  mishap: Mishap,
  is_link: [Bool] = [],
) -> Attempt {
  var files: List<(Text, Text)> = [(sheet_file, sheets.puzzle), (answer_file, sheets.answer)]
  for at, svg in sheets.hint_pages { files.push((hints_file(at + 1), svg)) }
  with Fs, Disk, FileInfo, FileControl = FakeDisk.new() {
    folder = io.Folder.open_or_create("out")
    for at, (path, svg) in files {
      place = if is_link.get(at) == true { path.replace("out/", "keep/") } else { path }
      if earlier[at].contents(svg) is some(contents) { Fs.write_file(place, contents) }
      if place != path { make_link(path, "../{place}") }
    }

    io.sync_tree("out")
    before = (io.list("out"), Fs.files)
    match mishap {
      :no_room => Fs.free_bytes = 0
      :failed_call(passing) => Fs.failing_calls = [passing]
      :power_cut(passing) => Disk.power_loss_after = passing
    }

    var failure: Text? = none
    save_trial(folder, first_plan, sheets, () => [stitched(sheets.puzzle), sheets.puzzle]) catch e {
      failure = "{e}"
    }

    Fs.failing_calls = []
    if mishap is :power_cut(passing) { Disk.restart(passing) }

    left = files.map(((path, svg)) => {
      found = Fs.files.get(path) else return Holding.nothing
      Holding.all.first_where(each => each.contents(svg)?.bytes == found) else :other
    })

    Attempt { failure, left, is_unchanged: (io.list("out"), Fs.files) == before }
  }
}

pub fn make_link(path: Str, target: Str) {
  file_details.make_symlink(system.any_path(target), system.any_path(path))
}
