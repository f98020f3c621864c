// Plans that differ only in grade use the same random numbers, so their puzzles may be near twins,
// and one's answer may spoil the other.
import io
import system
import ./file_names
import ./grades { Grade }
import ./trial { Plan }

// Warns of each puzzle sheet in the folder that differs from this plan's only in grade.
pub fn warn(folder: io.Folder, plan: Plan) {
  claim never uses files except [files.read]

  for grade in Grade.all {
    if grade == plan.grade { continue }
    file = file_names.puzzle(Plan { ..plan, grade })

    // A warning never changes the exit status, so a name that can't be looked up gets none.
    is_there = folder.exists(file) catch _ { false }
    if is_there {
      twin = system.unquoted_line(folder.name_of(file))
      risk: LogLine = "{twin} and the trial just saved may be nearly the same puzzle"
      Log.line("socks: warning: {risk}; another seed avoids this")
    }
  }
}
