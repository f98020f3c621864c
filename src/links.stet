// A sheet can't be a symbolic link. main.stet claims that no link is removed or saved over.
import io
import system

data LinkInTheWay { path: Text }

LinkInTheWay is Shown {
  fn text(self) -> LogLine {
    "{system.unquoted_line(@path)} is a symbolic link; remove it, or use another folder"
  }
}

// Whether a look at this name has found that it's no symbolic link.
pub spec fn was_no_link(file: Str) -> Bool {
  any io.Folder.stat(_, name) returned found { name == file and found?.kind != :link }
}

pub fn refuse_link(folder: io.Folder, file: Str) {
  claim if succeeds { was_no_link(file) }

  if folder.stat(file)?.kind == :link { fail LinkInTheWay { path: folder.name_of(file) } }
}
