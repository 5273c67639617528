// Puts a new store in the place of one that a command is using.
import file_details
import io
import server/scenarios { main_host }
import ./commands { output }

pub fn rename(from: Path, to: Path) {
  main_host().run_function(() => io.rename(from, to) catch e { panic("{e}") })
}

fn point_link(at: Path, target: Path) {
  main_host().run_function(() => file_details.make_symlink(target, "link") catch e { panic("{e}") })
  rename("link", at)
}

pub type Rotation = move_folder | point_link

// Gets the store in s ready to be replaced by an empty one, which this makes in new.
pub fn Rotation.prepare(self) {
  _ = output("init new")
  if self is :point_link {
    rename("s", "old")
    point_link("s", "old")
  }
}

// Leaves the store that was s in old, and the new one in s.
pub fn Rotation.happen(self) {
  match self {
    :move_folder => {
      rename("s", "old")
      rename("new", "s")
    }
    :point_link => point_link("s", "new")
  }
}
