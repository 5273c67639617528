// Lines up writers behind a slow add, and checks that they do just what they do to a twin store,
// one after the other.
import server/scenarios { HostProcess, run_command, start_command, write_file }
import ./commands { output, start_and_pause, state_of }

// An add of nothing lets a mark through. Whether a mark at a line or a unify fails depends on what
// came before it.
pub type Action = add | add_nothing | mark | mark_at_line | merge | unify

pub type Fate = lives | killed_at_once | killed_once_all_wait

pub data Writer { action: Action, fate: Fate }

pub type Writers = List<Writer> where it.size <= 8

fn Action.arguments(self, store: Str, index: Size) -> Text {
  match self {
    :add => "add {store} part{index}"
    :add_nothing => "add {store} empty"
    :mark => "mark {store} m{index}"
    :mark_at_line => "mark {store} m{index} --line 3"
    :merge => "merge {store}"
    :unify => "unify {store} 1 2"
  }
}

// The store in s has to be empty.
pub fn check(writers: Writers, slow_text: Str, kills_slow: Bool) {
  _ = output("init twin")
  for store in ["s", "twin"] { _ = output("add {store}", "user ann logged in\n") }
  write_file("empty", "")
  write_file("last", "the end\n")
  slow = start_and_pause("add s")
  slow.type_text(slow_text)

  var started = List<HostProcess>()
  for index, writer in writers {
    write_file("part{index}", "user guest{index} logged in\n")
    started.push(start_and_pause(writer.action.arguments("s", index)))
    if writer.fate is :killed_at_once { started[index].signal(:kill) }
  }

  for index, writer in writers {
    if writer.fate is :killed_once_all_wait { started[index].signal(:kill) }
  }

  // Readers don't wait.
  expect state_of("s") == state_of("twin")

  // This one comes when the store is free, before any of the others has noticed.
  if kills_slow { slow.signal(:kill) } else { slow.close_input() }
  expect slow.wait_for_exit(1m) is not none
  expect start_command("add s last").wait_for_exit(1m) == 0

  if not kills_slow { _ = output("add twin", slow_text) }
  for index, writer in writers {
    if writer.fate is not :lives { continue }
    exit_code = started[index].wait_for_exit(1m)
    if writer.action is :mark and output("cat twin").lines().size > 1 {
      expect exit_code == 1 and started[index].stderr().contains("mark waited, from line 2 on")
    } else {
      expected = run_command(writer.action.arguments("twin", index))
      expect exit_code == expected.exit_code and started[index].stdout() == expected.stdout
    }
  }

  _ = output("add twin last")
  expect state_of("s") == state_of("twin")
}
