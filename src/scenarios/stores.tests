// The stores that most scenarios start from, and ways to look at their files.
import io
import server/scenarios { main_host, read_file_bytes }
import ../main { with_machine }
import ./commands { output }

pub const morning = """
  10:00:01 RU-0042 cell=007 attach accepted for ann
  10:00:02 RU-0042 fan speed  900 rpm
  10:00:03 RU-0107 cell=012 attach accepted for bob
  10:00:04 RU-0107 fan speed 1200 rpm

  """

// Runs a test on a machine that has an empty store in s, and the file `morning`.
pub fn with_store(settings: Str, scene: fn()) {
  with_machine([("morning", morning)], () => {
    expect output("init s {settings}") == ""
    scene()
  })
}

// The same, once s holds `morning` in two segments. A merge would unify its kinds 1 and 3.
pub fn with_morning(scene: fn()) {
  with_store("--segment-bytes 100", () => {
    _ = output("add s morning")
    scene()
  })
}

pub const before_rewording = """
  RU-01 pdcp buffer status bearer=1 bytes=0040
  RU-01 calibration of branch 2 passed in 40 ms
  RU-02 pdcp buffer status bearer=2 bytes=512

  """

pub const after_rewording = """
  RU-02 pdcp buffer  state bearer=2 bytes=007
  RU-01 calibration of branch 3 failed in 95 ms
  RU-01 pdcp buffer state bearer=1 bytes=64

  """

// A merge would unify kind 3 with kind 1, and kind 4 with kind 2.
pub fn with_rewording(scene: fn()) {
  with_store("", () => {
    expect output("add s", before_rewording) == "added 3 lines from line 1, with 2 new kinds\n"
    expect output("add s", after_rewording) == "added 3 lines from line 4, with 2 new kinds\n"
    scene()
  })
}

const upgrade = """
  RU-01 handover of ue=7 to cell=1 completed
  RU-01 handover of ue=8 to cell=2 failed
  RU-02 sleep mode entered for 30 s
  RU-02 handover of ue=9 to cell=1 completed
  RU-01 calibration of branch 2 passed in 40 ms
  RU-02 handover of ue=10 to cell=2 completed
  RU-02 handover of ue=11 to cell=02 failed
  RU-01 calibration of branch 3 failed in 95 ms
  RU-02 handover of ue=12 to cell=2 failed
  RU-01 handover of ue=13 to cell=1 completed
  RU-01 watchdog  reset 2
  RU-01 calibration of branch 2 passed in 41 ms
  RU-02 watchdog reset 3
  RU-01 handover of ue=14 to cell=2 failed

  """

// The first two segments have three lines each, and the mark comes after them.
pub fn with_upgrade(scene: fn()) {
  with_store("--segment-bytes 140", () => {
    expect output("add s", upgrade) == "added 14 lines from line 1, with 5 new kinds\n"
    expect output("mark s v2 --line 7") == "marked v2 before line 7\n"
    scene()
  })
}

pub fn saved_file(path: Str) -> List<u8> {
  read_file_bytes(path) else panic("the store has this file")
}

pub fn segment_files() -> List<Int> {
  List.filled_by(9, n => n).filter(n => read_file_bytes("s/segments/{n}.segment") is not none)
}

pub fn store_files() -> List<List<u8>> {
  segment_files().map(n => saved_file("s/segments/{n}.segment")) + [saved_file("s/manifest")]
}

// Removes a file or an empty folder.
pub fn remove(path: Path) {
  main_host().run_function(() => io.remove(path) catch e { panic("{e}") })
}
