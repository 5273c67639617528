// `compare`. comparing_model.tests checks it on generated stores.
import server/scenarios { CommandResult, run_command }
import ./commands { output, refusal, values_heading }
import ./stores { with_store, with_upgrade }

test "a comparison shows what an upgrade changed, even after a merge" with scenarios {
  with_upgrade(() => {
    expect output("values s 3 --kind 1 --after v2") == """
      lines  first line  value
          2           9  2
          1           7  02
          1          10  1

      """
    _ = output(each("info s", "merge s", "unify s 3 4"))
    expect output("compare s v2") == """
      lines: 6 -> 8
      before  after  change  wording
           0      2     new  <*> watchdog  reset <*>
           0      1     new  <*> calibration of branch <*> failed in <*> ms
           1      3   x2.25  <*> handover of ue=<*> to cell=<*> failed
           1      1   x0.75  <*> calibration of branch <*> passed in <*> ms
           3      1   x0.25  <*> handover of ue=<*> to cell=<*> completed
           1      0    gone  <*> sleep mode entered for <*> s

      """
    expect output("compare s v2 --value RU-02") == """
      lines: 6 -> 8
      before  after  change  wording
           0      1     new  <*> watchdog reset <*>
           0      2   again  <*> handover of ue=<*> to cell=<*> failed
           2      0    gone  <*> handover of ue=<*> to cell=<*> completed
           1      0    gone  <*> sleep mode entered for <*> s

      """
    expect output("compare s v2 nothing") == "lines: 6 -> 8\nbefore  after  change  wording\n"
  })
}

test "a comparison can't see a change inside a slot or a separator" with scenarios {
  with_store("--share 75", () => {
    before = "link is up\nlink is\tdown \npa temp < 85\ncnt 5,,7\nevent 5G_CELL_UP\n"
    after = "pa temp > 85\ncnt 5,9,\nevent 5G_CELL_DOWN"
    expect output("add s -", before + after) == "added 8 lines from line 1, with 5 new kinds\n"
    expect run_command("unify s 1 2")
      == refusal("kinds 1 and 2 share less than the 75% of fixed words that this store requires")
    expect output("mark s v2 --line 6") == "marked v2 before line 6\n"
    expect output("compare s v2") == """
      lines: 5 -> 3
      before  after  change  wording
           1      1   x1.67  pa temp < <*>
           1      1   x1.67  cnt <*>,,<*>
           1      1   x1.67  event <*>
           1      0    gone  link is up
           1      0    gone  link is down

      """

    // An empty field is no word, so the 7 and the 9 are in one slot.
    expect output("values s 2 --kind 4")
      == "{values_heading}    1           4  7\n    1           7  9\n"

    stderr = "templates skipped: 4 of 5\ncolumns searched: 0\nlines rebuilt: 1 of 8\n"
    expect run_command("search s -n --before v2 --stats cnt")
      == CommandResult { stdout: "4:cnt 5,,7\n", stderr }
    expect output("cat s") == before + after
  })
}

test "a comparison needs its mark, and lines on both sides of it" with scenarios {
  with_upgrade(() => {
    _ = output("mark s first --line 1")
    _ = output("mark s last")
    expect run_command("compare s v9") == refusal("there's no mark v9")
    expect run_command("compare s").exit_code == 2
    for (arguments, side) in [
      ("first", "before mark first"),
      ("last", "after mark last"),
      ("v2 --after v2", "before mark v2"),
      ("v2 --before v2", "after mark v2"),
    ] {
      expect run_command("compare s {arguments}") == refusal("there are no lines to compare {side}")
    }
  })
}
