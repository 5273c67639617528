// Which words are slots from the start in a new store. older_store.tests has the earlier rules.
import server/scenarios { run_command, write_file }
import ./commands { counts, numbers_found, output, refusal, values_heading }
import ./stores { with_store }

test "hex dumps and MAC addresses make one kind each, and aren't new after a mark" with scenarios {
  with_store("", () => {
    _ = output("add s", "RU-0042 rx pdu 0a ff be\npeer aa:bb:cc:dd:ee:ff added\n")
    _ = output("mark s v2")
    _ = output("add s", "RU-0042 rx pdu C3 AB 00\npeer 00:1b:44:fe:3a:b7 added\n")
    _ = output("add s", "RU-0042 rx pdu de ad ef\n")
    expect counts("kinds s") == [(1, 3), (2, 2)]
    expect counts("kinds s --new-after v2") == []
  })
}

test "rows of numbers and a slot word make one kind" with scenarios {
  with_store("--slot-word NA", () => {
    _ = output("add s", "counters 12 NA 7 NA\ncounters NA 3 NA 9\n")
    _ = output("mark s v2")
    _ = output("add s", "counters NA NA NA NA\n")
    expect counts("kinds s") == [(1, 3)]
    expect numbers_found("--kind 1 --slot 1=NA") == "2 3"
  })
}

test "exactly the slot words are slots, and info lists each once" with scenarios {
  word = each("NA", "-", "--", "-nan", "n/a", "\u{2014}")
  with_store("--slot-word {word} --slot-word ? --slot-word {word}", () => {
    _ = output("add s", "x {word} na {word}x ? be\n")
    _ = output("merge s")
    expect output("kinds s").ends_with("  x <1> na {word}x <2> <3>\n")
    expect output("info s").ends_with(" 4194304 --slot-word {word} --slot-word ?\n")
  })
}

test "a slot word that no line could have as a word is refused" with scenarios {
  with_store("", () => {
    separator = each(" \t\r\n=,;:()[]\{}<>\"'|".char_list())
    word = each("", "{separator}", "not{separator}set")
    quoted = if separator == '\'' { "\"{word}\"" } else { "'{word}'" }
    refused = run_command("init t --slot-word NA --slot-word {quoted}")
    expect refused.exit_code == 2 and refused.stderr.contains("has to be one word")
    expect run_command("info t") == refusal("there's no store in t. `radiolog init` makes one")
  })
}

test "a message isn't new because the month changed" with scenarios {
  with_store("", () => {
    write_file(
      "radio.log",
      """
        Jan 31 23:58:00 RU-01 fan ok
        Jan 31 23:59:01 RU-02 fan ok
        Sun Jan 31 23:59:30 2027 sync held
        JAN report

        """,
    )
    february = """
      Feb  1 00:00:01 RU-01 fan ok
      Mon Feb  1 00:00:30 2027 sync held
      Feb  1 00:01:00 RU-02 Sat 12 lost
      FEB report

      """
    first = output("add s radio.log")
    expect output("mark s v2") == "marked v2 before line 5\n"
    second = output("add s", february)
    expect output("search s -n --new-after v2")
      == "7:Feb  1 00:01:00 RU-02 Sat 12 lost\n8:FEB report\n"
    expect first == "added 4 lines from line 1, with 3 new kinds\n"
    expect second == "added 4 lines from line 5, with 2 new kinds\n"
    expect output("compare s v2") == """
      lines: 4 -> 4
      before  after  change  wording
           0      1     new  <*>  <*> <*>:<*>:<*> <*> <*> <*> lost
           0      1     new  FEB report
           1      1   x1.00  <*> <*> <*> <*>:<*>:<*> <*> sync held
           2      1   x0.50  <*> <*> <*>:<*>:<*> <*> fan ok
           1      0    gone  JAN report

      """
    expect output("values s 1 --kind 1")
      == "{values_heading}    2           1  Jan\n    1           5  Feb\n"
  })
}
