// These tests run the real main, and the real C code. Their subjects are, in order: the report,
// reading a workload, figures and parts, mistakes and examples, marking, and judging merges.
import server/scenarios { CommandResult, run_command, write_file }

const borrow_workload: Str = embed "../workloads/borrow.txt"
const figure_workload: Str = embed "../workloads/figure.txt"
const marking_workload: Str = embed "../workloads/marking.txt"
const term_workload: Str = embed "../workloads/term.txt"
const readme: Str = embed "../README.md"
const golden_files = embed "golden/"

// The report that's saved under this name in golden/.
fn golden(name: Str) -> Text {
  (_, bytes) = golden_files.first_where(file => file.0 == name) else panic("the file is there")
  bytes.utf8_lossy()
}

fn with_tool(scene: fn()) {
  scenarios.run(main, autostart: false, files: [("borrow.txt", borrow_workload)], scene)
}

fn expect_refused(input: Str, reason: Str) {
  expect run_command("", input: input)
    == CommandResult { exit_code: 2, stderr: "twotrees: {reason}\n" }
}

// The report and its diagrams

test "a harmless difference is labeled and drawn" with scenarios {
  with_tool(() => {
    expect run_command("borrow.txt") == CommandResult { stdout: golden("borrow.txt") }
    expect run_command("", input: borrow_workload) == CommandResult { stdout: golden("borrow.txt") }
  })
}

fn indented(text: Str) -> Text {
  text.lines().map(line => if line.is_empty() { "\n" } else { "    {line}\n" }).join("")
}

test "the examples in README.md run as they're shown" with scenarios {
  (input, options, exit_code) = each((borrow_workload, "", 0), (marking_workload, "--draw off", 1))
  with_tool(() => {
    result = run_command(options, input: input)
    expect result.exit_code == exit_code
    expect readme.contains(indented(input)) and readme.contains(indented(result.stdout))
  })
}

test "--draw chooses when the trees are drawn" with scenarios {
  with_tool(() => {
    expect run_command("borrow.txt --draw always").stdout.count("  old tree  ") == 13
    expect run_command("borrow.txt --draw changes").stdout.count("  old tree  ") == 2
    expect run_command("borrow.txt --draw off").stdout.count("  old tree  ") == 0
  })
}

test "an exercise's answer is drawn in full, though both trees agree" with scenarios {
  input = """
    tree <<[1 2] 3 [3 4] 5 [5 6] 7 [7 8]> 9 <[9 10] 11 [11 12] 13 [13 14] 15 [15 16]> 17 <[17 18] 19 [19 20] 21 [21 22] 23 [23 24]> 25 <[25 26] 27 [27 28] 29 [29 30] 31 [31 32]>>
    delete 17
    """
  with_tool(() => {
    expect run_command("", input: input) == CommandResult { stdout: golden("unfolded.txt") }
  })
}

test "a diagram of 61 pages is folded" with scenarios {
  input = """
    tree <<<[1 2] 3 [3 4] 5 [5 6] 7 [7 8]> 9 <[9 10] 11 [11 12] 13 [13 14] 15 [15 16]> 17 <[17 18] 19 [19 20] 21 [21 22] 23 [23 24]> 25 <[25 26] 27 [27 28] 29 [29 30] 31 [31 32]>> 33 <<[33 34] 35 [35 36] 37 [37 38] 39 [39 40]> 41 <[41 42] 43 [43 44] 45 [45 46] 47 [47 48]> 49 <[49 50] 51 [51 52] 53 [53 54] 55 [55 56]> 57 <[57 58] 59 [59 60] 61 [61 62] 63 [63 64]>> 65 <<[65 66] 67 [67 68] 69 [69 70] 71 [71 72]> 73 <[73 74] 75 [75 76] 77 [77 78]> 79 <[79 80] 81 [81 82] 83 [83 84]> 85 <[85 86] 87 [87 88] 89 [89 90]>>>
    insert 0
    """
  with_tool(() => {
    expect run_command("", input: input) == CommandResult { stdout: golden("folded.txt") }
  })
}

// Reading a workload

test "a workload may be empty" with scenarios {
  with_tool(() => {
    result = run_command("", input: "")
    expect result.exit_code == 0 and result.stdout.ends_with("0 operations\n")
  })
}

test "a comment ends at a CR, and each kind of line end counts once" with scenarios {
  with_tool(() => {
    expect run_command("--draw off", input: "insert 1 # c\rcheck a [2]\r")
      == CommandResult { exit_code: 1, stdout: golden("lone_cr.txt") }

    mixed = "# week 3\rinsert 1\r\ninsert 2 # c\r\rfind 2\ncheck ann [1 2]\r\n"
    expect run_command("--draw off", input: mixed)
      == CommandResult { stdout: golden("mixed_ends.txt") }
  })
}

test "a bad workload is refused before any of it runs" with scenarios {
  with_tool(() => {
    expect run_command("", input: "insert 1\nnext a\n")
      == CommandResult { exit_code: 2, stderr: "twotrees: line 2: that scan isn't open\n" }
    expect run_command("x")
      == CommandResult { exit_code: 2, stderr: "twotrees: \"x\": no such file or folder\n" }
  })
}

test "a bracket may come straight after tree or a name, but after no other first word"
    with scenarios {
  with_tool(() => {
    expect_refused(
      "tree[1 2]\ncheck a[1 2]\ninsert[3]\n",
      "line 3: expected capacity, tree, restore, insert, delete, find, open, next, close or check",
    )
  })
}

test "a tree that has a fault, or comes late, is refused with the reason" with scenarios {
  with_tool(() => {
    expect_refused(
      "capacity 4\ntree <[5] 20 [20 30]>\ninsert 6\n",
      "line 2: the tree leaves p1 less than half full",
    )
    expect_refused(
      "insert 1\nfind 1\ntree [1 2]\n",
      "line 3: the tree has to come before everything but the capacity, and only once",
    )
  })
}

test "a restore with no tree before it, or more words after it, is refused" with scenarios {
  with_tool(() => {
    expect_refused(
      "insert 1 2 3\nrestore\n",
      "line 2: there's no tree to restore, since no tree line comes before this",
    )
    expect_refused("tree [1 2]\ndelete 1\nrestore 1\n", "line 3: there are too many words")
  })
}

test "a malformed drawing refuses the workload" with scenarios {
  with_tool(() => {
    expect_refused(
      "tree [1 2 3]\ncheck ann <[1 2] [3]>\n",
      "line 2: expected one tree, such as [5 10] or <[5 10] 20 [20 30]>",
    )
  })
}

// Figures and parts

test "a run can start from a textbook's figure" with scenarios {
  with_tool(() => {
    expect run_command("", input: figure_workload) == CommandResult { stdout: golden("figure.txt") }
  })
}

test "a restore is an operation, which puts the figure back" with scenarios {
  input = """
    tree <[5 10] 20 [20 30] 40 [40 50 60 70]>
    delete 20
    find 20
    restore
    find 20
    insert 25
    restore
    find 25
    delete 5
    """
  with_tool(() => {
    expect run_command("--draw off", input: input)
      == CommandResult { stdout: golden("restore.txt") }
    expect run_command("--draw always", input: "tree [1 2 3 4]\ninsert 5\nrestore\n")
      == CommandResult { stdout: golden("restore_always.txt") }
  })
}

test "a scan goes on across a restore, in a workload that's read from a file" with scenarios {
  week = """
    capacity 3
    tree <<[-9223372036854775808 2] 3 [3 4]> 5 <[5 6] 7 [7 8] 9 [9 9223372036854775807]>>
    open a 3
    next a
    delete 4 5
    next a
    restore
    next a
    open z 10
    next z
    next z
    close z
    insert 8
    delete 11 7
    """
  with_tool(() => {
    write_file("week.txt", week)
    expect run_command("week.txt --draw off")
      == CommandResult { stdout: golden("restore_scans.txt") }
  })
}

test "each part's answer is drawn" with scenarios {
  input = """
    capacity 4
    tree <[5 10] 20 [20 30] 40 [40 50 60 70]>
    # part a
    delete 5
    restore
    # part b
    insert 80
    """
  with_tool(() => {
    expect run_command("", input: input) == CommandResult { stdout: golden("restore_parts.txt") }
  })
}

test "a part's last operation is drawn even if a check follows it, or it's a restore"
    with scenarios {
  input = """
    tree <[1 2] 3 [3 4]>
    delete 1
    check ann [2 3 4]
    restore
    restore  # twice does no harm
    """
  with_tool(() => {
    expect run_command("", input: input) == CommandResult { stdout: golden("restore_twice.txt") }
  })
}

test "a part's last operation is drawn once, even if it would be drawn anyway" with scenarios {
  (options, drawn) =
    each(("", 2), ("--mistake no-refill", 2), ("--draw always", 3), ("--draw off", 0))
  with_tool(() => {
    report =
      run_command(options, input: "tree <[1 2 3] 4 [4 5] 6 [6 7 8]>\ndelete 5\nrestore").stdout
    expect report.cut_text("Example:").0.count("  old tree  ") == drawn
  })
}

// Mistakes and examples

test "each mistake gets its label, and the same workload passes without one" with scenarios {
  with_tool(() => {
    expect run_command("", input: term_workload).exit_code == 0
    for (name, words) in [
      ("short-copy", "visible: the new tree has lost key"),
      ("stale-cursor", "visible: the new tree has scan"),
      ("stale-separator", "where a search doesn't look"),
      ("stale-link", "visible: the new tree links"),
      ("no-refill", "structural, against the rules: the new tree leaves"),
    ] {
      result = run_command("--mistake {name}", input: term_workload)
      expect result.exit_code == 1 and result.stdout.contains(words)
    }
  })
}

test "short-copy gets examples of a lost key and a misplaced cursor" with scenarios {
  input = """
    insert 10 20 30 40 50 60 70
    open roll 40
    delete 70 10
    next roll
    """
  with_tool(() => {
    expect run_command("--mistake short-copy --draw off", input: input)
      == CommandResult { exit_code: 1, stdout: golden("short_copy.txt") }
  })
}

test "stale-cursor gets an example with smaller pages than its figure has" with scenarios {
  input = """
    capacity 6
    tree <[1 2 3] 10 [10 11 12 13 14 15]>
    open b 14
    delete 2
    next b
    """
  with_tool(() => {
    expect run_command("--mistake stale-cursor --draw off", input: input)
      == CommandResult { exit_code: 1, stdout: golden("stale_cursor_figure.txt") }
  })
}

test "stale-separator gets an example of a key that a search misses" with scenarios {
  input = """
    capacity 3
    insert 10 20 30 40 50
    delete 10
    find 30
    """
  with_tool(() => {
    expect run_command("--mistake stale-separator --draw off", input: input)
      == CommandResult { exit_code: 1, stdout: golden("stale_separator.txt") }
  })
}

test "stale-link gets an example of a broken link, from the part that it shows in" with scenarios {
  input = """
    tree <[10 20] 30 [30 40] 50 [50 60]>
    insert 70
    restore
    delete 10
    check ann <[20 30 40] 50 [50 60]>
    """
  with_tool(() => {
    expect run_command("--mistake stale-link", input: input)
      == CommandResult { exit_code: 1, stdout: golden("stale_link.txt") }
  })
}

test "no-refill gets examples of an empty leaf and a page that's short of keys" with scenarios {
  input = """
    capacity 2
    tree <[10] 20 [20]>
    delete 20
    restore
    delete 10
    """
  with_tool(() => {
    expect run_command("--mistake no-refill --draw off", input: input)
      == CommandResult { exit_code: 1, stdout: golden("no_refill.txt") }
  })
}

test "a visible difference ends in an example, which can be run as it's printed" with scenarios {
  with_tool(() => {
    expect run_command("--mistake stale-cursor --draw off", input: term_workload)
      == CommandResult { exit_code: 1, stdout: golden("stale_cursor.txt") }

    (_, some(from_example)) =
      golden("stale_cursor.txt").cut_text("    capacity") else panic("there's an example")
    rerun =
      run_command("--mistake stale-cursor", input: "capacity" + from_example.cut_text("\n\n").0)
    expect rerun.exit_code == 1 and rerun.stdout.contains("Example: a misplaced cursor")
  })
}

test "each symptom gets one example, however often it shows" with scenarios {
  with_tool(() => {
    report = run_command("--mistake short-copy", input: term_workload).stdout
    expect report.contains("8 visible") and report.count("Example:") == 2
    expect report.contains("Example: a lost key, first seen in the new tree at line 12\n")
  })
}

test "every example that a report prints shows its own symptom when it's run" with scenarios {
  options = "--draw off --mistake {each(Mistake.all).name.replace("_", "-")}"
  from_figure = figure_workload + "open b 16\ndelete 14 2 3 27 29 33 34 38 39"
  in_parts = "tree <[1 2 3] 4 [4 5] 6 [6 7]>\nopen a 5\nnext a\ndelete 1\nrestore\ndelete 6\nrestore\ndelete 4"
  input: Text = each(term_workload, from_figure, in_parts)
  with_tool(() => {
    examples = run_command(options, input: input).stdout.split_text("\nExample: ").list()
    expect examples.size > 1
    for example in examples[1..] {
      [heading, printed, ..] = example.split_text("\n\n").list() else panic("it has a workload")
      rerun = run_command(options, input: printed)
      expect rerun.exit_code == 1
      expect rerun.stdout.contains("Example: {heading.cut_text(" at line").0}")
    }
  })
}

test "a fault in an earlier part is still counted, and gets its example and exit code"
    with scenarios {
  with_tool(() => {
    input = "tree <[1 2] 3 [3 4]>\ndelete 1\nrestore\ninsert 5"
    result = run_command("--mistake short-copy", input: input)
    expect result.exit_code == 1 and result.stdout.contains("4 operations\n  3 same\n  1 visible\n")
    expect result.stdout.contains("Example: a lost key, first seen in the new tree at line 2\n")
  })
}

// Marking drawings

test "each drawing gets a mark, with its worst fault" with scenarios {
  input = """
    tree <[5 10] 20 [20 30] 50 [50 60 70 80]>
    delete 20
    check ann <[5 10] 20 [30 50] 60 [60 70 80]>
    check bob <[5 10] 30 [30 50] 55 [60 70 80]>
    check cy <[5 10 30] 50 [50 60 70 80]>
    check dee <[5 10] 20 [30 50] 50 [60 70 80]>
    check eve <[5 10] 20 [30 50] 60 [70 80]>
    check flo <[5 10] 20 [30] 50 [50 60 70 80]>
    check cy <[5 10 30] 50 [50 60 70 80]>
    """
  with_tool(() => {
    expect run_command("--draw off", input: input)
      == CommandResult { exit_code: 1, stdout: golden("check_marks.txt") }
  })
}

test "a drawing fails for any broken rule of shape" with scenarios {
  input = """
    capacity 2
    check a []
    insert 1 2 3
    check b [1 2 3]
    check c <<[1] 2 [2 3]>>
    check d <[1] 2 <[2] 3 [3]>>
    check e <[1] 2 [2 3] 9 []>
    check f <[1] 2 [3 2]>
    check g <[1 2] 3 [3]>
    """
  with_tool(() => {
    expect run_command("--draw off", input: input)
      == CommandResult { exit_code: 1, stdout: golden("check_faults.txt") }
  })
}

test "a drawing that fails is drawn beside the old tree" with scenarios {
  input = """
    insert 10 20 30 40 50
    open ann 40
    delete 10
    check ann <[20 30] 30 [40 50]>
    check bob < [ 20 30 ]40[40 50] >
    """
  with_tool(() => {
    expect run_command("", input: input)
      == CommandResult { exit_code: 1, stdout: golden("check_beside.txt") }
  })
}

test "--draw chooses which drawings are drawn, and the summary follows one blank line"
    with scenarios {
  (when, drawn) = each(("always", 2), ("changes", 1), ("off", 0))
  with_tool(() => {
    report = run_command("--draw {when}", input: "check a []\ncheck a [1]").stdout
    expect report.count("  a's tree\n") == drawn and not report.contains("\n\n\n")
    expect report.ends_with("\n\n0 operations\n2 drawings\n  1 same\n  1 visible\n")

    passing = run_command("--draw {when}", input: "tree [1]\ncheck a [1]")
    expect passing.exit_code == 0 and not passing.stdout.contains("\n\n\n")
    expect passing.stdout.ends_with("\n\n1 operation\n  1 same\n1 drawing\n  1 same\n")
  })
}

// Judging a drawing's merges

test "a student's merges are judged from their own last drawing" with scenarios {
  input = """
    tree <[1 2 3] 4 [4 5] 6 [6 7 8]>
    delete 5
    check ann <[1 2] 3 [3 4] 6 [6 7 8]>
    check bob <[1 2 3] 4 [4 6] 7 [7 8]>
    delete 1
    check ann <[2 3 4] 6 [6 7 8]>
    check bob <[2 3 4] 6 [6 7 8]>
    check cy <[2 3 4] 6 [6 7 8]>
    """
  with_tool(() => {
    expect run_command("--draw off", input: input)
      == CommandResult { exit_code: 1, stdout: golden("check_merges.txt") }
  })
}

test "each part's merges are marked from the figure" with scenarios {
  input = """
    tree <[5 10 15] 20 [20 30] 40 [40 50]>
    delete 50
    check ann <[5 10 15] 20 [20 30 40]>
    check bob <[5 10 15] 20 [20 30 40]>
    restore
    delete 30
    check ann <[5 10] 15 [15 20] 40 [40 50]>
    check bob <[5 10 15] 20 [20 40 50]>
    check eve <[5 10] 15 [15 20 40]>
    """
  with_tool(() => {
    expect run_command("--draw off", input: input)
      == CommandResult { exit_code: 1, stdout: golden("restore_merges.txt") }
  })
}

test "a pass says so if its merges weren't judged, and no other row does" with scenarios {
  input = """
    tree <[1 2 3] 4 [4 5] 6 [6 7 8]>
    delete 8 5
    check ann <[1 2 3] 4 [4 6 7]>
    check bob <[1 2] 3 [3 4] 6 [6 7]>
    check eve <[1 2 3] 4 [4 6]>
    """
  with_tool(() => {
    expect run_command("--draw off", input: input)
      == CommandResult { exit_code: 1, stdout: golden("unjudged_merge.txt") }
  })
}

test "it says so from a part's first deletion on, even after an insertion" with scenarios {
  input = """
    tree <[1 2 3] 4 [4 5] 6 [6 7 8]>
    delete 9
    check ann <[1 2] 3 [3 4 5] 6 [6 7 8]>
    delete 8
    check ann <[1 2] 3 [3 4 5] 6 [6 7]>
    insert 9
    check ann <[1 2] 3 [3 4 5] 6 [6 7 9]>
    restore
    insert 9
    check ann <[1 2] 3 [3 4 5] 6 [6 7 8 9]>
    """
  with_tool(() => {
    expect run_command("--draw off", input: input)
      == CommandResult { stdout: golden("unjudged_parts.txt") }
  })
}

test "a drawing that follows from the other split passes, with its merges not judged"
    with scenarios {
  input = """
    tree <[10 20] 30 [30 40 50 60] 70 [70 80]>
    insert 55
    delete 80
    check ann <[10 20] 30 [30 40 50] 55 [55 60 70]>
    """
  with_tool(() => {
    expect run_command("--draw off", input: input)
      == CommandResult { stdout: golden("other_split.txt") }
  })
}

test "after a split, only a student's own drawing serves to judge their merges" with scenarios {
  input = """
    tree <[10 20] 30 [30 40 50 60] 70 [70 80]>
    insert 55
    check ann <[10 20] 30 [30 40 50] 55 [55 60] 70 [70 80]>
    check bob <[10 20] 30 [30 40] 50 [50 55 60] 70 [70 80]>
    delete 80
    check ann <[10 20] 30 [30 40 50] 55 [55 60 70]>
    check bob <[10 20] 30 [30 40] 50 [50 55 60 70]>
    check cy <[10 20] 30 [30 40] 50 [50 55 60 70]>
    restore
    insert 15
    delete 80
    check ann <[10 15 20] 30 [30 40] 50 [50 60 70]>
    check bob <[10 15 20 30] 40 [40 50 60 70]>
    """
  with_tool(() => {
    expect run_command("--draw off", input: input)
      == CommandResult { exit_code: 1, stdout: golden("own_split.txt") }
  })
}

test "a split counts in a workload that has no figure" with scenarios {
  input = """
    insert 1 2 3 4 5
    delete 5
    check ann [1 2 3 4]
    check bob <[1 2] 3 [3 4]>
    """
  with_tool(() => {
    expect run_command("--draw off", input: input)
      == CommandResult { stdout: golden("root_split.txt") }
  })
}
