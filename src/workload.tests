import ./helpers { churn, operations_in }

fn described(entry: Entry) -> Text {
  match entry.request {
    :operation(operation) => "{entry.line_number}: {operation}"
    :check(student, drawing) => "{entry.line_number}: check {student} {drawing}"
  }
}

test "every kind of line is read" {
  workload = parse(
    "# A sample\r\ncapacity 3\n\n  insert 5\t-7 # two keys\ndelete 5\nfind 9\nopen a\nopen b_2 4\nnext a\nclose a"
  )
  expect workload.capacity == 3
  expect workload.entries.map(entry => described(entry)) == [
    "4: insert 5", "4: insert -7", "5: delete 5", "6: find 9", "7: open a", "8: open b_2 4",
    "9: next a", "10: close a",
  ]
}

expect parse("") == Workload { capacity: 4, entries: [] }
expect parse("\u{feff}capacity 65535").capacity == 65_535
expect parse("open a\nclose a\nopen a").entries.size == 3

fn refusal(text: Str) -> (Int, Problem)? {
  _ = parse(text) catch e { return (e.line_number, e.problem) }
  none
}

test refusal {
  "remove 1"                 => (1, :unknown_word)
  "capacity"                 => (1, :bad_capacity)
  "capacity 1"               => (1, :bad_capacity)
  "capacity 65536"           => (1, :bad_capacity)
  "capacity 4\ncapacity 4"   => (2, :late_capacity)
  "insert 1\ncapacity 4"     => (2, :late_capacity)
  "insert"                   => (1, :bad_key)
  "delete 1 two"             => (1, :bad_key)
  "find 9223372036854775808" => (1, :bad_key)
  "open a b"                 => (1, :bad_key)
  "open"                     => (1, :bad_scan)
  "open 5"                   => (1, :bad_scan)
  "open a\nnext a 2"         => (2, :extra_words)
  "open a\nopen a"           => (2, :already_open)
  "next a"                   => (1, :not_open)
  "open a\nclose a\nclose a" => (3, :not_open)
}

expect write(3, [:insert(1), :insert(-2), :delete(1), :insert(3)])
  == "capacity 3\ninsert 1 -2\ndelete 1\ninsert 3"

test "a tree comes once, after any capacity and before everything else" {
  expect refusal("capacity 2\n# A figure\ntree<[1]2[2]> # two leaves\ninsert 3") is none
  expect refusal("tree []\ncapacity 4") == (2, :late_capacity)
  expect refusal(each("tree []", "insert 1", "find 1", "open a") + "\ntree []") == (2, :late_tree)
  expect refusal(each("tree", "tree 1", "tree [1] [2]")) == (1, :bad_tree)
}

test "a restore comes anywhere after the tree, alone on its line, and leaves scans open" {
  expect operations_in("tree []\nrestore\nopen a\ncheck a []\n\trestore# again\nnext a")[1..]
    == [:restore, :open("a", none), :restore, :next("a")]
  expect refusal("restore\ntree []") == (1, :no_tree)
  expect refusal(each("capacity 4", "insert 1", "check a []") + "\nrestore") == (2, :no_tree)
  expect refusal("tree []\nrestore " + each("1", "restore", "[1]")) == (2, :extra_words)
  expect refusal("tree []\nrestore\ntree []") == (3, :late_tree)
  expect refusal("tree []\nopen a\nrestore\nopen a") == (4, :already_open)
}

test "a check has a name of its own, and a drawing that may have any fault" {
  expect parse("open a\ncheck a[2 1]\ncheck\tb_2 <[]> # late").entries[1..]
      .map(entry => described(entry))
    == ["2: check a [2 1]", "3: check b_2 <[]>"]
  expect refusal("check a []\nnext a") == (2, :not_open)
  expect refusal(each("check", "check [1]", "check 2b [1]", "check é [1]")) == (1, :bad_student)
  expect refusal(each("check a", "check a b [1]", "check a [1] [2]")) == (1, :bad_tree)
  expect refusal("check a []\ncapacity 4") == (2, :late_capacity)
  expect refusal("check a []\ntree []") == (2, :late_tree)
}

test "of two things that are wrong with a line, the same one is always named" {
  expect refusal("insert 1\ncapacity x") == (2, :late_capacity)
  expect refusal("insert 1\ntree x") == (2, :late_tree)
  expect refusal("restore 1") == (1, :extra_words)
}

test "a bracket ends a word only on a line that has a tree" {
  expect refusal(each("capacity[4]", "restore[]", "insert[3]", "[1]")) == (1, :unknown_word)
  expect refusal("open a[1]") == (1, :bad_scan)
  expect refusal("tree]") == (1, :bad_tree)
  expect refusal("check[1]") == (1, :bad_student)
}

fn tree_refusal(tree: Str) -> Text? { (try refusal("capacity 2\ntree {tree}")).1.message() }

test tree_refusal {
  "[1 1]"                 => "the tree has key 1 where it shouldn't"
  "<[1 2] 2 [2]>"         => "the tree has key 2 where it shouldn't"
  "[2 1]"                 => "the tree has key 2 where it shouldn't"
  "<[1] 3 [2]>"           => "the tree has key 2 in p2, where a search doesn't look"
  "<[1] 2 []>"            => "the tree leaves p2 empty, and a scan can't get past it"
  "<[] 2 [2]>"            => "the tree leaves p1 less than half full"
  "[1 2 3]"               => "the tree has too many keys in p0"
  "<[1]>"                 => "the tree keeps a root that has only one child"
  "<[1] 2 <[2] 3 [3]>>"   => "the tree has leaves at different depths"
  "<[-9] -5 [0] 1 [7 8]>" => none
}

test "a tree is written so that it reads back the same" {
  text = "capacity 2\ntree <[1] 2 [3 4]>\ninsert 5 6\nrestore\ninsert 7"
  expect write(2, operations_in(text)) == text
}

test "what's written reads back the same" (capacity: Capacity, seed: u32) {
  operations = churn(seed, 60, key_count: 5)
  parsed = parse(write(capacity, operations))
  expect parsed.capacity == capacity and operations_among(parsed.entries) == operations
}

table LineEnd | text: Str {
  lf          | "\n"
  crlf        | "\r\n"
  cr          | "\r"
}

table Content | text: Str    | has_entry: Bool {
  empty       | ""           | false
  comment     | "# find 2"   | false
  plain       | "find 1"     | true
  commented   | "find 1 # 2" | true
}

test "LF, CR LF and CR each end one line, in any mixture" (lines: List<(Content, LineEnd)>) {
  var text = "", expected = List<Text>(), line_number = 1
  for (content, end) in lines {
    // This LF would only complete the CR before it.
    if not (content == :empty and end == :lf and text.ends_with("\r")) {
      text.add("{content.text}{end.text}")
      if content.has_entry { expected.push("{line_number}: find 1") }
      line_number += 1
    }
  }

  expect parse(text).entries.map(entry => described(entry)) == expected
  expect refusal(text + "find") == (line_number, :bad_key)
}
