// A workload, and the text that it's written in. README.md describes the format.
import ./btree { Capacity }
import ./fault { Fault }
import ./figure { Figure }

const default_capacity = 4
const brackets = ascii_set("[]<>")

// A `tree` is only ever the first operation, and has no fault. A `restore` only comes after one.
pub type Operation =
  | tree(Figure)
  | restore
  | insert(key: Int)
  | delete(key: Int)
  | find(key: Int)
  | open(scan: Text, from: Int?)
  | next(scan: Text)
  | close(scan: Text)

// The text is a line that `parse` reads back.
pub Operation is Shown {
  fn text(self) -> Text {
    match self {
      :tree(given) => "tree {given}"
      :restore => "restore"
      :insert(key) => "insert {key}"
      :delete(key) => "delete {key}"
      :find(key) => "find {key}"
      :open(scan, some(from)) => "open {scan} {from}"
      :open(scan, none) => "open {scan}"
      :next(scan) => "next {scan}"
      :close(scan) => "close {scan}"
    }
  }
}

pub fn Operation.key(self) -> Int? {
  match self {
    :insert(key) | :delete(key) | :find(key) => key
    :open(_, from) => from
    :tree(_) | :restore | :next(_) | :close(_) => none
  }
}

pub type Request = operation(Operation) | check(student: Text, drawing: Figure)

pub data Entry { line_number: Int, request: Request }
pub data Workload { capacity: Capacity, entries: List<Entry> }

pub fn operations_among(entries: [Entry]) -> List<Operation> {
  entries.filter_map(entry => if entry.request is :operation(operation) { operation } else { none })
}

pub type Problem =
  | unknown_word
  | bad_capacity
  | late_capacity
  | bad_tree
  | late_tree
  | faulty_tree(Fault)
  | no_tree
  | bad_key
  | bad_scan
  | bad_student
  | extra_words
  | already_open
  | not_open

pub fn Problem.message(self) -> Text {
  match self {
    :unknown_word =>
      "expected capacity, tree, restore, insert, delete, find, open, next, close or check"
    :bad_capacity => "expected one capacity, from 2 to 65535"
    :late_capacity => "the capacity has to come first, and only once"
    :bad_tree => "expected one tree, such as [5 10] or <[5 10] 20 [20 30]>"
    :late_tree => "the tree has to come before everything but the capacity, and only once"
    :faulty_tree(fault) => "the tree {fault}"
    :no_tree => "there's no tree to restore, since no tree line comes before this"
    :bad_key => "expected a key, which is a whole number that fits in 64 bits"
    :bad_scan => "expected a scan's name: a letter, and then letters, digits or underscores"
    :bad_student => "expected a student's name: a letter, and then letters, digits or underscores"
    :extra_words => "there are too many words"
    :already_open => "that scan is already open"
    :not_open => "that scan isn't open"
  }
}

pub data InvalidLine { line_number: Int, problem: Problem }

// A workload as far as it has been read.
type Reader { capacity: Capacity? = none, entries: List<Entry> = [], open_scans: Set<Text> = Set() }

pub fn parse(text: Str) -> Workload {
  var reader = Reader {}
  with_lf = text.trim_prefix("\u{feff}").replace("\r\n", "\n").replace("\r", "\n")
  for index, line in with_lf.lines() {
    line_number = index + 1
    (verb, rest) = cut_verb(line.cut('#').0) else continue
    reader.read_line(line_number, verb, rest) catch problem {
      fail InvalidLine { line_number, problem }
    }
  }

  Workload { capacity: reader.page_capacity(), entries: reader.entries }
}

// Returns the line's first word and what follows it, or none if it's blank. A bracket ends the word
// only on a line that has a tree.
fn cut_verb(line: Str) -> (Str, Str)? {
  word = try line.words().first()
  unbracketed = word[..word.find_in(brackets) else word.size]
  verb = if unbracketed is "tree" | "check" { unbracketed } else { word }
  (verb, line.trim_start()[verb.size..])
}

fn Reader.read_line(edit self, line_number: Int, verb: Str, rest: Str) {
  @refuse_if_late(verb)
  match verb {
    "capacity" => @capacity = parse_capacity(rest.words().list()) else fail Problem.bad_capacity
    "tree" => @add(line_number, :operation(parse_tree(figure.tokens(rest), @page_capacity())))
    "check" => @add(line_number, parse_check(figure.tokens(rest)))
    else => for operation in parse_operations(verb, rest.words().list()) {
      @admit(operation)
      @add(line_number, :operation(operation))
    }
  }
}

// A line that comes too late is refused for that, whatever else is wrong with it.
fn Reader.refuse_if_late(self, verb: Str) {
  has_begun = not @entries.is_empty()
  if verb == "capacity" and (has_begun or @capacity is not none) { fail Problem.late_capacity }
  if verb == "tree" and has_begun { fail Problem.late_tree }
}

// Refuses an operation that the earlier lines don't allow, and notes a scan that it opens or
// closes.
fn Reader.admit(edit self, operation: Operation) {
  if operation is :restore and @entries.first()?.request is not some(:operation(:tree(_))) {
    fail Problem.no_tree
  }

  if track_scans(edit @open_scans, operation) is some(problem) { fail problem }
}

fn Reader.add(edit self, line_number: Int, take request: Request) {
  @entries.push(Entry { line_number, request })
}

fn Reader.page_capacity(self) -> Capacity { @capacity else default_capacity }

fn parse_capacity(words: [Str]) -> Capacity? {
  [word] = words else return none
  Capacity.of(try word.to_int())
}

fn parse_tree(tokens: [Text], capacity: Capacity) -> Operation {
  given = figure.parse(tokens) else fail Problem.bad_tree
  if given.fault(capacity) is some(fault) { fail Problem.faulty_tree(fault) }
  :tree(given)
}

fn parse_check(tokens: [Text]) -> Request {
  student = tokens.first() else fail Problem.bad_student
  if not is_name(student) { fail Problem.bad_student }
  :check(student, figure.parse(tokens[1..]) else fail Problem.bad_tree)
}

fn parse_operations(verb: Str, words: [Str]) -> List<Operation> {
  match verb {
    "restore" => if words.is_empty() { [:restore] } else { fail Problem.extra_words }
    "insert" => parse_keys(words).map(key => Operation.insert(key))
    "delete" => parse_keys(words).map(key => Operation.delete(key))
    "find" => parse_keys(words).map(key => Operation.find(key))
    "open" => [:open(parse_scan(words, max_words: 2), words.get(1).map(word => parse_key(word)))]
    "next" => [:next(parse_scan(words, max_words: 1))]
    "close" => [:close(parse_scan(words, max_words: 1))]
    else => fail Problem.unknown_word
  }
}

fn parse_key(word: Str) -> Int { word.to_int() else fail Problem.bad_key }

fn parse_keys(words: [Str]) -> List<Int> {
  if words.is_empty() { fail Problem.bad_key }
  words.map(word => parse_key(word))
}

fn parse_scan(words: [Str], max_words: Int) -> Text {
  if words.size > max_words { fail Problem.extra_words }
  name = words.first() else fail Problem.bad_scan
  if not is_name(name) { fail Problem.bad_scan }
  name
}

fn is_name(word: Str) -> Bool {
  word[0].is_letter() and word.bytes.all(c => c.is_letter() or c.is_digit() or c == '_')
}

// Notes a scan that the operation opens or closes, or else returns why it can't come next.
pub fn track_scans(edit open_scans: Set<Text>, operation: Operation) -> Problem? {
  match operation {
    :tree(_) | :restore | :insert(_) | :delete(_) | :find(_) => {}
    :open(scan, _) => if not open_scans.add(scan) { return :already_open }
    :next(scan) => if not open_scans.has(scan) { return :not_open }
    :close(scan) => if not open_scans.swap_remove(scan) { return :not_open }
  }

  none
}

// Writes what `parse` reads, with a run of insertions on one line.
pub fn write(capacity: Capacity, operations: [Operation]) -> Text {
  var text = "capacity {capacity}"
  for at, operation in operations {
    if operation is :insert(key) and operations.get(at - 1) is some(:insert(_)) {
      text.add(" {key}")
    } else {
      text.add("\n{operation}")
    }
  }

  text
}
