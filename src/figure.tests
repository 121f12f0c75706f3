import ./helpers { SmallCapacity, SmallKey, outline, tree_of }

fn reread(text: Str) -> Text? { "{try parse(tokens(text))}" }

test "pages are numbered by their opening brackets, and leaves link from left to right" {
  expect parse(tokens("<<[1] 2 [2 3]> 4 [4]>"))?.pages == [
    Page { id: 0, keys: [4], children: [1, 4] },
    Page { id: 1, keys: [2], children: [2, 3] },
    Page { id: 2, keys: [1], next: 3 },
    Page { id: 3, keys: [2, 3], next: 4 },
    Page { id: 4, keys: [4] },
  ]
}

test reread {
  "[]"                      => "[]"
  "<<[3 3 1]>>"             => "<<[3 3 1]>>"
  " < [ -2\t+1 ]5[5 7]9[]>" => "<[-2 1] 5 [5 7] 9 []>"
}

test "anything but one whole tree is refused" {
  malformed: List<Str> = [
    "", "5", "[", "]", "[1", "[1]]", "[1] [2]", "[1] 2 [2]", "[1] 2", "[1]>", "[[1]]", "[1, 2]",
    "[a]", "[9223372036854775808]", "<", "<>", "<5>", "<[1]", "<[1]]", "<[1>", "<[1] [2]>",
    "<[1] 2>", "<1 [2]>", "<[1] 2 3 [3]>", "<[1] x [2]>", "<[1]>>", "<[1]> 2 [2]",
  ]

  expect reread(each(malformed)) is none
}

test "any tree of the C's reads back as it's written" (
  capacity: SmallCapacity,
  keys: List<SmallKey>,
) {
  text = outline(tree_of(capacity, keys))
  expect reread(text) == text
}

table Token  | text: Str {
  leaf       | "["
  leaf_end   | "]"
  branch     | "<"
  branch_end | ">"
  key        | "7"
}

test "whatever is accepted is written back token for token" (written: List<Token>) {
  words = written.map(token => copy token.text)
  if parse(words) is some(figure) { expect tokens("{figure}") == words }
}
