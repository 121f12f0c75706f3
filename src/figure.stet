// A tree as it's written in a workload, such as <[5 10] 20 [20 30]>. It may have any fault that can
// be written that way.
import ./audit
import ./btree { Capacity, Page, PageId, Snapshot }
import ./fault { Fault }
import ./meaning { is_ascending }
import ./view { View }

// The pages are in the order of their opening brackets, so the root is p0.
pub type Figure { pub readonly pages: List<Page> }

// Links the leaves from left to right.
pub fn Figure.new(take pages: List<Page>) -> Figure {
  var next: PageId? = none
  for id in reverse 0..pages.size {
    if pages[id].is_leaf() { pages[id].next = replace(edit next, pages[id].id) }
  }

  Figure { pages }
}

pub fn Figure.view(self) -> View {
  View { snapshot: Snapshot { root: 0, pages: @pages.map(page => some(page)) } }
}

// The keys in the leaves, in order and without repeats.
pub fn Figure.keys(self) -> List<Int> {
  claim is_ascending(result)
  claim every key: Int { result.has(key) == @holds(key) }

  var keys = @pages.filter(page => page.is_leaf()).flat_map(page => page.keys)
  keys.sort()
  keys.dedup()
  keys
}

pub spec fn Figure.holds(self, key: Int) -> Bool {
  any page in @pages { page.children.size == 0 and page.keys.has(key) }
}

// Returns the worst reason why the trees can't start from this one.
pub fn Figure.fault(self, capacity: Capacity) -> Fault? {
  audit.fault_in_pages(@view(), @keys(), capacity)
}

// Splits text at its spaces, and around its brackets.
pub fn tokens(text: Str) -> List<Text> {
  var spaced = copy text
  for bracket in ["[", "]", "<", ">"] { spaced = spaced.replace(bracket, " {bracket} ") }
  spaced.words().map(word => copy word)
}

// Returns none unless the tokens are just one tree.
pub fn parse(words: [Text]) -> Figure? {
  var pages = List<Page>(), unclosed = List<PageId>(), rest = words
  loop {
    // A page begins here.
    id: PageId = pages.size
    if unclosed.last() is some(parent) { pages[parent].children.push(id) }
    opening = try rest.first()
    rest = rest[1..]
    pages.push(Page { id, keys: [] })
    if opening == "<" {
      unclosed.push(id)
      continue
    }

    if opening != "[" { return none }
    end = try rest.find("]")
    for word in rest[..end] { pages[id].keys.push(try word.to_int()) }
    rest = rest[end + 1..]

    // After a leaf, any number of branches may end, and then a separator leads to the next page.
    while rest is [">", ..] {
      _ = try unclosed.pop()
      rest = rest[1..]
    }

    branch = unclosed.last() else return if rest.is_empty() { Figure(pages) } else { none }
    pages[branch].keys.push(try (try rest.first()).to_int())
    rest = rest[1..]
  }
}

pub Figure is Shown {
  fn text(self) -> Text { @text_below(0) }
}

fn Figure.text_below(self, id: PageId) -> Text {
  page = @pages[id]
  if page.is_leaf() { return "[{page.keys.map(key => "{key}").join(" ")}]" }
  var text = "<{@text_below(page.children[0])}"
  for slot, key in page.keys { text.add(" {key} {@text_below(page.children[slot + 1])}") }
  text + ">"
}
