// Draws two trees side by side, with a line for each page and each open scan.
import diff
import unicode
import ./btree { Page, PageId, Place }
import ./subject { Side }
import ./view { Scan, View }

// Nothing is folded unless a tree has more pages than this.
const max_unfolded_pages = 60

// Matching lines are kept if they're this close to a difference, or to an end of the diagram.
const context = 6

// Two lines match if they have the same `content`. That has a page's keys and height, and no page
// number, unless a link leads somewhere other than to the leaf that's drawn next.
data Line { lead: Text = "", text: Text, content: Text }

// One tree's lines so far. `next_leaf` has the leaf that's drawn after each one.
data Outline {
  next_leaf: Map<PageId, PageId> = Map(),
  lines: List<Line> = [],
  drawn: Set<PageId> = Set(),
}

data Row { left: Text, right: Text, differs: Bool }

// The old tree is always on the left. On the right is the new one, or a student's.
pub fn draw(left: View, right: View, right_title: Str = Side.replacement.title) -> Text {
  var cells: List<List<Text>> = [["", Side.original.title, right_title]]
  rows = align(page_lines(left), page_lines(right)) + align(scan_lines(left), scan_lines(right))
  is_large = max(left.page_count(), right.page_count()) > max_unfolded_pages
  for run in rows.chunks_by(row => row.differs) {
    for row in if is_large and not run[0].differs { shortened(run) } else { run } {
      cells.push([if row.differs { "*" } else { " " }, row.left + "  ", row.right])
    }
  }

  unicode.format_table(cells, []).lines().map(line => line.trim_end()).join("\n")
}

// Puts matching lines beside each other, and pairs off the lines between them.
fn align(left: [Line], right: [Line]) -> List<Row> {
  var rows = List<Row>(), left_rest = left, right_rest = right
  changes = diff.items(left.map(line => line.content), right.map(line => line.content))
  for run in changes.chunks_by(change => change is :same(_, _)) {
    left_count = run.count(change => change is not :added(_))
    right_count = run.count(change => change is not :removed(_))
    for at in 0..max(left_count, right_count) {
      rows.push(Row {
        left: cell(left_rest, left_count, at),
        right: cell(right_rest, right_count, at),
        differs: run[0] is not :same(_, _),
      })
    }

    left_rest = left_rest[left_count..]
    right_rest = right_rest[right_count..]
  }

  rows
}

// Below the first `count` lines, the cells only carry the tree's upright strokes down to the next.
fn cell(lines: [Line], count: Size, at: Size) -> Text {
  if at < count { return lines[at].lead + lines[at].text }
  next = lines.get(count) else return ""
  next.lead.replace("├─", "│").replace("└─", "│")
}

fn shortened(run: [Row]) -> List<Row> {
  hidden = run.size - 2 * context
  if hidden < context { return copy run }
  gap = Row { left: "... {hidden} matching lines", right: "...", differs: false }
  run.first_items(context) + [gap] + run.last_items(context)
}

fn page_lines(view: View) -> List<Line> {
  leaves = view.walk().visits.map(visit => visit.id).filter(id => view.page(id).is_leaf())
  var outline = Outline {}
  for at in 1..leaves.size { outline.next_leaf[leaves[at - 1]] = leaves[at] }
  _ = outline.add_subtree(view, view.snapshot.root, "", "")
  outline.lines
}

// `lead` goes before the page's own line, and `indent` before the lines of the pages below it.
// Returns how many levels the page is above the leaves.
fn Outline.add_subtree(edit self, view: View, id: PageId, lead: Str, indent: Str) -> Int {
  if not view.is_in_use(id) or not @drawn.add(id) {
    note = if view.is_in_use(id) { "(again)" } else { "(free)" }
    @lines.push(Line { lead, text: "p{id} {note}", content: note })
    return 0
  }

  page = view.page(id)
  line = page_line(view, page, @next_leaf.get(id))
  at = @lines.size
  @lines.push(Line { ..line, lead, text: "p{id} {line.text}" })
  var height = 0
  for slot, child in page.children {
    (twig, trunk) = if slot == page.children.size - 1 { ("└─ ", "   ") } else { ("├─ ", "│  ") }
    height = max(height, @add_subtree(view, child, indent + twig, indent + trunk) + 1)
  }

  @lines[at].content.add(" at height {height}")
  height
}

fn page_line(view: View, page: Page, next_leaf: PageId?) -> Line {
  var cells = List<Text>()
  for slot, key in page.keys {
    here = view.scans.filter(scan => scan.place == Place { page: page.id, slot })
    cells.push(here.map(scan => "{scan.name}▸").join("") + "{key}")
  }

  keys = if page.is_leaf() { "[{cells.join(" ")}]" } else { "<{cells.join(" ")}>" }
  link = match page.next {
    some(next) => if view.is_in_use(next) { " → p{next}" } else { " → p{next} (free)" }
    none => ""
  }

  Line {
    text: keys + link,
    content: if page.next == next_leaf { keys } else { "{keys} wrongly linked{link}" },
  }
}

fn scan_lines(view: View) -> List<Line> {
  view.scans.map(scan => {
    content = "scan {scan.name} at {view.target(scan)}"
    place = scan.place else return Line { text: content, content }
    Line { text: "{content} (p{place.page}, slot {place.slot})", content }
  })
}
