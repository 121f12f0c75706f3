// The new deletion. It reaches the C tree only through the page calls: `plan` reads pages and lists
// the steps, and `carry_out` writes them.
import ./btree { Capacity, Cursor, Page, PageId, Place, Tree }
import ./rebalance { Family, Refill, min_keys }

pub type Action =
  | remove(leaf: PageId)
  | borrow(borrower: PageId, lender: PageId, count: Int)
  | merge(kept: PageId, freed: PageId)
  | replace_root(root: PageId, freed: PageId)

// `pages` and `cursors` are those that the action changes, as they are afterward.
pub data Step { action: Action, pages: List<Page> = [], cursors: List<Cursor> = [] }

// A branch on the way to a leaf, and which of its children leads there.
data Turn { branch: Page, slot: Size }

// Returns no steps if the key isn't in the tree.
pub fn plan(tree: Tree, capacity: Capacity, key: Int) -> List<Step> {
  var path = List<Turn>(), page = tree.read_page(tree.root())
  while not page.is_leaf() {
    slot = page.keys.partition_point(separator => separator <= key)
    child = tree.read_page(page.children[slot])
    path.push(Turn { branch: page, slot })
    page = child
  }

  removed = page.keys.find(key) else return []
  var cursors = tree.cursors()
  moved = move_cursors(edit cursors, place => follow_removal(place, page, removed))
  page.keys.remove(removed)
  var steps: List<Step> = [Step { action: :remove(page.id), pages: [page], cursors: moved }]

  while page.keys.size < min_keys(page, capacity) and path.pop() is some(turn) {
    refill = read_family(tree, turn, page).refill(capacity)
    steps.push(step_for(refill, page, move_cursors(edit cursors, place => refill.follow(place))))
    page = refill.parent
  }

  // Any other branch with only one child would have been refilled.
  if page.children is [only] { steps.push(Step { action: :replace_root(only, page.id) }) }

  steps
}

fn read_family(tree: Tree, turn: Turn, page: Page) -> Family {
  Family {
    parent: turn.branch,
    slot: turn.slot,
    page,
    left: turn.branch.children.get(turn.slot - 1).map(id => tree.read_page(id)),
    right: turn.branch.children.get(turn.slot + 1).map(id => tree.read_page(id)),
  }
}

// Returns where a cursor belongs once `leaf` has lost the record at slot `removed`.
fn follow_removal(place: Place, leaf: Page, removed: Size) -> Place? {
  claim if place.page != leaf.id { result == place }

  // A cursor stays on its key, or goes on to the next one if its own was removed.
  claim if place.page == leaf.id and place.slot < leaf.keys.size and removed < leaf.keys.size {
    surviving = leaf.keys[..removed] + leaf.keys[removed + 1..]
    match leaf.keys.get(if place.slot == removed { removed + 1 } else { place.slot }) {
      some(key) => result is some(to) and to.page == leaf.id and surviving.get(to.slot) == key
      none => if result is some(to) {
        to.page == leaf.next and to.slot == 0
      } else {
        leaf.next is none
      }
    }
  }

  if place.page != leaf.id or place.slot < removed { return place }
  if place.slot > removed { return Place { page: leaf.id, slot: place.slot - 1 } }
  if removed < leaf.keys.size - 1 { place } else { Place { page: try leaf.next, slot: 0 } }
}

// Returns the cursors that moved.
fn move_cursors(edit cursors: [Cursor], follow: fn(Place) -> Place?) -> List<Cursor> {
  var moved = List<Cursor>()
  for edit cursor in cursors {
    place = follow(cursor.place else continue)
    if place != cursor.place {
      cursor.place = place
      moved.push(cursor)
    }
  }

  moved
}

fn step_for(refill: Refill, short: Page, cursors: [Cursor]) -> Step {
  match refill.after {
    :merged(page) => Step {
      action: :merge(page.id, refill.before.right.id),
      pages: [page, refill.parent],
      cursors,
    }
    :borrowed(pair) => {
      (borrower, lender) = if pair.left.id == short.id {
        (pair.left, pair.right)
      } else {
        (pair.right, pair.left)
      }

      Step {
        action: :borrow(borrower.id, lender.id, borrower.keys.size - short.keys.size),
        pages: [pair.left, pair.right, refill.parent],
        cursors,
      }
    }
  }
}

pub fn carry_out(edit tree: Tree, steps: [Step]) {
  for step in steps {
    for page in step.pages { tree.write_page(page) }
    for cursor in step.cursors { tree.move_cursor(cursor) }
    match step.action {
      :remove(_) | :borrow(_, _, _) => {}
      :merge(_, freed) => tree.free_page(freed)
      :replace_root(root, freed) => {
        tree.set_root(root)
        tree.free_page(freed)
      }
    }
  }
}
