// The course's C B+ tree, as Stet sees it. The C is in course/, and btree.c is the glue.

// The most keys that a page holds. These are BT_MIN_CAPACITY and BT_MAX_CAPACITY in btree.h.
pub type Capacity = Int where 2 <= it <= 65_535

pub type PageId = Int where 0 <= it < 1 << 31

// A leaf has no children, and a branch has no `next`.
pub data Page { id: PageId, keys: List<Int>, children: List<PageId> = [], next: PageId? = none }

pub fn Page.is_leaf(self) -> Bool { @children.is_empty() }

pub type CursorId = Int where 0 <= it < 1 << 31
pub data Place { page: PageId, slot: Size }

// `place` is that of the record which the cursor returns next, or none at the end of the index.
pub data Cursor { id: CursorId, place: Place? }

// Divides the keys that are ahead of a scan from those that are behind it.
pub data Bound { key: Int, is_inclusive: Bool }

// All of a tree at one moment. `pages` is indexed by id, and has none for a free page.
pub data Snapshot { root: PageId, pages: List<Page?> }

pub foreign type Tree

pub port BTree {
  Tree.create(capacity: Capacity) -> Tree

  // Makes a tree of just these pages, with p0 as its root. They have to be sound.
  Tree.load(capacity: Capacity, pages: [Page]) -> Tree
    require not pages.is_empty() and every id, page in pages {
      page.id == id and (page.is_leaf() or page.children.size == page.keys.size + 1)
    }

  Tree.find(self, key: Int) readonly -> Bool

  // Returns false if the key was already there.
  Tree.insert(edit self, key: Int) -> Bool
  Tree.insert_all(edit self, keys: [Int])

  // The course's own deletion. Returns false if the key wasn't there.
  Tree.delete(edit self, key: Int) -> Bool

  Tree.open_cursor(edit self, bound: Bound) -> CursorId
  Tree.next(edit self, cursor: CursorId) -> Int?
  Tree.close_cursor(edit self, cursor: CursorId)
  Tree.cursors(self) readonly -> List<Cursor>
  Tree.move_cursor(edit self, cursor: Cursor)

  // The page calls. They panic if a page isn't in use, and leave it to the caller to move cursors.
  Tree.root(self) readonly -> PageId
  Tree.set_root(edit self, id: PageId)
  Tree.read_page(self, id: PageId) readonly -> Page

  Tree.write_page(edit self, page: Page)
    require page.is_leaf() or page.children.size == page.keys.size + 1

  Tree.free_page(edit self, id: PageId)
  Tree.snapshot(self) readonly -> Snapshot
}
