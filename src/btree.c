// The C side of btree.stet. It only converts values, and leaves the work to the course's module.
// files: course
// cc: -Icourse course/pager.c course/search.c course/insert.c course/cursor.c course/delete.c
#include "btree.h"
#include "stet.h"

static bt_tree *unwrap(Tree *self) { return (bt_tree *)self; }

static Page export_page(const bt_tree *tree, bt_pageno number) {
  const bt_page *page = bt_page_read(tree, number);
  Page result = {.id = number, .keys = {page->keys, page->count}};
  if (page->kind == BT_BRANCH) {
    for (int slot = 0; slot <= page->count; slot++) stet_push(&result.children, page->children[slot]);
  } else if (page->next != BT_NO_PAGE) {
    result.next = (IntOrNone){true, page->next};
  }
  return result;
}

static Tree *btree_Tree_create(int64_t capacity) { return (Tree *)bt_create(capacity); }

static void btree_free_Tree(Tree *self) { bt_destroy(unwrap(self)); }

static bool btree_Tree_find(Tree *self, int64_t key) { return bt_find(unwrap(self), key); }

static bool btree_Tree_insert(Tree *self, int64_t key) { return bt_insert(unwrap(self), key); }

static void btree_Tree_insert_all(Tree *self, IntSlice keys) {
  for (size_t at = 0; at < keys.size; at++) bt_insert(unwrap(self), keys.data[at]);
}

static bool btree_Tree_delete(Tree *self, int64_t key) { return bt_delete(unwrap(self), key); }

static int64_t btree_Tree_open_cursor(Tree *self, Bound bound) {
  return bt_cursor_open(unwrap(self), bound.key, bound.is_inclusive);
}

static IntOrNone btree_Tree_next(Tree *self, int64_t cursor) {
  IntOrNone key = {0};
  key.is_some = bt_cursor_next(unwrap(self), cursor, &key.value);
  return key;
}

static void btree_Tree_close_cursor(Tree *self, int64_t cursor) { bt_cursor_close(unwrap(self), cursor); }

static CursorList btree_Tree_cursors(Tree *self) {
  const bt_tree *tree = unwrap(self);
  CursorList cursors = {0};
  for (int id = 0; id < bt_cursor_limit(tree); id++) {
    if (!bt_cursor_is_open(tree, id)) continue;
    bt_place place = bt_cursor_tell(tree, id);
    stet_push(&cursors, (Cursor){id, {place.page != BT_NO_PAGE, {place.page, place.slot}}});
  }
  return cursors;
}

static void btree_Tree_move_cursor(Tree *self, Cursor cursor) {
  bt_place place = {BT_NO_PAGE, 0};
  if (cursor.place.is_some) place = (bt_place){cursor.place.value.page, cursor.place.value.slot};
  bt_cursor_move(unwrap(self), cursor.id, place);
}

static int64_t btree_Tree_root(Tree *self) { return bt_root(unwrap(self)); }

static void btree_Tree_set_root(Tree *self, int64_t id) { bt_set_root(unwrap(self), id); }

static Page btree_Tree_read_page(Tree *self, int64_t id) { return export_page(unwrap(self), id); }

static void btree_Tree_write_page(Tree *self, Page page) {
  bt_page contents = {
    .kind = page.children.size == 0 ? BT_LEAF : BT_BRANCH,
    .count = page.keys.size,
    .next = page.next.is_some ? page.next.value : BT_NO_PAGE,
    .keys = page.keys.data,
    .children = stet_allocate((page.keys.size + 1) * sizeof(bt_pageno)),
  };
  for (size_t slot = 0; slot < page.children.size; slot++) contents.children[slot] = page.children.data[slot];
  bt_page_write(unwrap(self), page.id, &contents);
}

static Tree *btree_Tree_load(int64_t capacity, PageList pages) {
  bt_tree *tree = bt_create(capacity);

  // A new tree's p0 is a leaf, and a write can't change a page's kind.
  bt_page_free(tree, bt_root(tree));
  for (size_t id = 0; id < pages.size; id++) {
    bt_page_alloc(tree, pages.data[id].children.size == 0 ? BT_LEAF : BT_BRANCH);
    btree_Tree_write_page((Tree *)tree, pages.data[id]);
  }
  bt_set_root(tree, 0);
  return (Tree *)tree;
}

static void btree_Tree_free_page(Tree *self, int64_t id) { bt_page_free(unwrap(self), id); }

static Snapshot btree_Tree_snapshot(Tree *self) {
  const bt_tree *tree = unwrap(self);
  Snapshot snapshot = {.root = bt_root(tree)};
  for (bt_pageno number = 0; number < bt_page_limit(tree); number++) {
    PageOrNone page = {.is_some = bt_page_in_use(tree, number)};
    if (page.is_some) page.value = export_page(tree, number);
    stet_push(&snapshot.pages, page);
  }
  return snapshot;
}
