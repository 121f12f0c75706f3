// The C side of btree.stet. It only converts values, and leaves the work to the course's module.
// files: course
// cc: -Icourse course/pager.c course/search.c course/insert.c
#include "btree.h"
#include "stet.h"

static bt_tree *unwrap(Tree *self) { return (bt_tree *)self; }

static Page export_page(const bt_tree *tree, bt_pageno number) {
  const bt_page *page = bt_page_read(tree, number);
  Page result = {.id = number, .keys = {page->keys, page->count}};
  if (page->kind == BT_BRANCH) {
    for (int slot = 0; slot <= page->count; slot++) stet_push(&result.children, page->children[slot]);
  } else if (page->next != BT_NO_PAGE) {
    result.next = (IntOrNone){true, page->next};
  }
  return result;
}

static Tree *btree_Tree_create(int64_t capacity) { return (Tree *)bt_create(capacity); }

static void btree_free_Tree(Tree *self) { bt_destroy(unwrap(self)); }

static bool btree_Tree_find(Tree *self, int64_t key) { return bt_find(unwrap(self), key); }

static bool btree_Tree_insert(Tree *self, int64_t key) { return bt_insert(unwrap(self), key); }

static Snapshot btree_Tree_snapshot(Tree *self) {
  const bt_tree *tree = unwrap(self);
  Snapshot snapshot = {.root = bt_root(tree)};
  for (bt_pageno number = 0; number < bt_page_limit(tree); number++) {
    PageOrNone page = {.is_some = bt_page_in_use(tree, number)};
    if (page.is_some) page.value = export_page(tree, number);
    stet_push(&snapshot.pages, page);
  }
  return snapshot;
}
