/* What the module's files share, and its callers don't see. */
#ifndef BTREE_INTERNAL_H
#define BTREE_INTERNAL_H

#include <stddef.h>
#include "btree.h"

typedef struct {
    int is_open;
    bt_place place; /* of the record that it returns next */
    bt_key bound;   /* the last key that it returned, or where it was opened */
    int inclusive;  /* whether `bound` itself is still ahead */
} bt_cursor;

struct bt_tree {
    int capacity;
    bt_pageno root;
    bt_page **pages; /* by number. A page never moves, so a pointer to it outlives an allocation. */
    bt_pageno page_limit;
    size_t page_room;
    bt_pageno first_free;
    bt_cursor *cursors;
    int cursor_limit;
};

/* pager.c */

void bt_require(int condition, const char *message);
void *bt_resize(void *memory, size_t count, size_t size);
bt_page *bt_page_edit(bt_tree *tree, bt_pageno number);

/* These insert into a page's arrays. A child goes in first, since the key changes `count`. */
void bt_put_key(bt_page *page, int slot, bt_key key);
void bt_put_child(bt_page *page, int slot, bt_pageno child);

/* search.c */

/* Returns the slot of the page's first key that's at least `key`, or its count if there's none. */
int bt_slot_for(const bt_page *page, bt_key key);
int bt_child_for(const bt_page *branch, bt_key key);
bt_pageno bt_leaf_for(const bt_tree *tree, bt_key key);

/* cursor.c */

/* Tells the cursors that a leaf's records from `from_slot` on now start at `to_slot` of `to`. */
void bt_cursors_follow(bt_tree *tree, bt_pageno from, int from_slot, bt_pageno to, int to_slot);

/* Pulls each cursor back to a new record, if that's now the first one ahead of it. */
void bt_cursors_notice(bt_tree *tree, bt_pageno leaf, int slot);

#endif
