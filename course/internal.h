/* What the module's files share, and its callers don't see. */
#ifndef BTREE_INTERNAL_H
#define BTREE_INTERNAL_H

#include <stddef.h>
#include "btree.h"

struct bt_tree {
    int capacity;
    bt_pageno root;
    bt_page **pages; /* by number. A page never moves, so a pointer to it outlives an allocation. */
    bt_pageno page_limit;
    size_t page_room;
    bt_pageno first_free;
};

/* pager.c */

void bt_require(int condition, const char *message);
void *bt_resize(void *memory, size_t count, size_t size);
bt_page *bt_page_edit(bt_tree *tree, bt_pageno number);

/* Returns an empty page. It has room for one key too many, which it may hold until it's split. */
bt_pageno bt_page_alloc(bt_tree *tree, bt_kind kind);

/* These insert into a page's arrays. A child goes in first, since the key changes `count`. */
void bt_put_key(bt_page *page, int slot, bt_key key);
void bt_put_child(bt_page *page, int slot, bt_pageno child);

/* search.c */

/* Returns the slot of the page's first key that's at least `key`, or its count if there's none. */
int bt_slot_for(const bt_page *page, bt_key key);
int bt_child_for(const bt_page *branch, bt_key key);
bt_pageno bt_leaf_for(const bt_tree *tree, bt_key key);

#endif
