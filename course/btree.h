/*
 * The course's B+ tree: a sorted index of distinct keys, which sit in linked leaf pages.
 *
 * A page holds at most `capacity` keys. A branch with n keys has n + 1 children, and child i holds
 * the keys k with keys[i - 1] <= k < keys[i].
 *
 * The module aborts if memory runs out, or if it's given a page or a cursor that isn't in use.
 */
#ifndef BTREE_H
#define BTREE_H

#include <stdint.h>

#define BT_MIN_CAPACITY 2
#define BT_MAX_CAPACITY 65535
#define BT_NO_PAGE (-1)

typedef int64_t bt_key;
typedef int32_t bt_pageno;
typedef struct bt_tree bt_tree;

typedef enum { BT_FREE, BT_LEAF, BT_BRANCH } bt_kind;

typedef struct {
    bt_kind kind;
    int count;           /* of keys */
    bt_pageno next;      /* the next leaf, or the next free page */
    bt_key *keys;
    bt_pageno *children; /* in a branch */
} bt_page;

/* Where a record is. The end of the index is slot 0 of BT_NO_PAGE. */
typedef struct {
    bt_pageno page;
    int slot;
} bt_place;

/* pager.c: page storage */

bt_tree *bt_create(int capacity);
void bt_destroy(bt_tree *tree);
bt_pageno bt_root(const bt_tree *tree);
void bt_set_root(bt_tree *tree, bt_pageno number);

/* Every page's number is below this one. Some of those pages may be free. */
bt_pageno bt_page_limit(const bt_tree *tree);
int bt_page_in_use(const bt_tree *tree, bt_pageno number);
const bt_page *bt_page_read(const bt_tree *tree, bt_pageno number);

/*
 * Returns an empty page: the one that was freed last, or else the next number. It has room for one
 * key too many, which it may hold until it's split.
 */
bt_pageno bt_page_alloc(bt_tree *tree, bt_kind kind);

/* Replaces a page with a copy of `contents`. The cursors stay where they are. */
void bt_page_write(bt_tree *tree, bt_pageno number, const bt_page *contents);
void bt_page_free(bt_tree *tree, bt_pageno number);

/* search.c */

int bt_find(const bt_tree *tree, bt_key key);

/* insert.c */

/* Returns 0, and changes nothing, if the key is already there. */
int bt_insert(bt_tree *tree, bt_key key);

/* delete.c */

/* Returns 0, and changes nothing, if the key isn't there. */
int bt_delete(bt_tree *tree, bt_key key);

/* cursor.c: scans, which stay open while the tree changes */

/* Opens a scan of the keys above `bound`, and of `bound` itself if `inclusive` is set. */
int bt_cursor_open(bt_tree *tree, bt_key bound, int inclusive);

/* Gives the smallest key that's now ahead of the scan. Returns 0 if there's none. */
int bt_cursor_next(bt_tree *tree, int cursor, bt_key *key);
void bt_cursor_close(bt_tree *tree, int cursor);

/* Every cursor's number is below this one. Some of those cursors may be closed. */
int bt_cursor_limit(const bt_tree *tree);
int bt_cursor_is_open(const bt_tree *tree, int cursor);
bt_place bt_cursor_tell(const bt_tree *tree, int cursor);
void bt_cursor_move(bt_tree *tree, int cursor, bt_place place);

#endif
