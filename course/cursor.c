/* Scan cursors. Each one points at the record that it will return next. */
#include "internal.h"

static bt_cursor *open_cursor(const bt_tree *tree, int cursor)
{
    bt_require(bt_cursor_is_open(tree, cursor), "use of a cursor that isn't open");
    return &tree->cursors[cursor];
}

static int is_ahead(const bt_cursor *cursor, bt_key key)
{
    return key > cursor->bound || (cursor->inclusive && key == cursor->bound);
}

/* A cursor never rests past a leaf's last record, so this goes on to the next leaf. */
static bt_place record_from(const bt_tree *tree, bt_pageno leaf, int slot)
{
    const bt_page *page = bt_page_read(tree, leaf);
    bt_place place;

    place.page = slot < page->count ? leaf : page->next;
    place.slot = slot < page->count ? slot : 0;
    return place;
}

int bt_cursor_limit(const bt_tree *tree)
{
    return tree->cursor_limit;
}

int bt_cursor_is_open(const bt_tree *tree, int cursor)
{
    return cursor >= 0 && cursor < tree->cursor_limit && tree->cursors[cursor].is_open;
}

int bt_cursor_open(bt_tree *tree, bt_key bound, int inclusive)
{
    bt_pageno leaf = bt_leaf_for(tree, bound);
    int slot = bt_slot_for(bt_page_read(tree, leaf), bound), number = 0;
    bt_cursor *cursor;

    if (!inclusive && bt_find(tree, bound))
        slot++;
    while (bt_cursor_is_open(tree, number))
        number++;
    if (number == tree->cursor_limit)
        tree->cursors = bt_resize(tree->cursors, ++tree->cursor_limit, sizeof *tree->cursors);
    cursor = &tree->cursors[number];
    cursor->is_open = 1;
    cursor->bound = bound;
    cursor->inclusive = inclusive;
    cursor->place = record_from(tree, leaf, slot);
    return number;
}

int bt_cursor_next(bt_tree *tree, int number, bt_key *key)
{
    bt_cursor *cursor = open_cursor(tree, number);
    const bt_page *leaf;

    if (cursor->place.page == BT_NO_PAGE)
        return 0;
    leaf = bt_page_read(tree, cursor->place.page);
    bt_require(cursor->place.slot < leaf->count, "a cursor is past the end of its page");
    *key = cursor->bound = leaf->keys[cursor->place.slot];
    cursor->inclusive = 0;
    cursor->place = record_from(tree, cursor->place.page, cursor->place.slot + 1);
    return 1;
}

void bt_cursor_close(bt_tree *tree, int cursor)
{
    open_cursor(tree, cursor)->is_open = 0;
}

bt_place bt_cursor_tell(const bt_tree *tree, int cursor)
{
    return open_cursor(tree, cursor)->place;
}

void bt_cursor_move(bt_tree *tree, int cursor, bt_place place)
{
    open_cursor(tree, cursor)->place = place;
}

void bt_cursors_follow(bt_tree *tree, bt_pageno from, int from_slot, bt_pageno to, int to_slot)
{
    int number;

    for (number = 0; number < tree->cursor_limit; number++) {
        bt_cursor *cursor = &tree->cursors[number];

        if (cursor->is_open && cursor->place.page == from && cursor->place.slot >= from_slot) {
            cursor->place.page = to;
            cursor->place.slot += to_slot - from_slot;
        }
    }
}

void bt_cursors_notice(bt_tree *tree, bt_pageno leaf, int slot)
{
    bt_key key = bt_page_read(tree, leaf)->keys[slot];
    int number;

    for (number = 0; number < tree->cursor_limit; number++) {
        bt_cursor *cursor = &tree->cursors[number];
        bt_place at = cursor->place;

        if (!cursor->is_open || !is_ahead(cursor, key))
            continue;
        if (at.page == BT_NO_PAGE || key < bt_page_read(tree, at.page)->keys[at.slot]) {
            cursor->place.page = leaf;
            cursor->place.slot = slot;
        }
    }
}
