/*
 * The course's own deletion. A page that falls below half full borrows one entry, from the left if
 * it can, or else from the right. If neither can lend, it merges, again with the left if it can.
 *
 * Below, `gap` is the slot of the parent's key that separates two siblings.
 */
#include <string.h>
#include "internal.h"

/* A leaf is measured by its keys, and a branch by its children, of which it has one more. */
static int min_keys(const bt_tree *tree, const bt_page *page)
{
    return page->kind == BT_LEAF ? (tree->capacity + 1) / 2 : tree->capacity / 2;
}

static int can_lend(const bt_tree *tree, bt_pageno number)
{
    const bt_page *page = bt_page_read(tree, number);

    return page->count > min_keys(tree, page);
}

static void drop_key(bt_page *page, int slot)
{
    page->count--;
    memmove(page->keys + slot, page->keys + slot + 1, (page->count - slot) * sizeof *page->keys);
}

/* Call this before drop_key, which changes `count`. */
static void drop_child(bt_page *page, int slot)
{
    memmove(page->children + slot, page->children + slot + 1,
            (page->count - slot) * sizeof *page->children);
}

static void borrow_from_left(bt_tree *tree, bt_page *parent, int gap)
{
    bt_pageno from = parent->children[gap], to = parent->children[gap + 1];
    bt_page *left = bt_page_edit(tree, from), *right = bt_page_edit(tree, to);
    int last = left->count - 1;

    if (right->kind == BT_LEAF) {
        bt_put_key(right, 0, left->keys[last]);
        bt_cursors_follow(tree, to, 0, to, 1);
        bt_cursors_follow(tree, from, last, to, 0);
    } else {
        bt_put_child(right, 0, left->children[last + 1]);
        bt_put_key(right, 0, parent->keys[gap]);
    }
    parent->keys[gap] = left->keys[last];
    left->count--;
}

static void borrow_from_right(bt_tree *tree, bt_page *parent, int gap)
{
    bt_pageno to = parent->children[gap], from = parent->children[gap + 1];
    bt_page *left = bt_page_edit(tree, to), *right = bt_page_edit(tree, from);

    if (left->kind == BT_LEAF) {
        bt_put_key(left, left->count, right->keys[0]);
        parent->keys[gap] = right->keys[1];

        /* Move all of the right page's cursors over, and then send back those that overhang. */
        bt_cursors_follow(tree, from, 0, to, left->count - 1);
        bt_cursors_follow(tree, to, left->count, from, 0);
    } else {
        bt_put_child(left, left->count + 1, right->children[0]);
        bt_put_key(left, left->count, parent->keys[gap]);
        parent->keys[gap] = right->keys[0];
        drop_child(right, 0);
    }
    drop_key(right, 0);
}

static void merge(bt_tree *tree, bt_page *parent, int gap)
{
    bt_pageno to = parent->children[gap], from = parent->children[gap + 1];
    bt_page *left = bt_page_edit(tree, to);
    const bt_page *right = bt_page_read(tree, from);

    if (left->kind == BT_LEAF) {
        bt_cursors_follow(tree, from, 0, to, left->count);
        left->next = right->next;
    } else {
        bt_put_key(left, left->count, parent->keys[gap]);
        memcpy(left->children + left->count, right->children,
               (right->count + 1) * sizeof *right->children);
    }
    memcpy(left->keys + left->count, right->keys, right->count * sizeof *right->keys);
    left->count += right->count;
    drop_child(parent, gap + 1);
    drop_key(parent, gap);
    bt_page_free(tree, from);
}

static void refill(bt_tree *tree, bt_page *parent, int slot)
{
    if (slot > 0 && can_lend(tree, parent->children[slot - 1]))
        borrow_from_left(tree, parent, slot - 1);
    else if (slot < parent->count && can_lend(tree, parent->children[slot + 1]))
        borrow_from_right(tree, parent, slot);
    else
        merge(tree, parent, slot > 0 ? slot - 1 : slot);
}

/* Returns whether the page is left less than half full. */
static int delete_below(bt_tree *tree, bt_pageno number, bt_key key)
{
    bt_page *page = bt_page_edit(tree, number);

    if (page->kind == BT_LEAF) {
        int slot = bt_slot_for(page, key);

        drop_key(page, slot);
        bt_cursors_follow(tree, number, slot + 1, number, slot);
        bt_cursors_follow(tree, number, page->count, page->next, 0);
    } else {
        int slot = bt_child_for(page, key);

        if (delete_below(tree, page->children[slot], key))
            refill(tree, page, slot);
    }
    return page->count < min_keys(tree, page);
}

int bt_delete(bt_tree *tree, bt_key key)
{
    bt_pageno number = tree->root;
    const bt_page *root = bt_page_read(tree, number);

    if (!bt_find(tree, key))
        return 0;
    delete_below(tree, number, key);
    if (root->kind == BT_BRANCH && root->count == 0) {
        tree->root = root->children[0];
        bt_page_free(tree, number);
    }
    return 1;
}
