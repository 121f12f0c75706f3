/* Insertion. A page that overflows is split in two, and its parent gets a key for the new half. */
#include <string.h>
#include "internal.h"

typedef struct {
    bt_pageno right; /* BT_NO_PAGE if the page wasn't split */
    bt_key separator;
} split;

static split split_leaf(bt_tree *tree, bt_pageno number)
{
    bt_page *left = bt_page_edit(tree, number), *right;
    int kept = left->count / 2;
    split result;

    result.right = bt_page_alloc(tree, BT_LEAF);
    result.separator = left->keys[kept];
    right = bt_page_edit(tree, result.right);
    right->count = left->count - kept;
    memcpy(right->keys, left->keys + kept, right->count * sizeof *right->keys);
    right->next = left->next;
    left->next = result.right;
    left->count = kept;
    bt_cursors_follow(tree, number, kept, result.right, 0);
    return result;
}

/* The middle key moves up, and stays in neither half. */
static split split_branch(bt_tree *tree, bt_pageno number)
{
    bt_page *left = bt_page_edit(tree, number), *right;
    int kept = left->count / 2;
    split result;

    result.right = bt_page_alloc(tree, BT_BRANCH);
    result.separator = left->keys[kept];
    right = bt_page_edit(tree, result.right);
    right->count = left->count - kept - 1;
    memcpy(right->keys, left->keys + kept + 1, right->count * sizeof *right->keys);
    memcpy(right->children, left->children + kept + 1,
           (right->count + 1) * sizeof *right->children);
    left->count = kept;
    return result;
}

static split insert_below(bt_tree *tree, bt_pageno number, bt_key key)
{
    bt_page *page = bt_page_edit(tree, number);
    split unsplit = {BT_NO_PAGE, 0};

    if (page->kind == BT_LEAF) {
        int slot = bt_slot_for(page, key);

        bt_put_key(page, slot, key);
        bt_cursors_follow(tree, number, slot, number, slot + 1);
        bt_cursors_notice(tree, number, slot);
    } else {
        int slot = bt_child_for(page, key);
        split below = insert_below(tree, page->children[slot], key);

        if (below.right != BT_NO_PAGE) {
            bt_put_child(page, slot + 1, below.right);
            bt_put_key(page, slot, below.separator);
        }
    }
    if (page->count <= tree->capacity)
        return unsplit;
    return page->kind == BT_LEAF ? split_leaf(tree, number) : split_branch(tree, number);
}

int bt_insert(bt_tree *tree, bt_key key)
{
    split top;

    if (bt_find(tree, key))
        return 0;
    top = insert_below(tree, tree->root, key);
    if (top.right != BT_NO_PAGE) {
        bt_pageno number = bt_page_alloc(tree, BT_BRANCH);
        bt_page *root = bt_page_edit(tree, number);

        root->children[0] = tree->root;
        root->children[1] = top.right;
        bt_put_key(root, 0, top.separator);
        tree->root = number;
    }
    return 1;
}
