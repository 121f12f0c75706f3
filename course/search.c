/* Finding a key, from the root down. */
#include "internal.h"

int bt_slot_for(const bt_page *page, bt_key key)
{
    int low = 0, high = page->count;

    while (low < high) {
        int middle = (low + high) / 2;

        if (page->keys[middle] < key)
            low = middle + 1;
        else
            high = middle;
    }
    return low;
}

int bt_child_for(const bt_page *branch, bt_key key)
{
    int slot = bt_slot_for(branch, key);

    return slot < branch->count && branch->keys[slot] == key ? slot + 1 : slot;
}

bt_pageno bt_leaf_for(const bt_tree *tree, bt_key key)
{
    bt_pageno number = tree->root;
    const bt_page *page;

    while ((page = bt_page_read(tree, number))->kind == BT_BRANCH)
        number = page->children[bt_child_for(page, key)];
    return number;
}

int bt_find(const bt_tree *tree, bt_key key)
{
    const bt_page *leaf = bt_page_read(tree, bt_leaf_for(tree, key));
    int slot = bt_slot_for(leaf, key);

    return slot < leaf->count && leaf->keys[slot] == key;
}
