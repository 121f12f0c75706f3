/* Page storage: numbered pages of one size, and a list of the free ones. */
#include <stdio.h>
#include <stdlib.h>
#include <string.h>
#include "internal.h"

void bt_require(int condition, const char *message)
{
    if (!condition) {
        fprintf(stderr, "btree: %s\n", message);
        abort();
    }
}

void *bt_resize(void *memory, size_t count, size_t size)
{
    memory = realloc(memory, count * size);
    bt_require(memory != NULL, "out of memory");
    return memory;
}

bt_tree *bt_create(int capacity)
{
    bt_tree *tree;

    bt_require(capacity >= BT_MIN_CAPACITY && capacity <= BT_MAX_CAPACITY, "bad capacity");
    tree = bt_resize(NULL, 1, sizeof *tree);
    memset(tree, 0, sizeof *tree);
    tree->capacity = capacity;
    tree->first_free = BT_NO_PAGE;
    tree->root = bt_page_alloc(tree, BT_LEAF);
    return tree;
}

void bt_destroy(bt_tree *tree)
{
    bt_pageno number;

    for (number = 0; number < tree->page_limit; number++) {
        free(tree->pages[number]->keys);
        free(tree->pages[number]->children);
        free(tree->pages[number]);
    }
    free(tree->pages);
    free(tree->cursors);
    free(tree);
}

bt_pageno bt_root(const bt_tree *tree)
{
    return tree->root;
}

void bt_set_root(bt_tree *tree, bt_pageno number)
{
    bt_require(bt_page_in_use(tree, number), "the new root isn't in use");
    tree->root = number;
}

bt_pageno bt_page_limit(const bt_tree *tree)
{
    return tree->page_limit;
}

int bt_page_in_use(const bt_tree *tree, bt_pageno number)
{
    return number >= 0 && number < tree->page_limit && tree->pages[number]->kind != BT_FREE;
}

const bt_page *bt_page_read(const bt_tree *tree, bt_pageno number)
{
    bt_require(bt_page_in_use(tree, number), "read of a page that isn't in use");
    return tree->pages[number];
}

bt_page *bt_page_edit(bt_tree *tree, bt_pageno number)
{
    bt_require(bt_page_in_use(tree, number), "change to a page that isn't in use");
    return tree->pages[number];
}

void bt_page_write(bt_tree *tree, bt_pageno number, const bt_page *contents)
{
    bt_page *page = bt_page_edit(tree, number);

    bt_require(contents->kind == page->kind, "a write changes a page's kind");
    bt_require(contents->count >= 0 && contents->count <= tree->capacity, "a write doesn't fit");
    page->count = contents->count;
    page->next = contents->next;
    if (page->count > 0)
        memmove(page->keys, contents->keys, page->count * sizeof *page->keys);
    if (page->kind == BT_BRANCH)
        memmove(page->children, contents->children, (page->count + 1) * sizeof *page->children);
}

static bt_pageno append_page(bt_tree *tree)
{
    bt_page *page = bt_resize(NULL, 1, sizeof *page);

    bt_require(tree->page_limit < INT32_MAX, "out of page numbers");
    page->keys = bt_resize(NULL, tree->capacity + 1, sizeof *page->keys);
    page->children = bt_resize(NULL, tree->capacity + 2, sizeof *page->children);
    if ((size_t)tree->page_limit == tree->page_room) {
        tree->page_room = 2 * tree->page_room + 8;
        tree->pages = bt_resize(tree->pages, tree->page_room, sizeof *tree->pages);
    }
    tree->pages[tree->page_limit] = page;
    return tree->page_limit++;
}

bt_pageno bt_page_alloc(bt_tree *tree, bt_kind kind)
{
    bt_pageno number = tree->first_free;
    bt_page *page;

    if (number == BT_NO_PAGE)
        number = append_page(tree);
    else
        tree->first_free = tree->pages[number]->next;
    page = tree->pages[number];
    page->kind = kind;
    page->count = 0;
    page->next = BT_NO_PAGE;
    return number;
}

void bt_page_free(bt_tree *tree, bt_pageno number)
{
    bt_page *page = bt_page_edit(tree, number);

    page->kind = BT_FREE;
    page->next = tree->first_free;
    tree->first_free = number;
}

void bt_put_key(bt_page *page, int slot, bt_key key)
{
    memmove(page->keys + slot + 1, page->keys + slot, (page->count - slot) * sizeof key);
    page->keys[slot] = key;
    page->count++;
}

void bt_put_child(bt_page *page, int slot, bt_pageno child)
{
    memmove(page->children + slot + 1, page->children + slot,
            (page->count + 1 - slot) * sizeof child);
    page->children[slot] = child;
}
