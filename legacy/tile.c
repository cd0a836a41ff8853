/* The tree and the commands that change it. */
#include <stdlib.h>

#include "tile.h"

struct tile_node *tile_node_new(enum tile_kind kind, int id)
{
    struct tile_node *node = calloc(1, sizeof *node);

    if (!node)
        abort();
    node->kind = kind;
    node->id = id;
    return node;
}

void tile_node_free(struct tile_node *node)
{
    struct tile_node *child, *next;

    for (child = node->first; child; child = next) {
        next = child->next;
        tile_node_free(child);
    }
    free(node);
}

/* Returns the link in parent's recent list that points at node, or for NULL, the list's end. */
static struct tile_node **recent_link(struct tile_node *parent, struct tile_node *node)
{
    struct tile_node **link = &parent->recent;

    while (*link != node)
        link = &(*link)->older;
    return link;
}

void tile_attach(struct tile_node *parent, struct tile_node *node, struct tile_node *before)
{
    node->parent = parent;
    node->next = before;
    node->prev = before ? before->prev : parent->last;
    *(node->prev ? &node->prev->next : &parent->first) = node;
    *(node->next ? &node->next->prev : &parent->last) = node;

    node->older = NULL;
    *recent_link(parent, NULL) = node;
}

static void detach(struct tile_node *node)
{
    struct tile_node *parent = node->parent;

    *(node->prev ? &node->prev->next : &parent->first) = node->next;
    *(node->next ? &node->next->prev : &parent->last) = node->prev;
    *recent_link(parent, node) = node->older;
    node->parent = node->prev = node->next = node->older = NULL;
}

void tile_raise(struct tile_node *node)
{
    *recent_link(node->parent, node) = node->older;
    node->older = node->parent->recent;
    node->parent->recent = node;
}

/* Focus isn't stored. It's wherever the recent lists lead from the root. */
static void set_focus(struct tile_node *node)
{
    for (; node->parent; node = node->parent)
        tile_raise(node);
}

struct tile_node *tile_focused(const struct tile_core *core)
{
    struct tile_node *node = core->root;

    while (node && node->kind != TILE_WINDOW)
        node = node->recent;
    return node;
}

void tile_init(struct tile_core *core)
{
    core->root = tile_node_new(TILE_ROW, 0);
}

void tile_destroy(struct tile_core *core)
{
    tile_node_free(core->root);
}

static int has_window(const struct tile_node *node, int id)
{
    const struct tile_node *child;

    for (child = node->first; child; child = child->next)
        if (has_window(child, id))
            return 1;
    return node->kind == TILE_WINDOW && node->id == id;
}

void tile_open(struct tile_core *core)
{
    struct tile_node *focused = tile_focused(core), *win;
    int id = 1;

    while (has_window(core->root, id))
        id++;
    win = tile_node_new(TILE_WINDOW, id);
    if (focused)
        tile_attach(focused->parent, win, focused->next);
    else
        tile_attach(core->root, win, NULL);
    set_focus(win);
}

void tile_split(struct tile_core *core, enum tile_kind kind)
{
    struct tile_node *win = tile_focused(core), *group;

    if (!win)
        return;
    if (!win->prev && !win->next) {
        win->parent->kind = kind;
        return;
    }
    group = tile_node_new(kind, 0);
    tile_attach(win->parent, group, win);
    detach(win);
    tile_attach(group, win, NULL);
    set_focus(win);
}
