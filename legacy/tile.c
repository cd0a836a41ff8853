/* The tree and the commands that change it. */
#include <stdlib.h>

#include "tile.h"

struct tile_node *tile_node_new(enum tile_kind kind, int id)
{
    struct tile_node *node = calloc(1, sizeof *node);

    if (!node)
        abort();
    node->kind = kind;
    node->id = id;
    return node;
}

void tile_node_free(struct tile_node *node)
{
    struct tile_node *child, *next;

    for (child = node->first; child; child = next) {
        next = child->next;
        tile_node_free(child);
    }
    free(node);
}

/* Returns the link in parent's recent list that points at node, or for NULL, the list's end. */
static struct tile_node **recent_link(struct tile_node *parent, struct tile_node *node)
{
    struct tile_node **link = &parent->recent;

    while (*link != node)
        link = &(*link)->older;
    return link;
}

void tile_attach(struct tile_node *parent, struct tile_node *node, struct tile_node *before)
{
    node->parent = parent;
    node->next = before;
    node->prev = before ? before->prev : parent->last;
    *(node->prev ? &node->prev->next : &parent->first) = node;
    *(node->next ? &node->next->prev : &parent->last) = node;

    node->older = NULL;
    *recent_link(parent, NULL) = node;
}

static void detach(struct tile_node *node)
{
    struct tile_node *parent = node->parent;

    *(node->prev ? &node->prev->next : &parent->first) = node->next;
    *(node->next ? &node->next->prev : &parent->last) = node->prev;
    *recent_link(parent, node) = node->older;
    node->parent = node->prev = node->next = node->older = NULL;
}

void tile_raise(struct tile_node *node)
{
    *recent_link(node->parent, node) = node->older;
    node->older = node->parent->recent;
    node->parent->recent = node;
}

/* Focus isn't stored. It's wherever the recent lists lead from the root. */
static void set_focus(struct tile_node *node)
{
    for (; node->parent; node = node->parent)
        tile_raise(node);
}

struct tile_node *tile_focused(const struct tile_core *core)
{
    struct tile_node *node = core->root;

    while (node && node->kind != TILE_WINDOW)
        node = node->recent;
    return node;
}

void tile_init(struct tile_core *core)
{
    core->root = tile_node_new(TILE_ROW, 0);
}

void tile_destroy(struct tile_core *core)
{
    tile_node_free(core->root);
}

static int has_window(const struct tile_node *node, int id)
{
    const struct tile_node *child;

    for (child = node->first; child; child = child->next)
        if (has_window(child, id))
            return 1;
    return node->kind == TILE_WINDOW && node->id == id;
}

void tile_open(struct tile_core *core)
{
    struct tile_node *focused = tile_focused(core), *win;
    int id = 1;

    while (has_window(core->root, id))
        id++;
    win = tile_node_new(TILE_WINDOW, id);
    if (focused)
        tile_attach(focused->parent, win, focused->next);
    else
        tile_attach(core->root, win, NULL);
    set_focus(win);
}

void tile_split(struct tile_core *core, enum tile_kind kind)
{
    struct tile_node *win = tile_focused(core), *group;

    if (!win)
        return;
    if (!win->prev && !win->next) {
        win->parent->kind = kind;
        return;
    }
    group = tile_node_new(kind, 0);
    tile_attach(win->parent, group, win);
    detach(win);
    tile_attach(group, win, NULL);
    set_focus(win);
}

static int forward(enum tile_dir dir)
{
    return dir == TILE_RIGHT || dir == TILE_DOWN;
}

static enum tile_kind split_kind(enum tile_dir dir)
{
    return dir == TILE_UP || dir == TILE_DOWN ? TILE_COLUMN : TILE_ROW;
}

/* Tabs run from left to right, like a row. */
static int runs_along(const struct tile_node *group, enum tile_dir dir)
{
    return (group->kind == TILE_TABS ? TILE_ROW : group->kind) == split_kind(dir);
}

static struct tile_node *sibling(const struct tile_node *node, enum tile_dir dir)
{
    if (!runs_along(node->parent, dir))
        return NULL;
    return forward(dir) ? node->next : node->prev;
}

void tile_focus(struct tile_core *core, enum tile_dir dir)
{
    struct tile_node *node, *target;

    for (node = tile_focused(core); node && node->parent; node = node->parent) {
        if ((target = sibling(node, dir))) {
            set_focus(target);
            return;
        }
    }
}

/*
 * Frees the empty groups below this one, and replaces each group of one by its child.
 *
 * Kept fault: that child goes to the end of the recent list, and not where its group was.
 */
static void prune(struct tile_node *group)
{
    struct tile_node *child, *next, *only;

    for (child = group->first; child; child = next) {
        next = child->next;
        if (child->kind == TILE_WINDOW)
            continue;
        prune(child);
        if (child->first != child->last)
            continue;
        if ((only = child->first)) {
            detach(only);
            tile_attach(group, only, child);
        }
        detach(child);
        tile_node_free(child);
    }
}

static void cleanup(struct tile_core *core)
{
    struct tile_node *only;

    prune(core->root);
    only = core->root->first;
    if (only && !only->next && only->kind != TILE_WINDOW) {
        detach(only);
        tile_node_free(core->root);
        core->root = only;
    }
}

void tile_close(struct tile_core *core)
{
    struct tile_node *node = tile_focused(core), *heir;

    if (!node)
        return;

    /* Take along the groups that hold nothing else, so that the recent lists lead to a window. */
    while (node->parent != core->root && !node->prev && !node->next)
        node = node->parent;
    detach(node);
    tile_node_free(node);

    heir = tile_focused(core);
    cleanup(core);
    if (heir)
        set_focus(heir);
}

static void put_beside(struct tile_node *win, struct tile_node *anchor, int after)
{
    detach(win);
    tile_attach(anchor->parent, win, after ? anchor->next : anchor);
}

/* Moves a window that has no sibling that way out of its group. */
static void move_out(struct tile_core *core, struct tile_node *win, enum tile_dir dir)
{
    struct tile_node *group = win->parent;

    while (group->parent && !runs_along(group->parent, dir))
        group = group->parent;
    if (!group->parent) {
        if (group->kind == split_kind(dir))
            return; /* It already has that whole edge of the screen. */
        core->root = tile_node_new(split_kind(dir), 0);
        tile_attach(core->root, group, NULL);
    }
    put_beside(win, group, forward(dir));
}

/* Kept fault: the groups that the window leaves stay as recent as it made them. */
void tile_move(struct tile_core *core, enum tile_dir dir)
{
    struct tile_node *win = tile_focused(core), *target;

    if (!win)
        return;
    target = sibling(win, dir);
    if (!target)
        move_out(core, win, dir);
    else if (target->kind == TILE_WINDOW)
        put_beside(win, target, forward(dir));
    else if (runs_along(target, dir))
        put_beside(win, forward(dir) ? target->first : target->last, !forward(dir));
    else
        put_beside(win, target->recent, 1);
    cleanup(core);
    set_focus(win);
}
