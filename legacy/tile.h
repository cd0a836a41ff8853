/* The older tiling core: a tree of splits and tab groups, each with a list of recent focus. */
#ifndef TILE_H
#define TILE_H

enum tile_kind { TILE_WINDOW, TILE_ROW, TILE_COLUMN, TILE_TABS };
enum tile_dir { TILE_LEFT, TILE_DOWN, TILE_UP, TILE_RIGHT };

struct tile_rect {
    int x, y, w, h;
};

struct tile_node {
    enum tile_kind kind;
    int id; /* Windows only. */

    struct tile_node *parent;
    struct tile_node *first, *last; /* The children, in screen order, */
    struct tile_node *prev, *next;  /* linked by these. */
    struct tile_node *recent;       /* The same children, last used first, */
    struct tile_node *older;        /* linked by this. */

    /* tile_arrange sets these. */
    struct tile_rect rect;
    int visible;
};

/* The root is always a group. It's the only one that may be empty. */
struct tile_core {
    struct tile_node *root;
};

/* Trees. Running out of memory aborts. */
struct tile_node *tile_node_new(enum tile_kind kind, int id);
void tile_node_free(struct tile_node *node);

/* Adds node to parent as its least recent child, in front of `before`, or last if that's NULL. */
void tile_attach(struct tile_node *parent, struct tile_node *node, struct tile_node *before);

/* Makes node its parent's most recent child. */
void tile_raise(struct tile_node *node);

/* Sets the rectangle of node and of everything in it. */
void tile_arrange(struct tile_node *node, struct tile_rect rect, int visible);

void tile_init(struct tile_core *core);
void tile_destroy(struct tile_core *core);

/* Returns NULL if no window is open. */
struct tile_node *tile_focused(const struct tile_core *core);

/* Commands. Only tile_open does anything on an empty screen. */
void tile_open(struct tile_core *core);
void tile_split(struct tile_core *core, enum tile_kind kind);
void tile_focus(struct tile_core *core, enum tile_dir dir);
void tile_move(struct tile_core *core, enum tile_dir dir);
void tile_close(struct tile_core *core);

#endif
