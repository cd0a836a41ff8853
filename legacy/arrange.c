/* The rectangle calculation. */
#include "tile.h"

/* Where part i of n begins. Neighbors share an edge, so rounding can't leave a gap. */
static int edge(int length, int i, int n)
{
    return (int)((long long)length * i / n);
}

void tile_arrange(struct tile_node *node, struct tile_rect rect, int visible)
{
    struct tile_node *child;
    int i = 0, n = 0;

    node->rect = rect;
    node->visible = visible;

    for (child = node->first; child; child = child->next)
        n++;

    for (child = node->first; child; child = child->next, i++) {
        struct tile_rect part = rect;

        if (node->kind == TILE_ROW) {
            part.x += edge(rect.w, i, n);
            part.w = edge(rect.w, i + 1, n) - edge(rect.w, i, n);
        } else if (node->kind == TILE_COLUMN) {
            part.y += edge(rect.h, i, n);
            part.h = edge(rect.h, i + 1, n) - edge(rect.h, i, n);
        }
        tile_arrange(child, part, visible && (node->kind != TILE_TABS || child == node->recent));
    }
}
