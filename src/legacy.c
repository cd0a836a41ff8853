// The C side of legacy.stet. It only converts between Stet's types and the old core's.
// files: legacy
// cc: -Ilegacy legacy/tile.c legacy/arrange.c
#include <stdlib.h>
#include "stet.h"
#include "tile.h"

struct OldCore {
  struct tile_core core;
};

static OldCore *legacy_OldCore_empty(void) {
  OldCore *self = malloc(sizeof *self);
  if (!self) abort();
  tile_init(&self->core);
  return self;
}

static void legacy_free_OldCore(OldCore *self) {
  tile_destroy(&self->core);
  free(self);
}

static void legacy_OldCore_press(OldCore *self, KeystrokeList keys) {
  struct tile_core *core = &self->core;
  for (size_t i = 0; i < keys.size; i++) {
    switch (keys.data[i]) {
      case Keystroke_open: tile_open(core); break;
      case Keystroke_split_row: tile_split(core, TILE_ROW); break;
      case Keystroke_split_column: tile_split(core, TILE_COLUMN); break;
      case Keystroke_split_tabs: tile_split(core, TILE_TABS); break;
      case Keystroke_focus_left: tile_focus(core, TILE_LEFT); break;
      case Keystroke_focus_down: tile_focus(core, TILE_DOWN); break;
      case Keystroke_focus_up: tile_focus(core, TILE_UP); break;
      case Keystroke_focus_right: tile_focus(core, TILE_RIGHT); break;
      case Keystroke_move_left: tile_move(core, TILE_LEFT); break;
      case Keystroke_move_down: tile_move(core, TILE_DOWN); break;
      case Keystroke_move_up: tile_move(core, TILE_UP); break;
      case Keystroke_move_right: tile_move(core, TILE_RIGHT); break;
      case Keystroke_close: tile_close(core); break;
    }
  }
}

static Layout layout_of(const struct tile_node *group) {
  switch (group->kind) {
    case TILE_ROW: return Layout_row;
    case TILE_COLUMN: return Layout_column;
    case TILE_TABS: return Layout_tabs;
    default: abort();
  }
}

static int64_t position_of(const struct tile_node *node) {
  int64_t position = 0;
  for (; node->prev; node = node->prev) position++;
  return position;
}

// Adds the groups inside this one and then the group itself, and returns its position.
static int64_t add_entries(EntryList *groups, const struct tile_node *group) {
  Entry entry = {.layout = layout_of(group)};
  for (const struct tile_node *child = group->first; child; child = child->next) {
    if (child->kind == TILE_WINDOW) {
      stet_push(&entry.members, (Member){.kind = Member_window, .window = child->id});
    } else {
      stet_push(&entry.members, (Member){.kind = Member_group, .group = add_entries(groups, child)});
    }
  }
  for (const struct tile_node *child = group->recent; child; child = child->older) {
    stet_push(&entry.recent, position_of(child));
  }
  stet_push(groups, entry);
  return groups->size - 1;
}

static Outline legacy_OldCore_outline(OldCore *self) {
  Outline outline = {0};
  add_entries(&outline.groups, self->core.root);
  return outline;
}

static void add_panes(PaneList *panes, const struct tile_node *node, const struct tile_node *focused) {
  if (node->kind == TILE_WINDOW) {
    stet_push(panes, (Pane){
      .window = node->id,
      .rect = {.x = node->rect.x, .y = node->rect.y, .width = node->rect.w, .height = node->rect.h},
      .is_visible = node->visible,
      .has_focus = node == focused,
    });
  }
  for (const struct tile_node *child = node->first; child; child = child->next) {
    add_panes(panes, child, focused);
  }
}

static PaneList panes_of(struct tile_core *core, Extent extent) {
  PaneList panes = {0};
  tile_arrange(core->root, (struct tile_rect){.w = extent.width, .h = extent.height}, true);
  add_panes(&panes, core->root, tile_focused(core));
  return panes;
}

static PaneList legacy_OldCore_panes(OldCore *self, Extent extent) {
  return panes_of(&self->core, extent);
}

// The types in outline.stet keep all of these positions in range.
static struct tile_node *group_at(Outline outline, size_t position) {
  static const enum tile_kind kinds[] = {
    [Layout_row] = TILE_ROW, [Layout_column] = TILE_COLUMN, [Layout_tabs] = TILE_TABS,
  };
  Entry entry = outline.groups.data[position];
  struct tile_node *group = tile_node_new(kinds[entry.layout], 0);
  struct tile_node **children = stet_allocate(entry.members.size * sizeof *children);
  for (size_t i = 0; i < entry.members.size; i++) {
    Member member = entry.members.data[i];
    children[i] = member.kind == Member_window ? tile_node_new(TILE_WINDOW, member.window)
                                               : group_at(outline, member.group);
    tile_attach(group, children[i], NULL);
  }
  for (size_t i = entry.recent.size; i > 0; i--) tile_raise(children[entry.recent.data[i - 1]]);
  return group;
}

static struct tile_node *tree_of(Outline outline) { return group_at(outline, outline.groups.size - 1); }

static OldCore *legacy_OldCore_from_outline(Outline outline) {
  OldCore *self = malloc(sizeof *self);
  if (!self) abort();
  self->core.root = tree_of(outline);
  return self;
}

static Preview legacy_preview(Outline outline, KeystrokeList keys, Extent extent) {
  OldCore old = {.core = {.root = tree_of(outline)}};
  legacy_OldCore_press(&old, keys);
  Preview preview = {.outline = legacy_OldCore_outline(&old), .panes = panes_of(&old.core, extent)};
  tile_destroy(&old.core);
  return preview;
}

static PaneList legacy_arrange(Outline outline, Extent extent) {
  struct tile_core core = {.root = tree_of(outline)};
  PaneList panes = panes_of(&core, extent);
  tile_destroy(&core);
  return panes;
}
