// The older layout core, which is in legacy/. legacy.c answers the port.
import ./keyboard { Keystroke }
import ./outline { Outline }
import ./screen { Extent, Pane, Screen }

pub foreign type OldCore

pub data Preview { outline: Outline, panes: List<Pane> }

pub port Legacy {
  OldCore.empty() -> OldCore
  OldCore.from_outline(outline: Outline) -> OldCore
  OldCore.press(edit self, keys: [Keystroke])
  OldCore.outline(self) readonly -> Outline

  // This edits the core because C stores each rectangle in its node.
  OldCore.panes(edit self, extent: Extent) -> List<Pane>

  // Does `from_outline`, `press`, `outline` and `panes` at once, since a call into the sandbox
  // costs more than any of them.
  preview(outline: Outline, keys: [Keystroke], extent: Extent) readonly -> Preview

  // The old rectangle calculation by itself, for a tree that the old core didn't build.
  arrange(outline: Outline, extent: Extent) readonly -> List<Pane>
}

// The open windows come from this core's own tree, since the two cores close different ones once
// their focus differs.
pub fn OldCore.screen(edit self, extent: Extent) -> Screen {
  Screen.checked(extent, @panes(extent), @outline().windows())
}
