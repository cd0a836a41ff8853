// What the user sees: where each window is, and which one has focus.
import ./outline { Window }

// A terminal gives its size in 16 bits.
pub type Cells = Int where 0 <= it <= 65_535
pub data Extent { width: Cells, height: Cells }
pub data Rect { x: Cells, y: Cells, width: Cells, height: Cells }

// A window that's behind another tab isn't visible, and has the rectangle that it would be shown
// in.
pub data Pane { window: Window, rect: Rect, is_visible: Bool, has_focus: Bool }
