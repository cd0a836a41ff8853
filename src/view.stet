// What one core shows, and the tree behind it.
import ./desktop { Desktop }
import ./legacy { OldCore }
import ./outline { Outline }
import ./screen { Extent, Screen }

// A View can only be made from a core, so its two parts always belong together.
pub type View { pub readonly screen: Screen, pub readonly outline: Outline }

pub fn View.of_old(edit core: OldCore, extent: Extent) -> View {
  View { screen: core.screen(extent), outline: core.outline() }
}

pub fn View.of_new(core: Desktop, extent: Extent) -> View {
  View { screen: core.screen(extent), outline: core.outline() }
}
