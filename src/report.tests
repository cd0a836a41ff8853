fn screen_after(letters: Str) -> Screen {
  Pair.after(keyboard.parse(letters)).newer.screen(Extent { width: 8, height: 4 })
}

fn contrast(was: Str, now: Str) -> List<Text> {
  contrasts(Both { older: screen_after(was), newer: screen_after(now) })
}

test contrast {
  "oo", "oov"   => []
  "oo", "ooh"   => ["Focus used to be on window 2, and now it's on window 1."]
  "oto", "otoH" => ["The tabs are in another order."]
  "o", "otoh"   => ["Window 2 used to be closed, and now it's a hidden 8x4 at 0,0."]
}

expect contrast("oo", "ovo").has("Window 2 used to be 4x4 at 4,0, and now it's 8x2 at 0,2.")

test "windows that have no cells aren't called tabs" {
  var cores = Pair.after(keyboard.parse(each("oosoJxolo", "ovovoLxojo")))
  expect contrasts(cores.screens(Extent { width: 1, height: 1 }))
    == ["Windows that have no cells are in another order."]
}

test "tabs that have a single cell are still called tabs" {
  var cores = Pair.after(keyboard.parse("otosoLxolo"))
  expect contrasts(cores.screens(Extent { width: 1, height: 1 }))
    == ["The tabs are in another order."]
}

test "memories that differ behind the stars are told apart" {
  outlines = Pair.after(keyboard.parse("otosoL")).outlines()
  expect with_memory(outlines.older) == "tabs(1 2 *3), remembering 3 1 2"
  expect with_memory(outlines.newer) == "tabs(1 2 *3), remembering 3 2 1"
}
