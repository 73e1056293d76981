import page

// The size of an element on the screen. A drawing that's made to this size keeps its text legible
// on a phone, where one that's scaled down wouldn't.
pub helper measured(selector: Str) {
  pub var width = 800.0
  pub var height = 400.0

  task watch {
    await page.watch_rect(selector, found => {
      box = found else return
      @width = max(box.width, 200.0)
      @height = max(box.height, 60.0)
    })
  }
}
