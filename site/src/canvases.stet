// A browser wipes all of its canvases when its graphics restart, even those that are off the page.
import browser

// Each canvas has this as its key, so that it's then replaced, and everything is painted afresh.
pub var wipes = 0

task count_wipes {
  document.on_contextrestored(_ => @wipes += 1, capture: true)

  // The listener lasts only as long as its task.
  await until false
}
