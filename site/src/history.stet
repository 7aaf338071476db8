// Back and Forward, after which the page starts afresh, as it does when its address is loaded.
import browser

// How many times either has led here. The page's views start over when this changes.
pub var returns = 0

task count_returns {
  window.on_popstate(_ => @returns += 1)

  // The browser may also bring back the whole page just as it was left for another.
  window.on_pageshow(shown => if shown.persisted { @returns += 1 })
}
