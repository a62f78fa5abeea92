// The lines that tie a note to the cards beside it. CSS anchors place them, so nothing is measured.

// The links whose card the pointer is on, or the one link that it's on.
pub var lit: List<Int> = []

pub fn light(links: [Int]) { @lit = links }

// Its parent names the anchors at its left and right ends, in --from and --to. Both slopes are
// drawn, and the one that doesn't fit them has no height.
pub view Thread() {
  <div class="thread falling" aria-hidden="true">
    <svg viewBox="0 0 10 10" preserveAspectRatio="none"><path d="M0 0C6 0 4 10 10 10"/></svg>
  </div>
  <div class="thread rising" aria-hidden="true">
    <svg viewBox="0 0 10 10" preserveAspectRatio="none"><path d="M0 10C6 10 4 0 10 0"/></svg>
  </div>
}
