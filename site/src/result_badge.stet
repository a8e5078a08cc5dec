// The verdict of a leak test, in a word.

pub view ResultBadge(is_sealed: Bool) {
  if is_sealed {
    <span class="badge success">"Sealed"</span>
  } else {
    <span class="badge danger">"Leaks"</span>
  }
}
