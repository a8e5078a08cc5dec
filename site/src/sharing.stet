// Puts a link on the clipboard.
import widgets/toasts

// `sight` is what the link shows, as in "replay".
pub fn copy_link(link: Str, sight: Str) {
  if await Clipboard.write(link) {
    toasts.show("Copied. Whoever opens the link sees this same {sight}.", kind: :success)
  } else {
    toasts.show("The link couldn't be copied. It's this page's address.", kind: :error)
  }
}
