// All that the page saves goes through here, and its slots only read. A slot's own save would mark
// this build as the newest, and Stet then stops older tabs from saving a log that isn't in their
// form.
import widgets/toasts

// The keys whose latest save failed.
var failed = Set<Text>()

// Returns false if the storage is full or refused.
pub fn save(key: Str, text: Str) -> Bool {
  is_saved = Storage.set(:local, key, text)
  if is_saved { _ = @failed.swap_remove(key) } else { report_failure(key) }
  if @failed.is_empty() { warn.stop() }
  is_saved
}

// Copies the text that's under a key to "KEY.unread", or else "KEY.unread.2" and so on, unless one
// of those has it already. Returns false if it couldn't be kept.
pub fn set_aside(key: Str) -> Bool {
  text = Storage.get(:local, key) else return true
  var aside = "{key}.unread", number = 1
  while Storage.get(:local, aside) is some(other) {
    if other == text { return true }
    number += 1
    aside = "{key}.unread.{number}"
  }

  is_kept = Storage.set(:local, aside, text)
  if not is_kept { report_failure(key) }
  is_kept
}

fn report_failure(key: Str) {
  _ = @failed.add(key)
  warn()
}

action warn() {
  skip if running

  notice = "Your changes couldn't be saved on this device."
  _ = await toasts.show_with_button(notice, "OK", kind: :error, duration: 0s)
}
