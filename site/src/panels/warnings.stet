// Tells the player when the browser refuses to read their saves, or to save.
import widgets/toasts
import ../album/album

pub view Warnings() {
  task warn_of_failed_save {
    run while album.has_failed

    await warn("Your changes couldn't be saved on this device.")
  }

  task watch_reads {
    run while album.is_unavailable

    warn_of_refused_read()
  }

  // This outlasts a later read that works, since only a reload brings the feathers to the fan.
  action warn_of_refused_read() {
    skip if running

    await warn("Your saved feathers couldn't be read. A reload may bring them back.")
  }

  <toasts.ToastList/>
}

// Only a toast with a button of its own goes when its caller is stopped. So these have one, and
// style.css hides the usual ×.
fn warn(words: Str) {
  _ = await toasts.show_with_button(words, "Dismiss", kind: :error, duration: 0s)
}
