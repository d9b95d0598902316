// Tells the player when the browser refuses to read their saves.
import widgets/toasts
import ../album

pub view Warnings() {
  // This stays even if a later read works, since only a reload brings the feathers to the fan.
  task warn_of_refused_read {
    run while album.is_unavailable

    toasts.show(
      "Your saved feathers couldn't be read. A reload may bring them back.",
      kind: :error,
      duration: 0s,
    )
  }

  <toasts.ToastList/>
}
