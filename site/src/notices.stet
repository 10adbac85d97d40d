// The notices that tell the player that something was refused, lost or not done.
import widgets/toasts

const time_to_read = 12s

pub fn error(text: Str) { toasts.show(text, kind: :error, duration: time_to_read) }

pub fn warn(text: Str) { toasts.show(text, kind: :warning, duration: time_to_read) }

// This one waits until it has gone, and it goes at once if its caller is stopped.
pub fn warn_until_stopped(text: Str) {
  _ = await toasts.show_with_button(text, "OK", kind: :warning, duration: time_to_read)
}

// A slot that can't be read gives its default, which would pass for a first visit.
pub helper damage_report(name: Str, is_unreadable: Bool) {
  task report {
    run while is_unreadable

    error("Your {name} couldn't be read.")
  }
}
