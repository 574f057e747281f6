import widgets/toasts

// Says why something wasn't done, where there's no form to say it in. It stays for longer than
// other toasts, since there's more to read.
pub fn show_error(message: Str) { toasts.show(message, kind: :error, duration: 10s) }
