// The looks that the screens share.
import extra/tui { Style }
import ./findings
import ./stance { Stance }

pub const plain = Style {}
pub const muted = Style { dim: true }
pub const heading = Style { bold: true }
pub const in_the_air = Style { color: :cyan }
pub const good = Style { color: :green }
pub const caution = Style { color: :yellow, bold: true }
pub const bad = Style { color: :red, bold: true }

pub fn of_balance(stance: Stance) -> Style {
  if findings.is_barely_balanced(stance) {
    caution
  } else if stance.is_balanced() {
    good
  } else {
    bad
  }
}

pub fn foot_mark(is_grounded: Bool) -> Str {
  if is_grounded { "●" } else { "○" }
}

// The first line to show of `count`, when there's room for some, so that `selected` is in view.
pub fn first_in_view(selected: Int, count: Int, room: Int) -> Int {
  max(min(selected - room / 2, count - room), 0)
}

// While a number is being typed, as much of it as fits takes the place of the selected cell's text.
pub fn selected_text(text: Str, typed: Str) -> Text {
  if typed.is_empty() { text } else { typed.last_bytes(text.size).pad_start(text.size) }
}
