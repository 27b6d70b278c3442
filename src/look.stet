// The styles and wording that the screens share.
import extra/term_ui as ui
import extra/tui { Style }
import ./saved_list { Problem }

pub const strong = Style { bold: true }
pub const muted = Style { dim: true }
pub const accent = Style { color: :cyan, bold: true }
pub const good = Style { color: :green }
pub const warning = Style { color: :yellow }
pub const bad = Style { color: :red }

pub fn show_problem(problem: Problem?) {
  if problem is some(shown) { ui.text(shown.message(), style: bad) }
}

// Such as 2:05.
pub fn minutes(time: Duration) -> Text {
  "{time.seconds() / 60}:{(time.seconds() % 60).zero_pad(2)}"
}

// Such as 1.5 s.
pub fn seconds(time: Duration) -> Text { "{time.float_seconds().to_fixed(1)} s" }

pub fn percent(part: Int, whole: Int) -> Text {
  if whole == 0 { "0%" } else { "{(part * 100 + whole / 2) / whole}%" }
}

// The talk's text on one line.
pub fn flattened(chars: [Char]) -> Text { Text.from_chars(chars).replace("\n", " ") }

expect minutes(125900ms) == "2:05" and seconds(1540ms) == "1.5 s"
expect percent(2, 3) == "67%" and percent(0, 0) == "0%"
