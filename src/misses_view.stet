// The screen that lists the abbreviations that she missed in the run that's being reviewed.
import extra/term_ui as ui
import extra/tui { Style }
import ./app { App }
import ./look
import ./misses { Missed }

const columns = [
  ui.TableColumn { title: "Short", width: :at_most(16) },
  ui.TableColumn { title: "Stands for" },
  ui.TableColumn { title: "Missed", width: :fixed(8), align: :right },
  ui.TableColumn { title: "Keys", width: :fixed(8), align: :right },
]

pub fn show(edit state: App) {
  :misses(selected) = edit state.screen else return
  missed = state.open_review?.missed else panic("she came here from a review")
  ui.panel("Short forms that you missed", height: :fill, padding: (1, 0), () => {
    selected = ui.table_list(
      "misses",
      columns,
      missed.size,
      selected,
      (row, column) => cell(missed[row], column),
    )
  })

  if ui.is_pressed(:char('d'), help: "drill these") {
    state.start_drill(missed.map(row => row.entry), ui.elapsed())
  }

  if ui.is_pressed(:escape, help: "back") { state.go_back() }
}

fn cell(missed: Missed, column: Size) {
  (text, style) = match column {
    0 => (missed.entry.short, look.strong)
    1 => (missed.entry.long, Style {})
    2 => ("{missed.times}×", Style {})
    else => (missed.keys.with_commas(), Style {})
  }

  ui.label(text, style: style, align: columns[column].align)
}
