// The screen that lists the passages, where she can see what she dropped and play one again.
import extra/term_ui as ui
import extra/tui { Run, Style }
import ./app { App, Picking }
import ./look
import ./progress { Progress }
import ./saved_list
import ./talk { Stretch, Talk }

const columns = [
  ui.TableColumn { title: "No.", width: :fixed(7), align: :right },
  ui.TableColumn { title: "Begins" },
  ui.TableColumn { title: "Caught", width: :fixed(7), align: :right },
  ui.TableColumn { title: "Dropped", width: :fixed(8), align: :right },
]

// The list keeps room for its border, its heading and three rows, however long the passage is.
const min_list_rows = 6

pub fn show(edit state: App, list_path: Path) {
  :passages(picking) = edit state.screen else return
  (talk, progress) = (state.talk, state.progress)
  ui.with_size((width, height) => {
    ui.panel("Passages", height: :fill, padding: (1, 0), () => {
      picking.select(
        ui.table_list(
          "passages",
          columns,
          progress.passages.size,
          picking.selected,
          (row, column) => cell(talk.value, progress.value, row, column),
        )
      )
    })

    reader(edit picking, talk.value, progress.value, width, height)
  })

  passage = progress.passages[picking.selected]
  if ui.is_pressed(:char('w'), help: "most dropped") and progress.worst() is some(worst) {
    picking.select(worst)
  }

  if ui.is_pressed(:enter, help: "play") { play(edit state, passage, list_path) }
  if ui.is_pressed(:char('f'), help: "play from here") {
    play(edit state, Stretch { first: passage.first, end: talk.words.size }, list_path)
  }

  if ui.is_pressed(:escape, help: "back") { state.go_back() }
}

fn play(edit state: App, played: Stretch, list_path: Path) {
  // A run shows no problem, and its review reads the file again.
  _ = saved_list.reload(edit state.book, list_path)
  state.start(played, ui.elapsed())
}

fn cell(talk: Talk, progress: Progress, row: Size, column: Size) {
  passage = progress.passages[row]
  (caught, dropped) = (progress.count(:caught, passage), progress.count(:dropped, passage))
  if column >= 2 and caught + dropped == 0 { return ui.label("") }

  extent = talk.extent(passage)
  (text, style) = match column {
    0 => ("{row + 1}", look.strong)
    1 => (look.flattened(talk.chars[extent.start..extent.end]), Style {})
    2 => ("{caught}", look.good)
    else => ("{dropped}", if dropped > 0 { look.bad } else { Style {} })
  }

  ui.label(text, style: style, align: columns[column].align)
}

// The selected passage has half of the screen, or more if it needs it. If that's still too little,
// it's shown a page at a time.
fn reader(edit picking: Picking, talk: Talk, progress: Progress, width: Size, height: Size) {
  runs = marked(talk, progress, progress.passages[picking.selected])

  // The panel's border and padding take four columns and two rows.
  rows = tui.wrap(runs, max(width - 4, 1))
  room = max(min(max(rows.size, height / 2 - 2), height - min_list_rows - 2), 1)
  pages = rows.chunks(room).list()

  // There may be fewer pages than there were, if the terminal has grown.
  page = min(picking.page, pages.size - 1)
  place = if pages.size > 1 { ", page {page + 1} of {pages.size}" } else { "" }
  ui.panel(
    "Passage {picking.selected + 1}{place} (× marks a dropped word)",
    padding: (1, 0),
    () => {
      ui.canvas(height: :fixed(room), (edit frame) => {
        for index, row in pages[page] { frame.put_row(0, index, row) }
      })
    },
  )

  if pages.size > 1 {
    if ui.is_pressed(:right, help: "read on") { picking.page = (page + 1) % pages.size }
    if ui.is_pressed(:left) { picking.page = (page + pages.size - 1) % pages.size }
  }
}

fn marked(talk: Talk, progress: Progress, passage: Stretch) -> List<Run> {
  extent = talk.extent(passage)
  var runs = List<Run>(), shown = extent.start
  for index in passage.first..passage.end {
    if progress.results[index] != :dropped { continue }
    span = talk.words[index].span
    runs.push(Run { text: look.flattened(talk.chars[shown..span.start]) })
    runs.push(Run { text: "×{talk.text(span)}", style: Style { ..look.bad, underline: true } })
    shown = span.end
  }

  runs.push(Run { text: look.flattened(talk.chars[shown..extent.end]) })
  runs
}
