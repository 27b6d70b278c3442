// The screen that lists her abbreviations, where she can add and delete them.
import extra/term_ui as ui
import ./app { App, Form }
import ./book { Book, Entry, Refusal }
import ./list_file
import ./look
import ./saved_list { Problem }

const columns = [
  ui.TableColumn { title: "Short", width: :at_most(16) },
  ui.TableColumn { title: "Stands for" },
  ui.TableColumn { title: "", width: :fit },
]

pub fn show(edit state: App, list_path: Path) {
  :list(shown) = state.screen else return
  var browsing = shown
  entries = state.book.entries()
  ui.panel("Your abbreviations", height: :fill, padding: (1, 0), () => {
    if entries.is_empty() {
      return ui.text(
        "You have no abbreviations yet. Add one, or caption the talk to get proposals."
      )
    }

    browsing.selected = ui.table_list(
      "entries",
      columns,
      entries.size,
      browsing.selected,
      (row, column) => {
        entry = entries[row]
        match column {
          0 => ui.label(entry.short, style: look.strong)
          1 => ui.label(entry.long)
          else => {
            is_clash = state.talk.has_spelling(entry.short)
            ui.label(if is_clash { "a word in this talk" } else { "" }, style: look.warning)
          }
        }
      },
    )
  })

  if browsing.dialog is none { look.show_problem(browsing.problem) }
  if ui.is_pressed(:char('a'), help: "add") { browsing.dialog = :adding(Form {}) }
  if entries.get(browsing.selected) is some(entry) and ui.is_pressed(:char('x'), help: "delete") {
    browsing.dialog = :deleting(entry)
  }

  if edit browsing.dialog is some(dialog) {
    is_closed = match edit dialog {
      :adding(form) => add_dialog(edit form, edit state.book, edit browsing.problem, list_path)
      :deleting(entry) => delete_dialog(entry, edit state.book, edit browsing.problem, list_path)
    }

    if is_closed {
      if dialog is :adding(_) and state.book.long_forms.size > entries.size {
        browsing.selected = state.book.long_forms.size - 1
      }

      browsing.dialog = none
      browsing.problem = none
    }
  }

  state.screen = :list(browsing)
  if entries.get(browsing.selected) is some(entry) {
    if ui.is_pressed(:enter, help: "drill this one") { state.start_drill([entry], ui.elapsed()) }
    if ui.is_pressed(:char('d'), help: "drill all") { state.start_drill(entries, ui.elapsed()) }
  }

  if ui.is_pressed(:escape, help: "back") { state.go_home() }
}

// Each dialog returns true when it closes.
fn add_dialog(edit form: Form, edit book: Book, edit problem: Problem?, list_path: Path) -> Bool {
  var is_closed = false
  ui.dialog("add", "New abbreviation", () => {
    ui.label("Short form", style: look.muted)
    if ui.text_input("short", edit form.short, placeholder: "cm") { ui.focus("long") }
    ui.label("Stands for", style: look.muted)
    if ui.text_input("long", edit form.long, placeholder: "cell membrane") {
      problem = saved_list.try_change(edit book, () => {
        // The form shows her short form, so the message needn't name it.
        list_file.add(list_path, [Entry.new(form.short, form.long)]) catch list_file.Taken(_) {
          fail Refusal.taken
        }
      })

      is_closed = problem is none
    }

    look.show_problem(problem)
    ui.label("enter save  tab other field  escape cancel", style: look.muted)
    if ui.is_pressed(:escape) { is_closed = true }
  })

  is_closed
}

fn delete_dialog(entry: Entry, edit book: Book, edit problem: Problem?, list_path: Path) -> Bool {
  var is_closed = false
  ui.dialog("delete", "Delete this abbreviation?", () => {
    ui.text("{entry.short} = {entry.long}")
    if ui.is_pressed(:char('y'), help: "delete") {
      problem = saved_list.try_change(edit book, () => list_file.remove(list_path, entry))
      is_closed = problem is none
    }

    if ui.is_pressed(:escape, help: "keep") { is_closed = true }
    look.show_problem(problem)
    ui.key_help()
  })

  is_closed
}
