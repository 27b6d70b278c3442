// The screen that lists her abbreviations, where she can add and delete them.
import io
import extra/term_ui as ui
import ./app { App, Form }
import ./book { Entry, Refusal }
import ./list_file
import ./look

const columns = [
  ui.TableColumn { title: "Short", width: :at_most(16) },
  ui.TableColumn { title: "Stands for" },
  ui.TableColumn { title: "", width: :fit },
]

pub fn show(edit state: App, list_path: Path) {
  :list(shown) = state.screen else return
  var browsing = shown
  entries = state.book.entries()
  ui.panel("Your abbreviations", height: :fill, padding: (1, 0), () => {
    if entries.is_empty() {
      return ui.text(
        "You have no abbreviations yet. Add one, or caption the talk to get proposals."
      )
    }

    browsing.selected = ui.table_list(
      "entries",
      columns,
      entries.size,
      browsing.selected,
      (row, column) => {
        entry = entries[row]
        match column {
          0 => ui.label(entry.short, style: look.strong)
          1 => ui.label(entry.long)
          else => {
            is_clash = not state.talk.starts_of(entry.short).is_empty()
            ui.label(if is_clash { "a word in this talk" } else { "" }, style: look.warning)
          }
        }
      },
    )
  })

  if browsing.dialog is none { show_problem(state) }
  if ui.is_pressed(:char('a'), help: "add") { browsing.dialog = :adding(Form {}) }
  if entries.get(browsing.selected) is some(entry) and ui.is_pressed(:char('x'), help: "delete") {
    browsing.dialog = :deleting(entry)
  }

  if edit browsing.dialog is some(dialog) {
    is_closed = match edit dialog {
      :adding(form) => add_dialog(edit state, edit form, list_path)
      :deleting(entry) => delete_dialog(edit state, entry, list_path)
    }

    if is_closed {
      if dialog is :adding(_) and state.book.long_forms.size > entries.size {
        browsing.selected = state.book.long_forms.size - 1
      }

      browsing.dialog = none
      state.problem = none
    }
  }

  state.screen = :list(browsing)
  if entries.get(browsing.selected) is some(entry) {
    if ui.is_pressed(:enter, help: "drill this one") { state.start_drill([entry], ui.elapsed()) }
    if ui.is_pressed(:char('d'), help: "drill all") { state.start_drill(entries, ui.elapsed()) }
  }

  if ui.is_pressed(:escape, help: "back") { state.go_home() }
}

// Each dialog returns true when it closes.
fn add_dialog(edit state: App, edit form: Form, list_path: Path) -> Bool {
  var is_closed = false
  ui.dialog("add", "New abbreviation", () => {
    ui.label("Short form", style: look.muted)
    if ui.text_input("short", edit form.short, placeholder: "cm") { ui.focus("long") }
    ui.label("Stands for", style: look.muted)
    if ui.text_input("long", edit form.long, placeholder: "cell membrane") {
      is_closed = try_change(edit state, () => {
        list_file.add(list_path, [Entry.new(form.short, form.long)])
      })
    }

    show_problem(state)
    ui.label("enter save  tab other field  escape cancel", style: look.muted)
    if ui.is_pressed(:escape) { is_closed = true }
  })

  is_closed
}

fn delete_dialog(edit state: App, entry: Entry, list_path: Path) -> Bool {
  var is_closed = false
  ui.dialog("delete", "Delete this abbreviation?", () => {
    ui.text("{entry.short} = {entry.long}")
    if ui.is_pressed(:char('y'), help: "delete") {
      is_closed = try_change(edit state, () => list_file.remove(list_path, entry))
    }

    if ui.is_pressed(:escape, help: "keep") { is_closed = true }
    show_problem(state)
    ui.key_help()
  })

  is_closed
}

// Takes up the list that `save` returns, or else notes why it failed. So what's on the screen has
// always been saved.
pub fn try_change(
  edit state: App,
  save: fn() -> book.Book fails Refusal | list_file.Taken | list_file.Damaged | io.Error,
) -> Bool {
  state.book = save() catch e {
    state.problem = match e {
      list_file.Taken(taken) => :taken(taken.short)
      Refusal(refusal) => :other("Not saved: {refusal.message}.")
      list_file.Damaged(damage) => :other("Not saved: your list has a mistake on {damage}.")
      io.Error(reason) => :other("Not saved: {reason}.")
    }

    return false
  }

  state.problem = none
  true
}

// She may have edited the file, or saved to it from another copy of the program. If it can't be
// read, she goes on with the list that she had.
pub fn reload(edit state: App, list_path: Path) {
  state.problem = none
  state.book = list_file.load(list_path) catch e {
    state.problem = :other("This is your list as it was, since its file can't be read: {e}.")
    return
  }
}

pub fn show_problem(state: App) {
  problem = state.problem else return
  message = match problem {
    // The review saves many at once, so it has to say which.
    :taken(short) if state.screen is :review(_) =>
      "Not saved: you already have the short form {short}."
    :taken(_) => "Not saved: {Refusal.taken.message}."
    :other(text) => text
  }

  ui.text(message, style: look.bad)
}
