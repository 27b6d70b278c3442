// The frame around every screen, and the home screen.
import extra/term_ui as ui
import extra/tui { Run }
import ./app { App }
import ./drill_view
import ./list_view
import ./live_view
import ./look
import ./misses_view
import ./passages_view
import ./review_view
import ./saved_list
import ./score
import ./speech

// This runs again after every key or timer, so the state is only changed inside a handler.
pub fn show(edit state: App, list_path: Path) {
  ui.column(height: :fill, padding: (1, 0), () => {
    ui.styled_text(
      runs: [
        Run { text: "Keep Up With the Speaker", style: look.accent },
        Run { text: "  {state.title}", style: look.muted },
      ],
      wraps: false,
    )

    match state.screen {
      :home => home(edit state, list_path)
      :live(_) => live_view.show(edit state, list_path)
      :review(_) => review_view.show(edit state, list_path)
      :drill(_) => drill_view.show(edit state)
      :list(_) => list_view.show(edit state, list_path)
      :passages(_) => passages_view.show(edit state, list_path)
      :misses(_) => misses_view.show(edit state)
    }

    ui.key_help()
  })
}

fn home(edit state: App, list_path: Path) {
  talk = state.talk.value
  ui.panel("Ready when you are", height: :fill, gap: 1, padding: (2, 1), () => {
    ui.column(() => {
      length = look.minutes(speech.length(talk.whole(), state.speed))
      fact("Talk", "{talk.words.size.with_noun("word", "words")}, lasting {length}")
      fact("Speed", "{state.speed} words a minute")
      fact("Your list", state.book.long_forms.size.with_noun("abbreviation", "abbreviations"))
    })

    ui.text(
      "The speaker's words appear in bursts, and fade after a few seconds. Type what you can."
        + " Capitals and punctuation don't count. A word is dropped if you skip it, misspell it or"
        + " fall {score.patience.seconds()} seconds behind."
    )

    ui.text(
      "Your abbreviations expand when you end the word. Backspace straight afterward undoes that."
    )

    clashes = state.clashes()
    if not clashes.is_empty() {
      ui.text(
        "Careful: these short forms are also words in this talk: {clashes.join(", ")}",
        style: look.warning,
      )
    }
  })

  if ui.is_pressed(:enter, help: "start") {
    // A run shows no problem, and its review reads the file again.
    _ = saved_list.reload(edit state.book, list_path)
    state.start(state.talk.whole(), ui.elapsed())
  }

  if ui.is_pressed(:left, help: "slower") { state.slow_down() }
  if ui.is_pressed(:right, help: "faster") { state.speed_up() }
  if ui.is_pressed(:char('p'), help: "passages") { state.open_passages() }
  if ui.is_pressed(:char('a'), help: "abbreviations") {
    problem = saved_list.reload(edit state.book, list_path)
    state.screen = :list(app.Browsing { problem })
  }

  if ui.is_pressed(:char('q'), help: "quit") { ui.quit() }
}

fn fact(name: Str, value: Str) {
  ui.row(() => {
    ui.label(name, style: look.muted, width: :fixed(12))
    ui.label(value, style: look.strong)
  })
}
