// The screen for a drill.
import extra/term_ui as ui
import extra/tui { Run, Style }
import ./app { App }
import ./drill { Card, Drill, Feedback }
import ./keyboard
import ./look
import ./talk { Talk }

// How many characters of the talk may be shown on each side of a phrase.
const context_size = 24

pub fn show(edit state: App) {
  :drill(cards) = edit state.screen else return
  ui.row(gap: 2, () => {
    (done, total) = cards.progress()
    ui.label("Learned {cards.learned()} of {cards.card_count}", style: look.muted)
    ui.progress_bar(done, total, style: look.good)
  })

  ui.panel("Drill", height: :fill, gap: 1, padding: (2, 1), () => {
    if cards.card() is some(card) {
      question(card, cards, state.talk.value)
    } else {
      ui.text("All learned, with {cards.slips.with_noun("miss", "misses")}.", style: look.accent)
      ui.text("Now try the talk again, and use them at speed.")
    }

    if cards.feedback is some(feedback) { show_feedback(feedback) }
  })

  ui.on_event(event => {
    cards.press(keyboard.keystroke(event) else return false, state.book, ui.elapsed())
    true
  })

  if cards.card() is not none and ui.is_pressed(:tab, help: "show me") { cards.reveal_answer() }
  if ui.is_pressed(:escape, help: "leave") { state.go_back() }
}

fn question(card: Card, cards: Drill, talk: Talk) {
  ui.styled_text(in_context(card.entry.long, talk, cards.rounds_begun))
  ui.styled_text(
    if card.is_revealed {
      [
        Run { text: "Type " },
        Run { text: card.entry.short, style: look.accent },
        Run { text: ", then Space." },
      ]
    } else {
      [Run { text: "Type its short form, then Space." }]
    }
  )

  ui.label("> {Text.from_chars(cards.answer.chars)}_", style: look.strong)
}

// The phrase among the words that the speaker says around it, at a different place in each round.
fn in_context(phrase: Str, talk: Talk, round: Size) -> List<Run> {
  highlighted = Run { text: phrase, style: Style { ..look.accent, underline: true } }
  places = talk.places(phrase)
  if places.is_empty() { return [highlighted] }

  place = places[round % places.size]
  before = look.flattened(talk.chars[..place.start].last_items(context_size))
  after = look.flattened(talk.chars[place.end..].first_items(context_size))
  [
    Run { text: "…{before.cut(' ').1 else ""}", style: look.muted },
    highlighted,
    Run { text: "{after.cut_last(' ').0}…", style: look.muted },
  ]
}

fn show_feedback(feedback: Feedback) {
  match feedback {
    :right(phrase, time) => ui.text("Yes: {phrase}, in {look.seconds(time)}", style: look.good)
    :wrong(typed) => ui.text("No, it isn't {typed}.", style: look.bad)
  }
}
