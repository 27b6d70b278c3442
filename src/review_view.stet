// The screen after a run.
import unicode
import extra/term_ui as ui
import extra/tui { Run, Style }
import ./app { App }
import ./book { Refusal }
import ./drill { Drill }
import ./list_file
import ./look
import ./review { Choice, Draft, Review, RowRefusal }
import ./saved_list

const columns = [
  ui.TableColumn { title: "", width: :fixed(3) },
  ui.TableColumn { title: "Short" },
  ui.TableColumn { title: "Stands for" },
  ui.TableColumn { title: "Said", width: :fixed(6), align: :right },
  ui.TableColumn { title: "Keys saved", width: :fixed(11), align: :right },
  ui.TableColumn { title: "Time saved", width: :fixed(11), align: :right },
]

pub fn show(edit state: App, list_path: Path) {
  claim never uses files except [adopt_at_enter]

  :review(review) = edit state.screen else return
  if review.problem is none {
    ui.panel("How you did", padding: (1, 0), () => results(review, state.talk.chars.size))
  } else {
    // Twelve proposals fill 24 rows, so the border gives its two to the problem.
    ui.row(gap: 2, () => {
      ui.label("How you did", style: look.strong)
      ui.column(width: :fill, () => results(review, state.talk.chars.size))
    })
  }

  ui.panel("What cost you the most time", height: :fill, padding: (1, 0), () => {
    if review.choices.is_empty() {
      return ui.text("This talk repeats nothing more that's worth a short form.")
    }

    review.selected = ui.table_list(
      "proposals",
      columns_for(review.choices),
      review.choices.size,
      review.selected,
      (row, column) => cell(review.choices[row], column),
    )

    ui.label(
      "Each row counts only what it adds to your list and the rows above.",
      style: look.muted,
    )
    ui.label(
      "The {review.ticked().size} that you've ticked would save {keys(review.saved_by_ticked)}.",
      style: look.accent,
    )

    if ui.is_pressed(:char(' '), help: "tick") { review.toggle() }
    if ui.is_pressed(:char('a'), help: "all") { review.toggle_all() }
    if ui.is_pressed(:char('e'), help: "edit") {
      review.draft = Draft { short: review.choices[review.selected].proposal.entry.short }
    }
  })

  if review.draft.take() is some(draft) { review.draft = short_form_dialog(edit review, draft) }

  has_misses = not review.missed.is_empty()
  look.show_problem(review.problem)
  adopt_at_enter(edit state, list_path)
  if has_misses and ui.is_pressed(:char('m'), help: "misses") { state.step_to(:misses(0)) }
  if ui.is_pressed(:char('p'), help: "passages") { state.open_passages() }
  if ui.is_pressed(:escape, help: "leave") { state.go_home() }
}

fn adopt_at_enter(edit state: App, list_path: Path) {
  // Her list is written only when she adopts, and what's saved and drilled is what's ticked then.
  claim never uses files except [list_file.add]
  claim before list_file.add(_, saved) {
    last ui.is_pressed(key: :enter) returned true and last Review.ticked returned saved
  }

  claim before Drill.new(drilled, _, _) { list_file.add(entries: drilled) returned _ }

  :review(review) = edit state.screen else return
  ticked = review.ticked()
  if not ticked.is_empty() and ui.is_pressed(:enter, help: "adopt") {
    review.problem = saved_list.try_change(edit state.book, () => list_file.add(list_path, ticked))
    if review.problem is none { state.start_drill(ticked, ui.elapsed(), are_new: true) }
  }
}

// Returns none when it closes.
fn short_form_dialog(edit review: Review, take draft: Draft) -> Draft? {
  var is_closed = false
  ui.dialog("change", "Change the short form", width: :fixed(72), () => {
    ui.text(review.choices[review.selected].proposal.entry.long, style: look.strong)
    if ui.text_input("short", edit draft.short) { is_closed = try_change(edit review, edit draft) }
    if not draft.problem.is_empty() { ui.text(draft.problem, style: look.bad) }
    ui.label("enter change and tick  escape cancel", style: look.muted)
    if ui.is_pressed(:escape) { is_closed = true }
  })

  if is_closed { none } else { draft }
}

fn try_change(edit review: Review, edit draft: Draft) -> Bool {
  review.change_short(draft.short) catch e {
    draft.problem = match e {
      Refusal(refusal) => "Not changed: {refusal.message}."
      RowRefusal(refusal) => "Not changed: {refusal.message}."
    }

    return false
  }

  true
}

fn results(review: Review, talk_keys: Int) {
  gauges = review.gauges
  delay = if review.average_delay is some(time) { look.seconds(time) } else { "none" }
  ui.styled_text([
    Run {
      text: "Caught {gauges.caught} ({look.percent(gauges.caught, gauges.settled())})",
      style: look.good,
    },
    Run { text: "   Dropped {gauges.dropped}", style: look.bad },
    Run { text: "   Average delay {delay}" },
  ])

  ui.styled_text([Run { text: "Keys pressed {review.keys_pressed}   " }, misses_in(review)])

  saved = review.saved_already
  effect = if saved < 0 { "adds {keys(-saved)} to" } else { "saves {keys(saved)} of" }
  ui.text("Your list {effect} the {talk_keys.with_commas()} in the whole talk.")
}

fn misses_in(review: Review) -> Run {
  if review.missed.is_empty() {
    return Run { text: "You missed no short forms.", style: look.good }
  }

  times = review.missed.sum(row => row.times).with_noun("miss", "misses")
  cost = keys(review.missed.sum(row => row.keys))
  Run { text: "{times} cost you {cost}.", style: look.warning }
}

// A short form that she chose may be longer than any that's proposed.
fn columns_for(choices: [Choice]) -> List<ui.TableColumn> {
  widths = choices.map(choice => unicode.display_width(choice.proposal.entry.short))
  var fitted = copy columns[..]
  fitted[1].width = :fixed((widths.max() else 0).clamp(8, 16))
  fitted
}

fn cell(choice: Choice, column: Size) {
  proposal = choice.proposal
  (text, style) = match column {
    0 => (if choice.is_ticked { "[x]" } else { "[ ]" }, Style {})
    1 => (proposal.entry.short, look.strong)
    2 => (proposal.entry.long, Style {})
    3 => ("{proposal.times_said}×", Style {})
    4 => (proposal.keys_saved.with_commas(), Style {})
    else => (look.seconds(proposal.time_saved), Style {})
  }

  ui.label(text, style: style, align: columns[column].align)
}

fn keys(count: Int) -> Text { count.with_noun("key", "keys") }
