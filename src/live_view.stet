// The screen while the talk runs: the speaker's words, the gauges and the captions.
import extra/term_ui as ui
import extra/tui { Frame, Run, Style }
import ./app { App, Live }
import ./keyboard
import ./look
import ./practice { Practice }
import ./saved_list
import ./score
import ./speech
import ./talk { Talk }

const tick = 50ms
const speaker_rows = 4

// Only the end of the captions is wrapped. Its start moves in steps of this many characters, so
// that the rows seldom shift under the typist.
const wrap_step = 4000

pub fn show(edit state: App, list_path: Path) {
  :live(live) = edit state.screen else return
  if ui.every("clock", tick) { live.tick(ui.elapsed()) }

  length = speech.length(live.practice.played, state.speed)
  heard = live.practice.clock.clamp(0s, length)
  ui.row(gap: 2, () => {
    ui.label("{state.speed} words a minute", style: look.muted)
    ui.progress_bar(heard.ms(), length.ms(), style: look.muted)
    ui.label("{look.minutes(heard)} / {look.minutes(length)}", style: look.muted)
  })

  ui.panel("Speaker", padding: (1, 0), () => {
    ui.canvas(height: :fixed(speaker_rows), (edit frame) => {
      _ = put_last_rows(edit frame, speaker(state.talk.value, live))
    })
  })

  gauges(live.practice.gauges())
  ui.panel("Your captions", padding: (1, 0), () => {
    ui.canvas((edit frame) => draw_captions(edit frame, live.practice.editor.chars))
  })

  ui.on_event(event => {
    key = keyboard.keystroke(event) else return false
    live.tick(ui.elapsed())
    if not live.is_paused { live.practice.press(key, state.book) }
    true
  })

  if ui.is_pressed(:escape, help: if live.is_paused { "carry on" } else { "pause" }) {
    live.tick(ui.elapsed())
    live.is_paused = not live.is_paused
  }

  // It takes a key that typing doesn't use to leave, so that her last words can't act as commands.
  if (live.is_paused or live.practice.is_over())
      and ui.is_pressed(:tab, help: "finish and review") {
    had = state.book
    problem = saved_list.reload(edit state.book, list_path)
    state.finish_run(had, problem)
  }
}

fn speaker(talk: Talk, live: Live) -> List<Run> {
  practice = live.practice
  if live.is_paused { return [Run { text: "Paused.", style: look.warning }] }
  if practice.is_over() {
    what = if practice.played.end == talk.words.size { "talk" } else { "passage" }
    return [
      Run { text: "That's the end of the {what}. Press Tab for your review.", style: look.accent },
    ]
  }

  cues = practice.cues.value
  spoken = practice.gauges().spoken()
  if spoken == 0 {
    left = (-practice.clock).round_up(1s).seconds()
    return [Run { text: "Hands on the keys: {left}", style: look.accent }]
  }

  var runs = List<Run>()
  first = cues.partition_point(cue => cue.burst + speaker_rows <= cues[spoken - 1].burst)
  for index in first..spoken {
    if index > first and cues[index].burst != cues[index - 1].burst {
      runs.push(Run { text: "\n" })
    }

    runs.push(spoken_word(talk, practice, index))
  }

  runs
}

// A word that has faded leaves marks that show what became of it, with or without color.
fn spoken_word(talk: Talk, practice: Practice, index: Size) -> Run {
  (style, mark) = match practice.fate(index) {
    :caught => (look.good, '·')
    :dropped => (look.bad, '×')
    :waiting => (look.strong, '_')
  }

  text = talk.punctuated(practice.played.first + index).replace("\n", " ")
  if practice.is_visible(index) { return Run { text, style } }
  marks = text.char_list().map(char => if char == ' ' { char } else { mark })
  Run { text: Text.from_chars(marks), style: Style { ..style, bold: false, dim: true } }
}

fn gauges(now: score.Gauges) {
  delay_style = if now.delay < practice.glimpse {
    look.good
  } else if now.delay < 7s {
    look.warning
  } else {
    look.bad
  }

  behind = "{look.seconds(now.delay)}, {now.waiting.with_noun("word", "words")}"
  gauge("Delay", now.delay.ms(), score.patience.ms(), delay_style, behind)

  lost = "{now.dropped} of {now.spoken()} ({look.percent(now.dropped, now.spoken())})"
  gauge("Dropped", now.dropped, max(now.spoken(), 1), look.bad, lost)
}

fn gauge(name: Str, value: Size, full: Size, style: Style, reading: Str) {
  ui.row(gap: 1, padding: (2, 0), () => {
    ui.label(name, width: :fixed(7))
    ui.progress_bar(value, full, style: style)
    ui.label(reading, width: :fixed(20))
  })
}

fn draw_captions(edit frame: Frame, chars: [Char]) {
  start = max(chars.size - frame.columns * frame.rows, 0) / wrap_step * wrap_step

  // The last character stands in for the cursor, so that the cursor wraps as the next letter will.
  (width, row) = put_last_rows(edit frame, [Run { text: Text.from_chars(chars[start..]) + "_" }])
  frame.cursor = (width - 1, row)
}

// Wraps the runs, and draws as many of the last rows as fit. Returns the last one's width and row.
fn put_last_rows(edit frame: Frame, runs: [Run]) -> (Int, Int) {
  wrapped = tui.wrap(runs, frame.columns)
  rows = wrapped.last_items(frame.rows)
  for index, row in rows { frame.put_row(0, index, row) }
  (if rows.last() is some(last) { tui.row_width(last) } else { 0 }, rows.size - 1)
}
