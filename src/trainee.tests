// Drives the whole program with no terminal, for the tests of view.stet and the `_view` modules.
// Her list is the file "list", on the fake disk that each of those test files provides.
import extra/term_ui as ui
import extra/tui { Frame }
import ./app { App }
import ./book { Entry }
import ./helpers { talk_of }
import ./list_file
import ./view

pub const escape = "\x1b"
pub const up = "\x1b[A"
pub const down = "\x1b[B"
pub const left = "\x1b[D"
pub const right = "\x1b[C"
pub const page_up = "\x1b[5~"
pub const page_down = "\x1b[6~"
pub const home_key = "\x1b[H"
pub const end_key = "\x1b[F"
pub const clear_field = "\x15"

pub const lecture =
  "Cell membrane, cell membrane, cell membrane, cell membrane, membrane, membrane."

pub data Trainee { state: App, session: ui.Session }

pub fn Trainee.new(transcript: Str, pairs: [(Str, Str)] = []) -> Trainee {
  saved = list_file.add("list", pairs.map(((short, long)) => Entry.new(short, long)))
  state = App.new("talk.txt", talk_of(transcript), 120, saved)
  Trainee { state, session: ui.Session.new((80, 24)) }
}

fn Trainee.render(edit self) -> Frame {
  @session.render((edit provider) => with ui.View = edit provider {
    view.show(edit @state, "list")
  })
}

pub fn Trainee.selected_row(edit self) -> Text { squeezed(ui.highlighted_text(@render())) }

// This returns the text on the screen afterward, as do the methods below.
pub fn Trainee.press(edit self, keys: Str) -> Text {
  @session.send_keys(keys)
  @render().text()
}

pub fn Trainee.wait(edit self, time: Duration) -> Text {
  @session.advance(time)
  @press("")
}

// Lets the whole talk go by, and opens the review.
pub fn Trainee.sit_out(edit self) -> Text {
  _ = @press("\r")
  _ = @wait(1h)
  @press("\t")
}

// Starts a run with these keys, types once a few seconds' words are said, and waits for the end.
pub fn Trainee.caption(edit self, start: Str, keys: Str) -> Text {
  _ = @press(start)
  _ = @wait(8s)
  _ = @press(keys)
  _ = @wait(1h)
  squeezed(@press("\t"))
}

// The screen with one space wherever it has several.
pub fn squeezed(screen: Str) -> Text { screen.words().list().join(" ") }
