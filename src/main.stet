// keepup TRANSCRIPT
//
// A trainer for live captioning.
import cli
import io
import screen_io { ScreenIo }
import settings
import terminal
import extra/term_ui as ui
import ./app { App }
import ./list_file
import ./speech { Speed }
import ./talk { Talk }
import ./view

// Plays a transcript at speaking speed while you caption it, and helps you to build abbreviations.
data Options {
  transcript: cli.File,
  wpm: Speed = 100,  // how many words the speaker says in a minute
  list: cli.File?,   // keep your abbreviations in this file, and not in your home folder
}

Options is cli.Cli {
  transcript as "TRANSCRIPT", wpm as "--wpm N", list as "--list FILE"
}

// Her list is written in just one place, which keeps what's in it.
claim never uses files except [files.read, io.make_private_folders, list_file.save]

// How long the program has to finish after a signal such as SIGTERM.
const time_to_stop = 5s

type Failure { message: LogLine }

fn list_path(options: Options) -> Path {
  if options.list is some(file) { return file.path() }
  folder = settings.path("XDG_DATA_HOME/keepup")
    else settings.path("HOME/.local/share/keepup")
    else fail settings.invalid("HOME", "it isn't set, so give --list")
  io.make_private_folders(folder)
  "{folder}/abbreviations.txt"
}

fn load(options: Options, list: Path) -> App {
  transcript = io.read_text(options.transcript.path()) catch e {
    fail Failure { message: "can't read the transcript: {e}" }
  }

  talk = Talk.parse(transcript) else fail Failure { message: "the transcript has no words" }
  book = list_file.load(list) catch e {
    fail Failure { message: "can't read your abbreviations in {list}: {e}" }
  }

  App.new(options.transcript.text(), talk, options.wpm, book)
}

// Takes over the terminal, runs the view until it ends, and then puts the terminal back.
fn run(options: Options) -> ui.Ending {
  list = list_path(options) catch e {
    fail Failure { message: "there's nowhere to keep your abbreviations: {e}" }
  }

  var state = load(options, list)
  (ending, received) = terminal.full_screen(time_to_stop, screen => with ScreenIo = screen.io() {
    ui.run(edit state, ui.Options { uses_mouse: false }, (edit draft, edit provider) => {
      with ui.View = edit provider { view.show(edit draft, list) }
    })
  }) catch e {
    fail Failure { message: "can't use the terminal: {e}" }
  }

  // If a signal stopped the program, it exits by that signal once main has returned.
  if received is some(signal) { Signals.exit_with_signal(signal) }
  ending
}

fn main() -> u8 {
  options = cli.read<Options>("keepup") catch e { return cli.report(e) }
  ending = run(options) catch failure { return io.report(1, "keepup: {failure.message}") }
  match ending {
    :quit => 0
    :interrupted => 130  // as a shell reports Ctrl-C
  }
}
