// These tests run the real main on a simulated machine, where waiting takes no time.
import tasks
import extra/tui
import server/scenarios {
  HostProcess, becomes_true, read_file, run_command, start_command, write_file,
}

const transcript = "The cell membrane leaks. The cell membrane heals."

fn with_machine(scene: fn(), settings: [Str] = ["HOME=home"]) {
  scenarios.run(
    main,
    autostart: false,
    settings: settings,
    files: [("talk.txt", transcript)],
    scene,
  )
}

fn screen(process: HostProcess) -> Text {
  var pane = tui.Pane.new(80, 24, 0)
  _ = pane.push(process.terminal_output().bytes)
  pane.frame(0).text()
}

// Types the keys, and waits for the screen to show the text.
fn press(process: HostProcess, keys: Str, expected: Str) {
  process.type_text(keys)
  expect becomes_true(2s, () => screen(process).contains(expected))
}

fn launch(arguments: Str) -> HostProcess {
  process = start_command(arguments, has_terminal: true)
  press(process, "", "Ready when you are")
  process
}

test "the talk runs by the clock, at the speed that was asked for" with scenarios {
  with_machine(() => {
    process = launch("talk.txt --wpm 240")
    press(process, "\r", "0:00 / 0:02")
    _ = tasks.sleep(5s)
    press(process, "the cell ", "0 of 8")
    _ = tasks.sleep(10s)
    press(process, "", "6 of 8 (75%)")
  })
}

test "Left slows the speaker by ten words a minute, unless that would stop her" with scenarios {
  with_machine(() => {
    process = launch("talk.txt --wpm 15")
    press(process, "\x1b[D", " 5 words a minute")
    press(process, "\x1b[D\x1b[C", " 15 words a minute")
  })
}

test "her saved abbreviations expand" with scenarios {
  with_machine(() => {
    write_file("mine.txt", "tcm = the cell membrane\n")
    press(launch("talk.txt --list mine.txt"), "\rTcm!", "The cell membrane!")
  })
}

test "q quits, and Ctrl-C isn't a success" with scenarios {
  with_machine(() => {
    for (key, exit_code) in [("q", 0), ("\x03", 130)] {
      process = launch("talk.txt")
      process.type_text(key)
      expect process.wait_for_exit(2s) == exit_code
    }
  })
}

fn expect_refusal(arguments: Str, exit_code: Int, message: Str) {
  result = run_command(arguments)
  expect result.exit_code == exit_code and result.stderr.contains(message)
}

test "it says why it can't start" with scenarios {
  with_machine(() => {
    write_file("blank.txt", " ... ")
    expect_refusal("missing.txt", 1, "can't read the transcript")
    expect_refusal("blank.txt", 1, "the transcript has no words")
    expect_refusal("talk.txt --list blank.txt", 1, "line 1: say what the short form stands for")
    expect_refusal("talk.txt --wpm 0", 2, "--wpm")
    expect_refusal("talk.txt", 1, "can't use the terminal")
  })
}

test "her list is kept under XDG_DATA_HOME, if that's set" with scenarios {
  with_machine(settings: ["HOME=/home", "XDG_DATA_HOME=/data"], scene: () => {
    press(launch("talk.txt"), "aabc\rbecause\r", "x delete")
    expect read_file("/data/keepup/abbreviations.txt") == "bc = because\n"
    expect read_file("/home/.local/share/keepup/abbreviations.txt") is none
  })
}

test "with no home folder, she's told to name a list" with scenarios {
  with_machine(settings: [], scene: () => expect_refusal("talk.txt", 1, "give --list"))
}

test "a list with any break but LF or CRLF between its lines is refused, and left as it was"
    with scenarios {
  var texts: List<Text> = ["cm = cell membrane\rbc = because\r", "# Biology\rcm = cell membrane\r"]
  for line_break in "\u{2028}\u{2029}\u{85}\u{c}\u{b}".chars {
    for first in ["cm = cell membrane", "# Biology"] {
      texts.push("{first}{line_break}bc = because\n")
    }
  }

  with_machine(() => {
    for text in texts {
      write_file("mine.txt", text)
      expect_refusal("talk.txt --list mine.txt", 1, "line 1: the line ends")
      expect read_file("mine.txt") == text
    }
  })
}

test "a list opens if such a break only ends a line, or a form feed has a line to itself"
    with scenarios {
  with_machine(() => {
    write_file("mine.txt", "cm = cell membrane\u{2028}\n\u{c}\nbc = because\n")
    press(launch("talk.txt --list mine.txt"), "\rcm bc!", "cell membrane because!")
  })
}

test "a list opens with CRLF, and with a carriage return at its very end" with scenarios {
  with_machine(() => {
    write_file("mine.txt", "cm = cell membrane\r\nbc = because\r")
    press(launch("talk.txt --list mine.txt"), "\rcm bc!", "cell membrane because!")
  })
}
