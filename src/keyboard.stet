// What a key does where she types as a captioner, which is in a run and in the drill.
import extra/tui
import ./practice { Keystroke }

pub fn keystroke(event: tui.Event) -> Keystroke? {
  match event {
    :key(:char(char), :plain) => :char(char)
    :key(:enter, :plain) => :char('\n')
    :key(:backspace, :plain) | :key(:char('h'), :ctrl) => :backspace
    :key(:backspace, _) | :key(:char('w'), :ctrl) => :delete_word
    else => none
  }
}
