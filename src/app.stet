// Which screen is showing, and how the trainee gets from one to another. There are no ports here,
// so the caller says what time it is.
import ./book { Book, Entry }
import ./drill { Drill }
import ./practice { Practice }
import ./review { Review }
import ./speech { Speed }
import ./talk { Stretch, Talk }

const speed_step = 10

pub data Live { practice: Practice, last_tick: Duration, is_paused: Bool = false }

pub data Form { short: Text = "", long: Text = "" }

pub type Dialog = adding(Form) | deleting(Entry)

pub data Browsing { selected: Size = 0, dialog: Dialog? = none }

pub type Screen = home | live(Live) | review(Review) | drill(Drill) | list(Browsing)

pub data App {
  title: Text,
  talk: Frozen<Talk>,
  speed: Speed,
  book: Book,
  screen: Screen = :home,
  // Why her list couldn't be changed or read again.
  problem: Text = "",
}

// Her short forms that are also words in this talk, and so will expand when she doesn't want them
// to.
pub fn App.clashes(self) -> List<Text> {
  @book.long_forms.keys().filter(short => not @talk.starts_of(short).is_empty())
}

pub fn App.speed_up(edit self) {
  if @speed.checked_add(speed_step) is some(faster) { @speed = faster }
}

pub fn App.slow_down(edit self) {
  if @speed > speed_step { @speed -= speed_step }
}

pub fn App.start(edit self, played: Stretch, now: Duration) {
  @screen = :live(Live { practice: Practice.new(@talk.value, played, @speed), last_tick: now })
}

pub fn App.finish_run(edit self) {
  :live(live) = edit @screen else panic("a run is under way")
  live.practice.finish(@book)
  @screen = :review(Review.new(live.practice, @talk, @book))
}

pub fn App.go_home(edit self) {
  @screen = :home
  @problem.clear()
}

pub fn Live.tick(edit self, now: Duration) {
  if not @is_paused { @practice.advance(now - @last_tick) }
  @last_tick = now
}
