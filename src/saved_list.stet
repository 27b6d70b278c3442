// Keeps the list that she's using in step with its file, and says what went wrong if it can't.
import io
import ./book { Book, Refusal }
import ./list_file { Damaged, Taken }

// Why her list couldn't be changed or read again. The screen that she's on keeps it.
pub type Problem = refused(Refusal) | taken(short: Text) | not_saved(Fault) | not_read(Fault)

pub type Fault = mistake(Damaged) | disk(io.Error)

pub fn Problem.message(self) -> Text {
  as_it_was = "This is your list as it was, since its file can't be read"
  match self {
    :refused(refusal) => "Not saved: {refusal.message}."
    :taken(short) => "Not saved: you already have the short form {short}."
    :not_saved(:mistake(damage)) => "Not saved: your list has a mistake on {damage}."
    :not_saved(:disk(reason)) => "Not saved: {reason}."
    :not_read(:mistake(damage)) => "{as_it_was}: {damage}."
    :not_read(:disk(reason)) => "{as_it_was}: {reason}."
  }
}

// Takes up the list that `save` returns, or else returns why it failed. So what's on the screen has
// always been saved.
pub fn try_change(
  edit book: Book,
  save: fn() -> Book fails Refusal | Taken | Damaged | io.Error,
) -> Problem? {
  book = save() catch e {
    return match e {
      Refusal(refusal) => :refused(refusal)
      Taken(taken) => :taken(taken.short)
      Damaged(damage) => :not_saved(:mistake(damage))
      io.Error(reason) => :not_saved(:disk(reason))
    }
  }

  none
}

// She may have edited the file, or saved to it from another copy of the program. If it can't be
// read, she goes on with the list that she had.
pub fn reload(edit book: Book, path: Path) -> Problem? {
  book = list_file.load(path) catch e {
    return match e {
      Damaged(damage) => :not_read(:mistake(damage))
      io.Error(reason) => :not_read(:disk(reason))
    }
  }

  none
}
