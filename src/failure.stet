// Whatever stops a command, or keeps it from one of its files, is a Failure. Each case holds what
// the user is told.
import io

pub type Failure =
  | bad_scan(place: Text, reason: Text)  // it's refused for what it holds, or for its name
  | unopened(Text)                       // a file can't be opened, for a reason of its own
  | other(Text)
  | several(List<Failure>)

pub fn Failure.messages(self) -> List<Text> {
  match self {
    :bad_scan(place, reason) => [message_for(place, reason)]
    :unopened(message) | :other(message) => [message]
    :several(failures) => failures.flat_map(failure => failure.messages())
  }
}

// `place` is a file, or a page of one.
fn message_for(place: any Shown, reason: Str) -> Text { "{place}: {reason}" }

// Returns the message if this is the fault of the scan that was being read, so that the others
// could be packed without it.
pub fn Failure.against_scan(self) -> Text? {
  match self {
    :bad_scan(place, reason) => message_for(place, reason)
    :unopened(message) => message
    :other(_) | :several(_) => none
  }
}

pub fn Failure.at(place: any Shown, reason: Str) -> Failure { :other(message_for(place, reason)) }

pub fn Failure.changed(place: any Shown) -> Failure {
  Failure.at(place, "it changed while it was being packed")
}

// A failing disk or too many open files say nothing about the file. A link that leaves its folder
// is denied, and one that leads back to itself is invalid.
pub fn Failure.from_io(error: io.Error) -> Failure {
  is_files_own = error.reason is :denied | :missing | :not_folder | :invalid
  if is_files_own { :unopened(error.unquoted()) } else { :other(error.unquoted()) }
}
