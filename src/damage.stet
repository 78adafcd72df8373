// The reasons why a library or a coded page can't be read.
pub table Damage | message: LogLine {
  not_library    | "it isn't a library of shapes"
  not_page       | "it isn't a coded page"
  other_version  | "it's damaged, or in a later version of the format"
  corrupt        | "it's damaged"
  wrong_library  | "it was coded with a different library"
  not_listed     | "it isn't one of this archive's pages"
}

Damage is Shown {
  fn text(self) -> LogLine { @message }
}
