// The reasons why a library or a coded page can't be read.
pub table Damage | message: LogLine {
  corrupt        | "it's damaged"
}

Damage is Shown {
  fn text(self) -> LogLine { @message }
}
