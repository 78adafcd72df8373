// The reasons why a TIFF file, or one of its pages, can't be read.
pub table Flaw | message: LogLine {
  bad_rows     | "its coded rows are invalid"
  too_few_rows | "it has too few coded rows"
  extension    | "its coded rows are invalid, or use Group 4's extension for uncompressed dots"
}

Flaw is Shown {
  fn text(self) -> LogLine { @message }
}
