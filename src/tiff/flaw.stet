// The reasons why a TIFF file, or one of its pages, can't be read.
import system
import ./limits { max_scan_side, max_tail_bytes }
import ./tags { Tag }

pub type Flaw =
  | not_tiff
  | no_pages
  | looped
  | cut_short
  | long_tail
  | sub_pages
  | bad_offset
  | missing(Tag)
  | invalid(Tag)
  | gray
  | color
  | tiled
  | compression(Int)
  | too_large
  | bad_rows
  | too_few_rows
  | too_many_rows
  | extension

Flaw is Shown {
  fn text(self) -> LogLine {
    match self {
      :not_tiff => "it isn't a TIFF 6.0 file"
      :no_pages => "it has no pages"
      :looped => "its pages link in a loop"
      :cut_short => "the file is cut short"
      :long_tail => "it goes on for over {max_tail_bytes} bytes after its pages, as if another file were joined to it"
      :sub_pages => "it has a SubIFDs tag, whose pages wouldn't be kept"
      :bad_offset => "it has an offset that points into the file's header"
      :missing(tag) => "it has no {tag.title} tag"
      :invalid(tag) => "its {tag.title} tag is invalid"
      :gray => "it's gray, and not black and white"
      :color => "it's in color, and not black and white"
      :tiled => "it's in tiles, and not in strips"
      :compression(number) => "it has compression {number}, which isn't PackBits or Group 4"
      :too_large => "it has a side of over {system.unquoted_line(max_scan_side.with_commas())} dots"
      :bad_rows => "its coded rows are invalid"
      :too_few_rows => "it has too few coded rows"
      :too_many_rows => "it has a strip that goes on past its stated rows"
      :extension => "its coded rows are invalid, or use Group 4's extension for uncompressed dots"
    }
  }
}

// Pages are numbered from 1.
pub data Problem { flaw: Flaw, page: Int? = none }

Problem is Shown {
  fn text(self) -> LogLine {
    if @page is some(number) { "page {number}: {@flaw}" } else { "{@flaw}" }
  }
}
