// What each version of the format holds. `pack` writes the third, or the fourth if a scan is TIFF,
// and all of them can be read.
//
// - `has_stock`: the library has a model and shapes as library.stet describes, and a page's dots
//   are coded as page.stet does. Otherwise both files are as the modules in v1/ describe.
// - `has_roster`: the library lists its pages, and each page has its number in that list. The
//   library's fingerprint is of what follows the list, and otherwise it's of the whole file.
// - `has_sources`: the list also says which TIFF scan, if any, each page came from.
pub table Version | number: u8 | has_stock: Bool | has_roster: Bool | has_sources: Bool {
  first           | 1          | false           | false            | false
  second          | 2          | true            | false            | false
  third           | 3          | true            | true             | false
  fourth          | 4          | true            | true             | true
}

// The fourth version only changed the library, so its pages are in the third.
pub const latest_for_libraries: Version = :fourth
pub const latest_for_pages: Version = :third

// Returns none if no version has this number.
pub fn numbered(number: u8) -> Version? { Version.all.first_where(each => each.number == number) }
