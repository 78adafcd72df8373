// How files are named. An archive is a folder with a library, and a file for each page that's named
// after its scan.
import system

internal const page_suffix = ".page"
internal const max_file_name_bytes = 255

pub fn scan_in(folder: Path, name: Str) -> Path { "{folder}/{name}" }

internal fn library_in(archive: Path) -> Path { "{archive}/library" }

internal fn page_in(archive: Path, name: Str) -> Path { "{archive}/{name}{page_suffix}" }

// A byte that isn't UTF-8 takes more room in a Text than it does on the disk.
internal fn is_too_long(page_name: Str) -> Bool {
  system.raw_name_bytes(page_name).size + page_suffix.size > max_file_name_bytes
}

// Returns none if the path doesn't end as a page's does.
internal fn page_named_by(page_path: Path) -> Text? {
  (path, file_name) = "{page_path}".cut_last('/')
  (file_name else path).strip_suffix(page_suffix)
}
