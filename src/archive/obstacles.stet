// Checks an archive's folder for files that are in its way, before anything is saved there.
import cores
import io
import ../failure { Failure }
import ./disk { may_be_file, other_contents }
import ./listing
import ./passes { Prepared }
import ./paths { library_in, page_in }

// What a folder already has under the name of one of a new archive's files.
internal type Presence = absent | same(size: Size) | other(Failure)

// Fails if any file is in the archive's way, and otherwise returns what's there for each page.
// Other archives can have the same names and fingerprint, so only a page's very bytes will do.
internal fn check_folder(prepared: Prepared, archive: Path) -> List<Presence> {
  originals = prepared.originals
  own = Set.of(originals.map(source => source.name))
  var failures = listing.list_pages(archive).filter(name => not own.has(name)).map(name => {
    Failure.at(page_in(archive, name), "it already exists, and isn't a page of these scans")
  })

  if presence_of(library_in(archive), () => copy prepared.kit.file) is :other(failure) {
    failures.push(failure)
  }

  pages = cores.map(List.filled_by(originals.size, number => number), number => {
    // A file only counts as the page if it has the bytes that would have been saved.
    claim if succeeds and result is :same(_) {
      any io.read(from, _) returned file {
        from == page_in(archive, originals[number].name)
          and any Prepared.code_page(_, coded) returned made { coded == number and made == file }
      }
    }

    presence_of(page_in(archive, originals[number].name), () => prepared.code_page(number))
  })

  for presence in pages {
    if presence is :other(failure) { failures.push(failure) }
  }

  if not failures.is_empty() { fail Failure.several(failures) }
  pages
}

// `make` gives the bytes that belong at the path. It's only called if there's a file to compare.
fn presence_of<E>(path: Path, make: fn() -> List<u8> fails E) -> Presence {
  if not disk.is_taken(path) { return :absent }
  if not may_be_file(path) {
    return :other(Failure.at(path, "it already exists, and isn't a file"))
  }

  found = disk.read(path) catch failure { return :other(failure) }
  if found == make() { :same(found.size) } else { :other(other_contents(path)) }
}
