import io
import system { FakeDisk }
import ../tiff/scanner { file_of, line_of }

with Fs, Disk, FileInfo, FileControl = FakeDisk.new()

test "a change isn't taken for a bad scan" {
  sheet = line_of("A")
  io.make_folders("scans")
  io.save("scans/a.tif", file_of([sheet]))
  pages = reading.originals_in("scans", "a.tif")
  expect check_pages("scans", pages) is none

  io.save("scans/a.tif", file_of([sheet, sheet]))
  expect check_pages("scans", pages) fails Failure.other(
    "scans/a.tif: page 1: it changed while it was being packed"
  )
}

test "the machine's trouble isn't taken for a bad scan" {
  io.make_folders("scans")
  io.save("scans/a.pbm", "P1 1 1 0")
  failure = each(system.FsError.too_many, :busy, :other, :changed)
  Fs.read.answer_next(:failed(failure))
  expect check_scans("scans", ["a.pbm"]) fails Failure.other(_)
  expect check_scans("scans", ["a.pbm"]) == [none]
}
