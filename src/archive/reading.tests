import system { FakeDisk }
import ../tiff/scanner { file_of, line_of }

with Fs, Disk, FileInfo, FileControl = FakeDisk.new()

test "a TIFF is refused if it changes after its pages were listed" {
  sheet = line_of("A").having(:orientation, :short, [1])
  io.make_folders("scans")
  io.save("scans/a.tif", file_of([sheet]))
  source = originals_in("scans", "a.tif")[0]
  expect read_page("scans", source) == "P4\n8 1\nA".bytes

  turned = sheet.having(:orientation, :short, [3])
  io.save("scans/a.tif", each(file_of([turned]), file_of([sheet, sheet])))
  expect read_page("scans", source) fails Failure.other(
    "scans/a.tif: page 1: it changed while it was being packed"
  )
}
