// A page that's to be packed, and where it is among the scans.
import ./roster { TiffPart }
import ./tiff/directory { Directory }

// `name` is what the archive knows the page by. `tiff` is none if its scan is a PBM file.
pub data Original { scan: Text, name: Text, tiff: TiffPage? = none }

// Pages are numbered from 1.
pub data TiffPage { number: Int, directory: Directory }

pub type Format = pbm | tiff

// Returns none if a file with this name isn't a scan.
pub fn format_of(name: Str) -> Format? {
  if name.ends_with_no_case_ascii(".pbm") { return :pbm }
  if name.ends_with_no_case_ascii(".tif") or name.ends_with_no_case_ascii(".tiff") { return :tiff }
  none
}

pub fn of_pbm(scan: Str) -> Original { Original { scan, name: scan } }

// No scan's name ends in a number, so no two pages get the same name.
pub fn of_tiff(scan: Str, directories: [Directory]) -> List<Original> {
  claim result.size == directories.size and every i, page in result {
    page.scan == scan and page.tiff == TiffPage { number: i + 1, directory: directories[i] }
  }

  List.filled_by(directories.size, i => Original {
    scan,
    name: if directories.size == 1 { "{scan}" } else { "{scan}.{i + 1}" },
    tiff: TiffPage { number: i + 1, directory: directories[i] },
  })
}

// What the library lists of a page from TIFF.
pub fn Original.part(self) -> TiffPart? {
  @tiff.map(page => TiffPart { scan: @scan, geometry: page.directory.geometry })
}
