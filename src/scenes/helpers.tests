// Helpers that the scenes share, for a machine's files and for what the commands print.
import server/scenarios { CommandResult, main_host, read_file_bytes, run_command, write_file }
import ../pbm
import ../tiff/output
import ../tiff/tags { Geometry }
import ./folders { tiff_pages }

pub fn bytes_of(path: Str) -> List<u8> { read_file_bytes(path) else panic("there's no {path}") }

// Returns every file in or below a folder, by its path from there.
pub fn files_in(folder: Str) -> List<(Text, List<u8>)> {
  main_host()
    .edit_disk((edit disk) => disk.files.keys())
    .filter_map(path => some((copy try path.strip_prefix("{folder}/"), bytes_of(path))))
    .sorted()
}

pub fn size_of(path: Str) -> Int { bytes_of(path).size }

pub fn flip_a_bit(path: Str) {
  var bytes = bytes_of(path)
  bytes[bytes.size - 6] ^= 4
  write_file(path, bytes)
}

pub fn copy_file(from: Str, to: Str) { write_file(to, bytes_of(from)) }

pub fn swap_files(first: Str, second: Str) {
  held = bytes_of(first)
  copy_file(second, first)
  write_file(second, held)
}

pub fn refusal(message: Str) -> CommandResult {
  CommandResult { exit_code: 1, stderr: "glyphs: {message}\n" }
}

pub fn unpack_refusal(problems: [Text]) -> CommandResult {
  refusal((problems + ["not every page was restored"]).join("\nglyphs: "))
}

// What a command prints is read as text, which loses some bytes. The scripts in test/ look at
// those.
pub fn printed_tiff(scan: Str, geometry: Geometry = Geometry {}) -> CommandResult {
  CommandResult { stdout: output.file_of(pbm.parse(copy scan.bytes), geometry).utf8_lossy() }
}

pub fn expect_tiff_pages(folder: Str) {
  for (name, dots, geometry) in tiff_pages {
    files = "{folder}/library {folder}/{name}.page"
    expect run_command("extract {files}") == CommandResult { stdout: dots }
    expect run_command("extract --tiff {files}") == printed_tiff(dots, geometry)
  }
}
