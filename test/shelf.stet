// Types a shelf of A4 pages, with over a million marks from six typewriters, and puts it through
// the built program, $PROGRAM. It runs in an empty folder, and needs 700 MB there.
import cores
import error
import exec
import io
import /src/pbm
import ./typist { Typewriter }

const page_count = 300
const machine_count = 6

fn main() {
  machines = List.filled_by(machine_count, seed => Typewriter(seed))
  io.make_folders("scans")
  _ = cores.map(List.filled_by(page_count, number => number), number => {
    page = machines[number * machine_count / page_count].page(2480, 3508, number)
    io.save("scans/{number}.pbm", pbm.format(page), durable: false)
  })

  program = Env.get("PROGRAM") else fail error.other("PROGRAM isn't set")
  Console.print(exec.output("{program} pack scans box"))
  _ = exec.output("{program} unpack box restored")
  for number in 0..page_count {
    if io.read("restored/{number}.pbm") != io.read("scans/{number}.pbm") {
      fail error.other("page {number} didn't come back")
    }
  }

  // With no shapes at all, a page takes about 88,000 bytes.
  library_size = io.read("box/library").size
  total_size = io.list("box").sum(entry => entry.stat.size)
  if library_size > 70_000 or total_size > 65_000 * page_count {
    fail error.other("the archive takes {total_size} bytes, and its library {library_size}")
  }
}
