// Makes the load that the program is timed on: a folder of 1,000 certificates from 36 typewriters,
// in no order, of which half are forms. It takes 1.1 GB. README.md says how to run this.
import cli
import cores
import io
import random
import /src/pbm
import /test/typist { Typewriter }

const page_count = 1000
const machine_count = 36

// Fills a folder with made-up scans.
data Options { folder: cli.File }

Options is cli.Cli { folder as "FOLDER" }

fn main() -> u8 {
  options = cli.read<Options>("certificates") catch e { return cli.report(e) }
  folder = options.folder.path()
  machines = cores.map(List.filled_by(machine_count, seed => seed), seed => Typewriter(seed))
  io.make_folders(folder)
  _ = cores.map(List.filled_by(page_count, number => number), number => {
    page = machines[random.new(number).below(machine_count)].certificate(number % 2 == 1, number)
    io.save("{folder}/{number.zero_pad(4)}.pbm", pbm.format(page), durable: false)
  })

  0
}
