// Makes the load that the program is timed on: a folder of 1,000 certificates from 36 typewriters,
// in no order, of which half are forms. It takes 1.1 GB. README.md says how to run this.
import cli
import cores
import io
import random
import /src/bitmap { Bitmap }
import /src/pbm
import /src/picture { Picture }
import /src/roster
import /src/tiff/output { Essence, Writer }
import /src/tiff/tags { Fraction, Geometry }
import /test/typist { Typewriter }

const page_count = 1000
const tiff_page_count = 500
const machine_count = 36

// Fills a folder with made-up scans.
data Options {
  folder: cli.File,
  tiff: Bool,  // make the first 500 as TIFF, in FOLDER/one as one file and in FOLDER/many as 500
}

Options is cli.Cli { folder as "FOLDER" }

fn main() -> u8 {
  options = cli.read<Options>("certificates") catch e { return cli.report(e) }
  folder = options.folder.path()
  machines = cores.map(List.filled_by(machine_count, seed => seed), seed => Typewriter(seed))
  if options.tiff {
    save_tiffs(machines, folder)
    return 0
  }

  io.make_folders(folder)
  _ = cores.map(List.filled_by(page_count, number => number), number => {
    page = certificate(machines, number)
    io.save("{folder}/{number.zero_pad(4)}.pbm", pbm.format(page), durable: false)
  })

  0
}

fn certificate(machines: [Typewriter], number: Int) -> Bitmap {
  machines[random.new(number).below(machine_count)].certificate(number % 2 == 1, number)
}

fn save_tiffs(machines: [Typewriter], folder: Path) {
  io.make_folders("{folder}/one")
  io.make_folders("{folder}/many")
  resolution = Fraction { numerator: 300, denominator: 1 }
  geometry = Geometry { across: resolution, down: resolution, unit: 2 }
  pages = cores.map(List.filled_by(tiff_page_count, number => number), number => {
    page = Picture.of(certificate(machines, number))
    io.save(
      "{folder}/many/{number.zero_pad(4)}.tif",
      output.file_of(page, geometry),
      durable: false,
    )
    (output.code(page, geometry), Essence { digest: roster.digest_of(page), geometry })
  })

  var writer = Writer()
  for (coded, _) in pages { writer.add(coded) }
  io.save("{folder}/one/register.tif", writer.finish(pages.map(page => page.1)), durable: false)
}
