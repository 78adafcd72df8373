// TIFF files from the owner, which this program had no part in making.
import ../hex { from_hex }

// Three pages. The second has 0 as black, the reverse fill order, 300 by 600 dots to the inch and
// orientation 3.
pub const book: List<u8> = from_hex("""
  4d4d002a000000342f6a002002002f6e00200200000000080000000e00000005000000050000012c000000010000012c
  00000001000b010000040000000100000008010100040000000100000004010200030000000100010000010300030000
  000100040000010600030000000100000000011100040000000200000014011600040000000100000002011700040000
  00020000001c011a00050000000100000024011b0005000000010000002c012800030000000100020000000001180000
  000000000000000000000000000000000000000000000000000000000000000000000000000000000000000000000000
  00000000000000000000000000000000645d072d054000040000012c000000010000025800000001000d010000040000
  000100000008010100040000000100000003010200030000000100010000010300030000000100040000010600030000
  000100010000010a00030000000100020000011100040000000100000100011200030000000100030000011600040000
  000100000003011700040000000100000008011a00050000000100000108011b00050000000100000110012800030000
  000100020000000002040000000000000000000000000000000000000000000000000000000000000000000000000000
  000000000000000000000000000000000000000000000000000000000000000041424344000801000004000000010000
  001001010004000000010000000201020003000000010001000001030003000000010001000001060003000000010000
  000001110004000000010000020001160004000000010000000201170004000000010000000400000000
  """)

// One uncompressed page, with 118 dots to the centimeter.
pub const one: List<u8> = from_hex("""
  49492a001a0000003c66760000000100000076000000010000000b000001040001000000100000000101040001000000
  010000000201030001000000010000000301030001000000010000000601030001000000000000001101040001000000
  080000001601040001000000010000001701040001000000020000001a010500010000000a0000001b01050001000000
  1200000028010300010000000300000000000000
  """)

// One page with eight bits for each dot.
pub const gray: List<u8> = from_hex("""
  49492a000a00000010700800000104000100000002000000010104000100000001000000020103000100000008000000
  030103000100000001000000060103000100000001000000110104000100000008000000160104000100000001000000
  17010400010000000200000000000000
  """)

// The second page claims 40 rows, and codes 3.
pub const short: List<u8> = from_hex("""
  49492a001a0000003c66760000000100000076000000010000000b000001040001000000100000000101040001000000
  010000000201030001000000010000000301030001000000010000000601030001000000000000001101040001000000
  080000001601040001000000010000001701040001000000020000001a010500010000000a0000001b01050001000000
  120000002801030001000000030000001801000000000000000000000000000000000000000000000000000000000000
  000000000000000000000000000000000000000000000000000000000000000000000000000000000000000000000000
  00000000000000000000000000000000645d072d054000042c0100000100000058020000010000000d00000104000100
  000008000000010104000100000028000000020103000100000001000000030103000100000004000000060103000100
  0000010000000a0103000100000002000000110104000100000000010000120103000100000003000000160104000100
  0000280000001701040001000000080000001a01050001000000080100001b0105000100000010010000280103000100
  00000200000000000000
  """)

// One uncompressed page of 16 by 3 dots.
pub const good: List<u8> = from_hex("""
  49492a001e0000007070505070702c010000010000002c010000010000000b0000010400010000001000000001010400
  010000000300000002010300010000000100000003010300010000000100000006010300010000000000000011010400
  01000000080000001601040001000000030000001701040001000000060000001a010500010000000e0000001b010500
  010000001600000028010300010000000200000000000000
  """)

// The same dots, in a page that claims 9 rows.
pub const few: List<u8> = from_hex("""
  49492a000e00000070705050707008000001040001000000100000000101040001000000090000000201030001000000
  010000000301030001000000010000000601030001000000000000001101040001000000080000001601040001000000
  0900000017010400010000000600000000000000
  """)

// The same dots, in a page that says that it has LZW compression.
pub const lzw: List<u8> = from_hex("""
  49492a000e00000070705050707008000001040001000000100000000101040001000000030000000201030001000000
  010000000301030001000000050000000601030001000000000000001101040001000000080000001601040001000000
  0300000017010400010000000600000000000000
  """)

// The same dots, in a page that links to itself.
pub const ring: List<u8> = from_hex("""
  49492a000e00000070705050707008000001040001000000100000000101040001000000030000000201030001000000
  010000000301030001000000010000000601030001000000000000001101040001000000080000001601040001000000
  030000001701040001000000060000000e000000
  """)
