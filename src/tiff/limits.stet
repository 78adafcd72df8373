// The limits on a TIFF scan, which README.md gives to users.

// How many dots a page may have across or down.
pub const max_scan_side = 65_535

// How many bytes may follow a strip's rows, unless it's in Group 4.
pub const max_spare_bytes = 3

// How many bytes may follow a file's pages, unless they're all zero.
pub const max_tail_bytes = 512
