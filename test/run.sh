#!/bin/sh
# Tests the output and exit codes of the built program, $PROGRAM. It runs in an empty folder.
set -eu

mkdir scans
printf 'P4\n16 2\n\356\356\252\253' > scans/one.pbm
printf 'P4\n3 1\n\240' > 'scans/two words.pbm'

"$PROGRAM" pack scans box | grep -q '^pages: 2,'
"$PROGRAM" extract box/library box/one.pbm.page | cmp - scans/one.pbm
"$PROGRAM" extract box/library 'box/two words.pbm.page' | cmp - 'scans/two words.pbm'
"$PROGRAM" unpack box restored
diff -r scans restored

code=0
"$PROGRAM" extract box/library scans/one.pbm > out 2> err || code=$?
test "$code" = 1
test ! -s out
grep -q "isn't a coded page" err

# Output that can't be written is a failure like any other.
for command in 'pack scans box' 'extract box/library box/one.pbm.page'; do
  code=0
  "$PROGRAM" $command >&- 2> err || code=$?
  test "$code" = 1
  grep -q '^glyphs: standard output: ' err
done

# A name that isn't UTF-8 is the same in a listing and on the command line, in a moved archive too.
odd=$(printf 'caf\351\\.pbm')
cp scans/one.pbm "scans/$odd"
"$PROGRAM" pack scans crate > /dev/null
mv crate moved
"$PROGRAM" extract moved/library "./moved//$odd.page" | cmp - scans/one.pbm
"$PROGRAM" unpack moved restored
diff -r scans restored

# A TIFF file goes to standard output as it is, and this one ends with a link to no other page.
"$PROGRAM" extract --tiff box/library box/one.pbm.page > one.tif
test "$(head -c 4 one.tif | od -An -tx1)" = ' 49 49 2a 00'
test "$(tail -c 4 one.tif | od -An -tx1)" = ' 00 00 00 00'

# --skip-bad leaves out a link that leads outside or nowhere, in either format, but not one that
# stays inside. The runtime adds a line of its own about the first kind.
mkdir links
cp scans/one.pbm links/one.pbm
ln -s one.pbm links/inside.pbm
ln -s ../scans/one.pbm links/a.pbm
ln -s "$PWD/one.tif" links/b.tif
ln -s gone links/c.tif
ln -s d.pbm links/d.pbm
ln -s one.pbm/below links/e.pbm
code=0
"$PROGRAM" pack --skip-bad links chest > out 2> err || code=$?
test "$code" = 1
grep -q '^pages: 2,' out
test "$(ls chest | tr '\n' ' ')" = 'inside.pbm.page library one.pbm.page '
grep '^glyphs: ' err > named
diff named - <<'END'
glyphs: links/a.pbm: access is denied
glyphs: links/b.tif: access is denied
glyphs: links/c.tif: no such file or folder
glyphs: links/d.pbm: the path or the operation is invalid
glyphs: links/e.pbm: it isn't a folder
glyphs: left out 5 bad scans
END

# The messages are the only record of what was left out, so there's no summary without them.
mkdir unnamed
echo 'P1 1 1 1' > unnamed/a.pbm
echo junk > unnamed/b.pbm
code=0
"$PROGRAM" pack --skip-bad unnamed bin > out 2> /dev/full || code=$?
test "$code" = 1
test ! -s out
test ! -e bin

# A link that leads nowhere or outside, or a pipe, is in a page's way too.
mkdir few blocked
for name in a b c d; do echo 'P1 1 1 1' > few/$name.pbm; done
ln -s gone blocked/b.pbm.page
ln -s ../one.tif blocked/c.pbm.page
mkfifo blocked/d.pbm.page
code=0
"$PROGRAM" pack few blocked > out 2> err || code=$?
test "$code" = 1
test "$(ls -A blocked | tr '\n' ' ')" = 'b.pbm.page c.pbm.page d.pbm.page '
test "$(grep -c '^glyphs: blocked/[bcd].pbm.page: ' err)" = 3
