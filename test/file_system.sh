#!/bin/sh
# Runs the built program, $PROGRAM, on what only a real file system has.
set -eu

expect_line() {
  grep -qxF -- "$1" report || { echo "expected the line '$1' in:"; cat report; exit 1; }
}

expect_counts() {
  counts=$(awk '/^Raw total/ { raw = $3 } /^= Distinct/ { print raw, $4 }' report)
  [ "$counts" = "$1 $2" ] || { echo "expected the counts $1 and $2 in:"; cat report; exit 1; }
}

mkdir -p top/src top/vendor outside
printf '// Pay\nint pay;\nint refund;\n' > top/src/pay.c
printf 'int zip;\n' > top/vendor/zip.c
printf 'int secret;\n' > outside/secret.c
printf 'a note\n' > top/notes.txt
"$PROGRAM" top > report
expect_counts 4 2

# No link adds anything, and a pipe doesn't hang the survey.
ln -s pay.c top/src/alias.c
ln -s .. top/src/loop
ln -s ../outside top/out
ln -s nowhere top/dangling.c
ln top/src/pay.c top/src/second.c
ln top/vendor/zip.c top/src/zip.c
ln top/notes.txt top/notes.c
mkfifo top/pipe.c
"$PROGRAM" top > report
expect_counts 4 2
expect_line 'src/loop: symbolic link to ..'
expect_line 'src/second.c: hard link to src/pay.c'
expect_line 'src/zip.c: hard link to vendor/zip.c'
expect_line 'pipe.c: a pipe, socket or device'

# A file that's excluded under one name isn't counted under another.
"$PROGRAM" top --exclude second.c > report
expect_counts 1 0
expect_line 'src/pay.c: hard link to src/second.c'
expect_line 'src/second.c: excluded by --exclude second.c'

# The top itself may be a link, since the user chose it.
ln -s top shortcut
"$PROGRAM" top > report
"$PROGRAM" shortcut | diff report -

# A name can't forge a line of the report, and needn't be UTF-8.
printf 'int odd;\n' > "top/$(printf 'a\377\n= Distinct code 9.c')"
"$PROGRAM" top > report
expect_counts 5 3
expect_line '  1      0        0     1         1  a\xff\x0a= Distinct code 9.c'

# A huge sparse file isn't read into memory, even if it begins with text.
seq 100000 > top/sparse.c
truncate -s 64G top/sparse.c
"$PROGRAM" top > report
expect_counts 5 3
expect_line 'sparse.c: binary data'
rm top/sparse.c

# A file is found even if its path is longer than the system's limit of 4,096 bytes.
python3 - <<'PYTHON'
import os
os.chdir("top")
for _ in range(200):
    os.mkdir("d" * 30)
    os.chdir("d" * 30)
with open("deep.c", "w") as file:
    file.write("int deep;\n")
PYTHON
"$PROGRAM" top > report
expect_counts 6 4

code=0
"$PROGRAM" top > /dev/full 2> errors || code=$?
[ "$code" = 3 ] || { echo "expected exit code 3 for a full disk, but got $code"; exit 1; }
rm -rf top
