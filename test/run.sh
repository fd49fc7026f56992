#!/bin/sh
# Tests the output and exit codes of the built program, $PROGRAM. It runs in an empty folder.
set -eu

# Runs a command, saves what it prints in the files out and err, and checks its exit code.
expect_exit() {
  expected_code=$1
  shift
  code=0
  "$@" > out 2> err || code=$?
  if [ "$code" != "$expected_code" ]; then
    echo "$*: expected exit code $expected_code, but got $code: $(cat err)"
    exit 1
  fi
}

expect_text() {
  grep -qF -- "$2" "$1" || { echo "expected '$2' in $1, but got: $(cat "$1")"; exit 1; }
}

printf '2 slices bread\n1/3 tbsp butter\n\nToast the bread.\n' > toast.md
expect_exit 0 "$PROGRAM" toast.md
expect_text out '2 |   1/3 tbsp  butter'
expect_exit 0 "$PROGRAM" toast.md --neat-fractions
expect_text out '2 |   ⅓ tbsp    butter'

expect_exit 2 "$PROGRAM" missing
expect_text err 'no such file or folder'

expect_exit 0 "$PROGRAM" --help
expect_text out usage
expect_text out --neat-fractions

# A post is unchanged even if its card's name is a link to it.
cp toast.md original
ln -s toast.md toast.card.txt
expect_exit 3 "$PROGRAM" toast.md --out .
ln toast.md toast.card.html
expect_exit 0 "$PROGRAM" toast.md --format html --out .
cmp toast.md original

# A linked subfolder isn't followed, but it's named.
mkdir posts elsewhere
cp toast.md posts
cp toast.md elsewhere/other.md
ln -s ../elsewhere posts/older
expect_exit 0 "$PROGRAM" posts
expect_text err posts/older
[ "$(grep -c '^From' out)" -eq 1 ]

# Wherever a link leads and however deep it is, it's named if it may hide posts, and only then.
mkdir posts/2011 posts/.drafts
touch photo.jpg posts/index.css
for target in "$PWD/elsewhere" ../../elsewhere .. ../older; do
  ln -s "$target" posts/2011/more.d
  expect_exit 0 "$PROGRAM" posts --out cards
  expect_text err posts/2011/more.d
  [ "$(wc -l < err)" -eq 2 ]
  [ "$(ls cards)" = toast.card.txt ]
  rm posts/2011/more.d
done

rm posts/older
ln -s ../photo.jpg posts/photo.jpg
ln -s index.css posts/style
ln -s missing posts/broken
ln -s ../elsewhere posts/.hidden
ln -s ../../elsewhere posts/.drafts/older
ln -s toast.md posts/again.md
expect_exit 0 "$PROGRAM" posts
[ ! -s err ]
[ "$(grep -c '^From' out)" -eq 2 ]

# Naming it changes no exit code.
mkdir empty
ln -s ../elsewhere empty/older
expect_exit 1 "$PROGRAM" empty
expect_text err empty/older

# By whatever name, the corrections are neither read as a post nor replaced by a card.
mkdir blog
cp toast.md blog
printf 'post: blog/toast.md\ningredient: 2 slices bread\n' > blog/fixes.txt
cp blog/fixes.txt original
ln -s fixes.txt blog/soft.txt
ln blog/fixes.txt blog/hard.txt
ln -s blog/fixes.txt outside.txt
for name in blog/fixes.txt "$PWD/blog/soft.txt" outside.txt; do
  expect_exit 0 "$PROGRAM" blog --explain -c "$name"
  [ ! -s err ]
  [ "$(grep -c '^From' out)" -eq 1 ]
  expect_text out 'corrected at line 2'
done

cp original cards/toast.card.txt
ln -s cards/toast.card.txt linked.txt
expect_exit 3 "$PROGRAM" blog/toast.md --out cards -c linked.txt
cmp linked.txt original
