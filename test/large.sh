#!/bin/sh
# Runs a large treebank, and some very long sentences, through the built program, $PROGRAM.
set -eu
export LC_ALL=C

# Checks the summary that's printed for the file `in`, with any options that follow it.
expect_summary() {
  expected=$1
  shift
  "$PROGRAM" "$@" in > out 2> err || true
  actual=$(tail -n 1 err)
  [ "$actual" = "$expected" ] || { echo "expected '$expected', but got '$actual'"; exit 1; }
}

expect_lines() {
  [ "$(wc -l < out)" -eq "$1" ] || { echo "expected $1 lines, but got $(wc -l < out)"; exit 1; }
}

# Reads each word's ID, FORM and head back from the drawings, and compares them with the file's.
expect_trees() {
  awk -F '\t' '/^# sent_id/ { s++ } NF == 10 { print s, $1, $2, $7 }' in | sort > written
  sed 's/│/|/g; s/├── /|-- /; s/└── /`-- /' out | awk '
    /^#/ { s++; next }
    match($0, /[0-9]/) {
      depth = (RSTART - 1) / 4
      split(substr($0, RSTART), label, " ")
      above[depth] = label[1]
      print s, label[1], label[2], depth == 0 ? 0 : above[depth - 1]
    }' | sort > drawn
  cmp written drawn
}

# Checks that the mistakes that contain $1 are at just the lines of `in` that match $2, in order.
expect_blamed() {
  grep -nE "$2" in | cut -d : -f 1 > wrong
  grep -F "$1" err | cut -d : -f 2 > blamed
  cmp wrong blamed
}

# Writes $1 sentences of $2 words to `in`. $3 is an awk expression for the head of word i of n.
generate() {
  awk -v count="$1" -v n="$2" 'BEGIN {
    for (s = 1; s <= count; s++) {
      printf "# sent_id = s%d\n# text =", s
      for (i = 1; i <= n; i++) printf " año%d", i
      printf "\n"
      for (i = 1; i <= n; i++) {
        head = '"$3"'
        printf "%d\taño%d\taño\tNOUN\t_\tGender=Masc|Number=Sing\t%d\t%s\t_\t_\n",
          i, i, head, head == 0 ? "root" : "nmod"
      }
      printf "\n"
    }
  }' > in
}

# A treebank of a million words.
generate 50000 20 'int(i / 2)'
expect_summary '50,000 of 50,000 sentences passed, 0 mistakes'
expect_lines 1100000
expect_trees

# The same trees are drawn if every blank line is missing.
mv out trees
grep . in > joined
mv joined in
expect_summary '50,000 of 50,000 sentences passed, 50,000 mistakes'
cmp out trees
expect_blamed 'a blank line is missing' '^# sent_id = s([2-9]|1.)'

# Looking for a missing blank line stays quick in a long run of comments, or of lines with no word.
awk 'BEGIN {
  for (s = 1; s <= 2; s++) {
    for (i = 1; i <= 200000; i++) print "# a remark"
    printf "# sent_id = s%d\n# text = a\n1\ta\t_\tX\t_\t_\t0\troot\t_\t_\n", s
  }
  printf "\n"
}' > in
expect_summary '2 of 2 sentences passed, 1 mistake'
awk 'BEGIN {
  print "# sent_id = s"
  for (i = 1; i <= 100000; i++) printf "# a remark\n0.1\ta\t_\t_\t_\t_\t_\t_\t_\t_\n"
  printf "\n"
}' > in
expect_summary '0 of 1 sentence passed, 100,000 mistakes'

# One wide tree.
generate 1 200000 'i == 1 ? 0 : 1'
expect_summary '1 of 1 sentence passed, 0 mistakes'
expect_lines 200002
expect_trees

# Deep trees. A drawing grows with the square of the depth, so only the smaller one is drawn.
generate 1 200000 '(i + 1) % (n + 1)'
expect_summary '1 of 1 sentence passed, 0 mistakes' --quiet
generate 1 3000 'i - 1'
expect_summary '1 of 1 sentence passed, 0 mistakes'
expect_lines 3002
expect_trees

# One long cycle, and then many short ones. Neither sentence has a root.
generate 1 200000 'i % n + 1'
expect_summary '0 of 1 sentence passed, 2 mistakes'
generate 1 200000 'i'
expect_summary '0 of 1 sentence passed, 200,001 mistakes'
expect_blamed 'is its own head' '^[0-9]'
