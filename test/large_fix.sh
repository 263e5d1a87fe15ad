#!/bin/sh
# Mends a large treebank, and a very long sentence, with the built program, $PROGRAM.
set -eu
export LC_ALL=C

# Prints $1 sentences of $2 words. The root has a DEPS item and a feature for each word. If $3 is 1,
# the IDs run backward, FEATS and DEPS are reversed, a space is denied and the lines end with CR LF.
generate() {
  awk -v count="$1" -v n="$2" -v slips="$3" '
    function id(i) { return i == 0 || !slips ? i : n + 7 - i }
    function nth(i) { return slips ? n + 1 - i : i }
    BEGIN {
      end = slips ? "\r\n" : "\n"
      for (s = 1; s <= count; s++) {
        printf "# sent_id = s%d%s# text =", s, end
        for (i = 1; i <= n; i++) printf " año%d", i
        printf "%s%d\taño1\t_\tX\t_\t", end, id(1)
        for (i = 1; i <= n; i++) printf "%sF%06d=X", (i > 1 ? "|" : ""), nth(i)
        printf "\t0\troot\t"
        for (i = 1; i <= n; i++) printf "%s%d:dep", (i > 1 ? "|" : ""), id(nth(i))
        printf "\t%s%s", (slips ? "SpaceAfter=No" : "_"), end
        for (i = 2; i <= n; i++) {
          printf "%d\taño%d\t_\tX\t_\t_\t%d\tdep\t_\t_%s", id(i), i, id(int(i / 2)), end
        }
        printf "%s", end
      }
    }'
}

expect_mended() {
  generate "$1" "$2" 0 > correct
  generate "$1" "$2" 1 > file
  "$PROGRAM" -q --fix file file 2> err
  cmp correct file
  [ "$(grep -c 'mended IDs, FEATS, spacing$' err)" -eq "$1" ]

  generate "$1" "$2" 1 | grep -v '^# sent_id' > file
  "$PROGRAM" -q --fix file file 2> err
  cmp correct file
  [ "$(grep -c 'mended sent_id, IDs, FEATS, spacing$' err)" -eq "$1" ]
}

expect_mended 50000 20
expect_mended 1 200000

# The second half has every name sN of the first half, which gets sN-2 instead.
generate 25000 2 0 > correct
grep -v '^# sent_id' correct | cat - correct > file
"$PROGRAM" -q --fix out file 2> err
sed 's/^# sent_id.*/&-2/' correct | cat - correct | cmp - out
[ "$(tail -n 1 err)" = '50,000 of 50,000 sentences passed, 0 mistakes' ]

# The first sentence finds its name quickly, though 200,000 are taken.
generate 200000 1 0 | sed 's/^# sent_id = s/&1-/; s/= s1-1$/= s1/' > correct
generate 1 1 0 | grep -v '^# sent_id' | cat - correct > file
"$PROGRAM" -q --fix out file 2> err
[ "$(head -n 1 out)" = '# sent_id = s1-200001' ]

# Damage at the very end of a large file is refused, with nothing written.
printf '# \000\n' >> file
cp file before
code=0
"$PROGRAM" --fix file file > out 2> err || code=$?
[ "$code" -eq 2 ]
cmp before file
[ ! -s out ]
[ "$(cut -d : -f 1,2 err)" = file:800004 ]
