# conllu

Validates CoNLL-U treebank files, checks that each sentence's tokens reproduce its text exactly, and
draws the valid sentences as trees.

    stet build                      # writes the command to tmp/main
    tmp/main [-q] [FILE...]         # reads standard input if there's no FILE, or for -
    tmp/main [-q] --fix OUT FILE    # writes a mended copy of FILE, or of -, to OUT, and checks that
    tmp/main [-q] --fix FILE FILE   # mends FILE in place

Trees go to standard output, and `-q` leaves them out. Mistakes and a summary go to standard error.
It exits with 0 if there are no mistakes, 1 if there are, and 2 for an unreadable file, a damaged input
to `--fix`, an OUT that can't be written or a wrong option. If the trees can't be written, it exits with
101, or with 141 if their pipe was closed.

    $ tmp/main examples/valid.conllu
    # es-1: Vengo del mar azul.
    1 Vengo (VERB, root)
    ├── 4 mar (NOUN, obl)
    │   ├── 2 de (ADP, case) [2-3 del]
    │   ├── 3 el (DET, det) [2-3 del]
    │   └── 5 azul (ADJ, amod)
    └── 6 . (PUNCT, punct)

    # en-1: Sue likes coffee and Bill tea
    2 likes (VERB, root)
    ├── 1 Sue (PROPN, nsubj)
    ├── 3 coffee (NOUN, obj)
    └── 5 Bill (PROPN, conj)
        ├── 4 and (CCONJ, cc)
        └── 6 tea (NOUN, orphan)

    2 of 2 sentences passed, 0 mistakes

    $ tmp/main examples/mistakes.conllu
    examples/mistakes.conllu:4: token "bark" lacks SpaceAfter=No, but the text continues "." with no space
    examples/mistakes.conllu:13: HEAD 2-3 is a range, and only a word can be a head
    examples/mistakes.conllu:18: the heads form a cycle: 2 -> 3 -> 2
    0 of 3 sentences passed, 3 mistakes

A word inside a range shows its written token in brackets. Empty nodes aren't drawn.

## What it checks
- **Layout:** UTF-8 in NFC, no NUL byte, LF line ends, no byte-order mark at the start of any line, and
  one blank line after each sentence.
- **Comments:** they come first, with one `# sent_id` that's unique in the file, and one `# text`.
- **Columns:** ten, none empty, with spaces only inside FORM, LEMMA and MISC. UPOS and DEPREL are
  universal labels, and FEATS is well formed and sorted. A range has only a FORM, MISC and perhaps
  `Typo=Yes`. An empty node has no HEAD or DEPREL.
- **Joined files:** no word, range or empty node has `# sent_id` or `# newdoc`, spelled exactly so, in
  its MISC. `cat` leaves that if a file has no final line end. Any other `#` is allowed in MISC, so
  **other comments that run into a line aren't found.**
- **IDs:** words count up from 1, a range stands right before its two or more words and overlaps no
  other, and the empty nodes after word n are n.1, n.2 and so on.
- **Text:** the written tokens, with a space between them except after `SpaceAfter=No`, equal the text.
- **Tree:** one word has HEAD 0 and DEPREL `root`, every other head is a word, and there's no cycle.

It doesn't check what XPOS and DEPS hold, or whether a language has a given feature or subtype.

## A missing blank line
If a sentence already has a line with a word's ID, and then come one or more comments directly
followed by a line whose ID is `1`, a range from 1, or `0.1`, a new sentence starts at the first of
those comments. An ID is what stands before the first tab. The missing blank line is reported once,
at that comment, so the run exits with 1. Both sentences are judged as if the line were there, and
can still pass and be drawn.

That's the only way in which a missing blank line between sentences is found. Any other comment among
or after the words fails its sentence, and IDs that restart with no comment between are out of order.

## Mending with --fix
`--fix OUT FILE` reads FILE, or standard input for `-`, and writes a mended copy to the file OUT. It
says what it mended, and then prints and exits as checking OUT would.

    $ tmp/main -q --fix out.conllu examples/mistakes.conllu
    out.conllu:1: mended spacing
    out.conllu:13: HEAD 2-3 is a range, and only a word can be a head
    out.conllu:18: the heads form a cycle: 2 -> 3 -> 2
    1 of 3 sentences passed, 2 mistakes

To mend a file in place, name it twice:

    $ tmp/main --fix train.conllu train.conllu

The input has to be named. `--fix OUT` alone is a wrong option, which exits with 2 at once, without
reading standard input or touching any file. **Once an input is named, OUT is replaced without asking,
even by an empty input.**

**A damaged input is refused.** `--fix` then exits with 2, neither creates nor changes OUT, and prints
just one message, which gives the first damaged line of the input:

    $ tmp/main --fix train.conllu.gz train.conllu.gz
    train.conllu.gz:1: the line isn't valid UTF-8, so --fix refuses this input and writes nothing

A line is damaged if it isn't valid UTF-8, as in a UTF-16 or compressed file, if it has a NUL byte, or
if `# sent_id` or `# newdoc` has run into its MISC. Text that merely isn't in NFC isn't damaged.

**Layout** is always mended, and reported once as `OUT: mended layout`. Byte-order marks at a line's
start and all CRs at its end go. Each sentence is followed by one empty line, and no other line is blank.

Four more mends are tried on each sentence, in this order. It takes them only if it then passes.
Otherwise its lines are copied byte for byte, apart from layout. They're reported at the sentence's
first line, as in `out.conllu:5: mended sent_id, spacing`. All line numbers are OUT's.
1. **sent_id,** if there's no `# sent_id =` comment. The line `# sent_id = sN` goes directly before the
   `# text` comment. N is the sentence's place in the file, from 1, counting those that fail too. This
   is the only line, other than a blank one, that mending adds. A sent_id comment that's there is never
   changed or added to, even if it's empty or has a space in its name. **If any sent_id comment in the
   input has `sN`,** earlier or later, and whether its sentence passes or fails, the name is the first
   of `sN-2`, `sN-3` and so on that none has.
2. **IDs,** if they're out of place. Lines never move. Words are numbered from 1, and the empty nodes
   after word n become n.1, n.2 and so on. Each HEAD, both ends of each range and the head of each
   DEPS item follow the node that they named, and DEPS is then sorted by head. Nothing is renumbered
   if an ID occurs twice, or if one of those references names no node. So give a new word any number
   that its sentence doesn't use, such as 99. **IDs that are mentioned in MISC or in comments stay as
   they are,** so check those by hand.
3. **FEATS,** if only the order is wrong. The features are sorted, and so are each one's values.
4. **Spacing,** if the text is the written tokens with one plain space or none between each two. A
   token whose spacing is wrong loses its `SpaceAfter=` items, and gets `SpaceAfter=No` last if no
   space follows it. The last token, words inside a range and empty nodes are left alone.

OUT is replaced in one step, once all the input has been read, so it's never left half written. Until
then the copy is held in memory, which takes about as much as the file's size, or about twice that
if a sent_id is missing, and several times more if the sentences are very short. If the disk reports
an error after that step, the old contents are put back, as far as the disk allows. OUT is saved before
its trees are printed, and stays saved if they can't be.

## What's proved, and what's tested
**Splitting a file.** Proved, for each line that's read:
- No line that isn't blank is lost, repeated or moved, and each keeps its true number, from 1.
- A line loses just the byte-order marks at its start and the CRs at its end, so its copy in OUT has no
  more to lose.
- A blank line ends its sentence. Any other ends one exactly where the rule for a missing blank line
  says.
- Each mistake of layout is counted once, at its own line, though CR LF counts only once per file.
  A missing blank line is one mistake, at the comment that starts the new sentence.

Only tested: that over a whole file a missing blank line changes nothing else.

**Judging a sentence.** Proved, from the bytes of its lines:
- It passes if and only if its lines are UTF-8 in NFC with no NUL or CR inside, and it meets every
  rule above for comments, columns, joined files, IDs, text and tree. All that other sentences can change
  is whether its sent_id has been used.
- The sentence that passed has the sent_id, text, IDs, forms, tags, heads, relations and
  `SpaceAfter=No` that its lines have. So its written tokens reproduce its text comment, it has one
  root, every other head is the ID of another of its words, and no word is its own ancestor.
- A sentence that fails has a mistake at one of its own lines, and none elsewhere but those of
  layout. Its mistakes are in the order of their lines.
- A damaged line is always blamed, and its sentence fails.
- A line that's wrong in its encoding or its columns, or is a comment after a node, is blamed by its
  own number, and those checks blame no other. The check of IDs picks the first that's out of place.

These take the meaning of whitespace and NFC from Stet's libraries. Only tested: the two lists of
universal labels, the order of the ten columns, the wording of mistakes, and which of a sentence's
lines is blamed for its text, its tree, its sent_id or a missing or repeated comment.

**Drawing.** Proved:
- The outline from which a tree is drawn has every word once, and the nearest word above it that's
  indented less is its head.
- Each word is paired with its own ID, and with the range that covers it, if any does.
- A row is indented by four characters for each level.

Only tested: writing a label from that word, ID and range, printing each row with its own label,
and where the bars go.

**Mending.** Proved, of each sentence's lines as the check reads them:
- They're refused if and only if one of them is damaged.
- A sentence gains one line at most, and only if it had no sent_id. That's a `# sent_id` comment directly
  before its text, and the name is the first of `sN`, `sN-2` and so on that no sent_id comment of
  the input has.
- Its own lines are all copied, in the same order, and one empty line follows them.
- Comments, forms, lemmas, tags and each DEPREL are the same, byte for byte. FEATS has the same names
  with the same values. MISC has the same items in the same order, apart from `SpaceAfter=`, `_` and
  empty ones.
- A HEAD of 0 stays 0, and a HEAD that was the ID of a line is still the ID of that line.
- No mend is chosen for a sentence that would pass as it is. One that's mended then passes, which is
  checked for each sentence before it takes its mends.

Only tested:
- the line number and the wording of a refusal
- that a sentence which can be mended is, and just as described above
- that N in a new name is its sentence's place, and that no two new names are the same
- keeping track of the sent_ids that have been used, to tell whether a mended sentence passes
- all that happens to DEPS and to the ends of ranges
- the report of what was mended
- that every sentence reaches OUT, and that mending OUT again changes nothing
- that a sentence which passed in the input still passes in OUT

**The whole command.** Proved:
- It changes files only through Stet's atomic save, which replaces a file in one step.
- A run that names no input, as a file or as `-`, never creates or changes a file.
- `--fix` saves nothing if any line that reached mending is damaged.
- No line that it prints has a control character or a mark of direction. The help and the report of
  a wrong option are left out of that proof, and only the report is tested for it.
- No index, sum or requirement in its own code can fail, apart from its counts of lines, sentences,
  mistakes, files and names tried. Those are checked at run time, and have room for at least 2^56.
- Judging a sentence and outlining its tree always come to an end.

Only tested: that Stet's libraries don't crash on damaged input, and the loop in src/main.stet, which
judges each sentence of each file, prints the results, and sets the summary and the exit code. The
command is compared with a simple model on generated files. It's also run on a million words and on
sentences of 200,000, and what it draws of those is read back and compared with the file. `--fix` has
to undo generated slips exactly, also at those sizes. That OUT is whole or as it was is tested with a
kill, a power cut and a failing disk at each file operation.

It's proved that `--fix` saves only after its reading has ended without reporting a failure. That it has
then read all of the input that was named, and handed each sentence to mending, is only tested. So is
that, with no input named, it exits with 2 and leaves standard input unread.
