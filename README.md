# conllu

Validates CoNLL-U treebank files, checks that each sentence's tokens reproduce its text exactly, and
draws the valid sentences as trees.

    stet build                  # writes the command to tmp/main
    tmp/main [-q] [FILE...]     # reads standard input if there's no FILE, or for -

Trees go to standard output, and `-q` leaves them out. Mistakes and a summary go to standard error.
It exits with 0 if there are no mistakes, 1 if there are, and 2 for an unreadable file or a wrong
option. If the trees can't be written, it exits with 101, or with 141 if their pipe was closed.

    $ tmp/main examples/valid.conllu
    # es-1: Vengo del mar azul.
    1 Vengo (VERB, root)
    ├── 4 mar (NOUN, obl)
    │   ├── 2 de (ADP, case) [2-3 del]
    │   ├── 3 el (DET, det) [2-3 del]
    │   └── 5 azul (ADJ, amod)
    └── 6 . (PUNCT, punct)

    # en-1: Sue likes coffee and Bill tea
    2 likes (VERB, root)
    ├── 1 Sue (PROPN, nsubj)
    ├── 3 coffee (NOUN, obj)
    └── 5 Bill (PROPN, conj)
        ├── 4 and (CCONJ, cc)
        └── 6 tea (NOUN, orphan)

    2 of 2 sentences passed, 0 mistakes

    $ tmp/main examples/mistakes.conllu
    examples/mistakes.conllu:4: token "bark" lacks SpaceAfter=No, but the text continues "." with no space
    examples/mistakes.conllu:13: HEAD 2-3 is a range, and only a word can be a head
    examples/mistakes.conllu:18: the heads form a cycle: 2 -> 3 -> 2
    0 of 3 sentences passed, 3 mistakes

A word inside a range shows its written token in brackets. Empty nodes aren't drawn.

## What it checks
- **Layout:** UTF-8 in NFC, LF line ends, no byte-order mark at the start of any line, and one blank
  line after each sentence.
- **Comments:** they come first, with one `# sent_id` that's unique in the file, and one `# text`.
- **Columns:** ten, none empty, with spaces only inside FORM, LEMMA and MISC. UPOS and DEPREL are
  universal labels, and FEATS is well formed and sorted. A range has only a FORM, MISC and perhaps
  `Typo=Yes`. An empty node has no HEAD or DEPREL.
- **IDs:** words count up from 1, a range stands right before its two or more words and overlaps no
  other, and the empty nodes after word n are n.1, n.2 and so on.
- **Text:** the written tokens, with a space between them except after `SpaceAfter=No`, equal the text.
- **Tree:** one word has HEAD 0 and DEPREL `root`, every other head is a word, and there's no cycle.

It doesn't check what XPOS and DEPS hold, or whether a language has a given feature or subtype.

## A missing blank line
If a sentence already has a line with a word's ID, and then come one or more comments directly
followed by a line whose ID is `1`, a range from 1, or `0.1`, a new sentence starts at the first of
those comments. An ID is what stands before the first tab. The missing blank line is reported once,
at that comment, so the run exits with 1. Both sentences are judged as if the line were there, and
can still pass and be drawn.

That's the only way in which a missing blank line between sentences is found. Any other comment among
or after the words fails its sentence, and IDs that restart with no comment between are out of order.

## What's proved, and what's tested
**Splitting a file.** Proved, for each line that's read:
- No line that isn't blank is lost, repeated or moved, and each keeps its true number, from 1.
- A blank line ends its sentence. Any other ends one exactly where the rule for a missing blank line
  says.
- A line gets as many mistakes of layout as it has, and a missing blank line adds exactly one, at
  its comment. None is lost, and where a blank line is missing, each goes with its own sentence.

Only tested: that over a whole file a missing blank line changes nothing else.

**Judging a sentence.** Proved, from the bytes of its lines:
- It passes if and only if its lines are UTF-8 in NFC with no CR inside, and it meets every rule
  above for comments, columns, IDs, text and tree. All that other sentences can change is whether
  its sent_id has been used.
- The sentence that passed has the sent_id, text, IDs, forms, tags, heads, relations and
  `SpaceAfter=No` that its lines have. So its written tokens reproduce its text comment, it has one
  root, every other head is the ID of another of its words, and no word is its own ancestor.
- A sentence that fails has a mistake at one of its own lines, and none elsewhere but those of
  layout. Its mistakes are in the order of their lines.
- A line that's wrong in its encoding or its columns, or is a comment after a node, is blamed by its
  own number, and those checks blame no other. The check of IDs picks the first that's out of place.

These take the meaning of whitespace and NFC from Stet's libraries. Only tested: the two lists of
universal labels, the order of the ten columns, the wording of mistakes, and which of a sentence's
lines is blamed for its text, its tree, its sent_id or a missing or repeated comment.

**Drawing.** Proved:
- The outline from which a tree is drawn has every word once, and the nearest word above it that's
  indented less is its head.
- Each word is paired with its own ID, and with the range that covers it, if any does.
- A row is indented by four characters for each level.

Only tested: writing a label from that word, ID and range, printing each row with its own label,
and where the bars go.

**The whole command.** Proved:
- No line that it prints has a control character or a mark of direction. The help and the report of
  a wrong option are left out of that proof, and only the report is tested for it.
- No index, sum or requirement in its own code can fail, apart from its counts of lines, sentences,
  mistakes and files. Those are checked at run time, and have room for at least 2^56.
- Judging a sentence and outlining its tree always come to an end.

Only tested: that Stet's libraries don't crash on damaged input, and the loop in src/main.stet, which
judges each sentence of each file, prints the results, and sets the summary and the exit code. The
command is compared with a simple model on generated files. It's also run on a million words and on
sentences of 200,000, and what it draws of those is read back and compared with the file.
