# conllu

This command is for linguists who keep treebanks in CoNLL-U, the format of Universal Dependencies v2.
It checks a file, reports its mistakes by line and draws its valid sentences as trees. With `--fix`, it
also mends mechanical slips, such as IDs that are out of order, and leaves your analysis as it was.

## What a sentence looks like
A sentence has some comments, then a line for each word, and then a blank line. This one is from
examples/valid.conllu:

    # sent_id = es-1
    # text = Vengo del mar azul.
    1	Vengo	venir	VERB	_	Mood=Ind|Number=Sing|Person=1	0	root	_	_
    2-3	del	_	_	_	_	_	_	_	_
    2	de	de	ADP	_	_	4	case	_	_
    3	el	el	DET	_	Definite=Def|PronType=Art	4	det	_	_
    4	mar	mar	NOUN	_	Number=Sing	1	obl	_	_
    5	azul	azul	ADJ	_	Number=Sing	4	amod	_	SpaceAfter=No
    6	.	.	PUNCT	_	_	1	punct	_	_

Each line has ten columns, separated by tabs: ID, FORM, LEMMA, UPOS, XPOS, FEATS, HEAD, DEPREL, DEPS and
MISC. A `_` stands for no value. HEAD is the ID of the word that this one depends on, or 0 for the root.
A *range*, such as `2-3`, is one written token that covers several words. An *empty node*, with an ID
such as `5.1`, is a word that's understood but unwritten. A *node* is a line of any of these three kinds.

## Checking a file
Run `stet build`, which writes the command to tmp/main. Then give it any number of files. It reads
standard input for `-`, or if you name none.

    $ tmp/main examples/valid.conllu
    # es-1: Vengo del mar azul.
    1 Vengo (VERB, root)
    ├── 4 mar (NOUN, obl)
    │   ├── 2 de (ADP, case) [2-3 del]
    │   ├── 3 el (DET, det) [2-3 del]
    │   └── 5 azul (ADJ, amod)
    └── 6 . (PUNCT, punct)

    # en-1: Sue likes coffee and Bill tea
    2 likes (VERB, root)
    ├── 1 Sue (PROPN, nsubj)
    ├── 3 coffee (NOUN, obj)
    └── 5 Bill (PROPN, conj)
        ├── 4 and (CCONJ, cc)
        └── 6 tea (NOUN, orphan)

    2 of 2 sentences passed, 0 mistakes

A word inside a range shows its written token in brackets. Empty nodes aren't drawn, and neither is a
sentence that fails.

    $ tmp/main examples/mistakes.conllu
    examples/mistakes.conllu:4: token "bark" lacks SpaceAfter=No, but the text continues "." with no space
    examples/mistakes.conllu:13: HEAD 2-3 is a range, and only a word can be a head
    examples/mistakes.conllu:18: the heads form a cycle: 2 -> 3 -> 2
    0 of 3 sentences passed, 3 mistakes

Trees go to standard output, and `-q` leaves them out. Mistakes and the summary go to standard error.
The command exits with 0 if there are no mistakes, and with 1 if there are. It exits with 2 for a wrong
option, an unreadable file, or a `--fix` that's refused or can't be saved. If the trees can't be written,
it exits with 101, or with 141 if their pipe was closed.

## Mending a file
`--fix OUT FILE` reads FILE, or standard input for `-`, and writes a mended copy to the file OUT. It says
what it mended, and then prints and exits as checking OUT would. All the line numbers are OUT's.

    $ tmp/main -q --fix tmp/out.conllu examples/mistakes.conllu
    tmp/out.conllu:1: mended spacing
    tmp/out.conllu:13: HEAD 2-3 is a range, and only a word can be a head
    tmp/out.conllu:18: the heads form a cycle: 2 -> 3 -> 2
    1 of 3 sentences passed, 2 mistakes

It mends layout, a missing sent_id, IDs, the order of features and `SpaceAfter=No`. The two mistakes that
are left here need a linguist. To mend a file in place, name it twice, as in `--fix FILE FILE`. **OUT is
replaced without asking,** so read the [limits](#limits) first.

## What's proved
The compiler proves these for every input. They refer to [the rules in full](#the-rules-in-full), and take
the meaning of whitespace and NFC from Stet's libraries.

- **Splitting.** As each line is read, none that isn't blank is lost, repeated or moved, and each keeps
  its true number. Sentences end just where the rules say, and each mistake of layout is counted.
- **Verdicts.** A sentence passes if and only if its own lines keep all the rules, and its sent_id hasn't
  been used. So its tokens reproduce its text, it has one root and no cycle, and every head is a word.
- **Mistakes.** A sentence that fails has a mistake at one of its own lines. A line that's damaged, or
  wrong in its encoding or its columns, is blamed by its own number.
- **Trees.** The outline from which a tree is drawn has every word once, under its own head.
- **Mending.** Mending a sentence keeps its lines in order, and keeps its comments, forms, lemmas, tags,
  DEPRELs, features and the MISC items that aren't about spacing. Each HEAD names the line that it named.
  A sentence that would pass takes no mend. That a mended one passes is checked on every call.
- **New names.** The only line that a sentence can gain is a missing sent_id. Its name is the first of
  `sN`, `sN-2` and so on that none of the sentences given to mending has.
- **Saving.** Files are changed only by Stet's atomic save. Nothing is saved if no input was named, if
  reading it failed, or if a line that reached mending is damaged.
- **Safety.** No printed line has a control character or a mark of direction, leaving aside the help and
  the report of a wrong option. No index or sum in the program's own code can fail, apart from counts
  that have room for 2^56. Judging a sentence and outlining its tree always come to an end.

## What's only tested
- **The whole run.** Tests show that every line of the input is judged or mended and reaches OUT, that
  the summary and the exit code are right, and that a missing blank line changes nothing else. They also
  show that `--fix` with no input exits at once, and that Stet's libraries survive damaged input.
- **The rules' details.** The lists of universal labels and the order of the ten columns are tested.
- **What's printed.** The labels and bars of a drawing are tested, and so are the wording of messages,
  the report of mends, the line given in a refusal, and the line that's blamed for a text, a tree or a
  comment. The report of a wrong option is tested for control characters.
- **Mending.** Tests show that a sentence which can be mended is, just as the rules say, including its
  DEPS and its ranges, and that mending keeps track of which sent_ids have been used. They show that N
  is the sentence's place in the file, that no two new names are the same, that a sentence which passed
  still passes in OUT, and that mending again changes nothing.
- **Failures.** That OUT is whole or as it was is tested with a kill, a power cut and a failing disk at
  each file operation.

The tests compare the command with simple models on generated files, and run it on a million words and on
sentences of 200,000.

## Limits
- A named OUT is replaced, even by an empty pipe, or by `--fix *.conllu` with two matches.
- An edit that's saved while a file is being mended in place is overwritten.
- Mending in place leaves other hard links with the old contents.
- A file that's cut off inside its last MISC can be mended as layout, and pass.
- Renumbering leaves IDs in MISC, such as `CopyOf=2`, and in comments, so check those by hand.
- A no-break space or two spaces between tokens fail the sentence, and only changing the text helps.
- Only `# sent_id` and `# newdoc` are found when they run into a line. One that holds a tab fails that
  line for its columns, and `--fix` doesn't refuse it.
- Mending very short sentences takes three to six times the file's size in memory. An ordinary file
  takes about its own size, or about twice that if a sent_id is missing.

## The rules in full
### What's checked
- **Layout.** Lines end with LF, and none starts with a byte-order mark. One empty line follows each
  sentence. A mistake of layout makes the run exit with 1, but the sentence beside it can still pass.
  Any other mistake fails its sentence.
- **Encoding.** A line is UTF-8 in NFC, and has no NUL byte or CR inside it.
- **Comments.** They come first. There's one `# text`, and one `# sent_id` that's unique in its own file.
- **Columns.** There are ten, and none is empty. Spaces may stand only inside FORM, LEMMA and MISC. UPOS
  and DEPREL are universal labels, and FEATS is well formed and sorted. A range has only a FORM, MISC
  and perhaps `Typo=Yes`. An empty node has no HEAD or DEPREL.
- **Joined files.** No node has `# sent_id` or `# newdoc`, spelled exactly so, in its MISC. `cat` leaves
  that if a file has no final line end.
- **IDs.** Words count up from 1. A range stands right before its two or more words, and overlaps no
  other. The empty nodes after word n are n.1, n.2 and so on.
- **Text.** The written tokens, with a space between them except after `SpaceAfter=No`, equal the text.
- **Tree.** One word has HEAD 0 and DEPREL `root`, every other head is a word, and there's no cycle.

The command doesn't check what XPOS and DEPS hold, or whether a language has a given feature or subtype.

### A missing blank line
If a sentence already has a line with a word's ID, and then come one or more comments directly followed
by a line whose ID is `1`, a range from 1, or `0.1`, a new sentence starts at the first of those comments.
An ID is what stands before the first tab. The missing blank line is reported once, at that comment, and
both sentences are judged as if it were there. Any other comment among or after the words fails its
sentence, and IDs that restart with no comment between are out of order.

### What's mended
Layout is always mended, and is reported once as `OUT: mended layout`. Byte-order marks at a line's start
and all CRs at its end go. Each sentence is followed by one empty line, and no other line is blank.

Four more mends are tried on each sentence, in this order. It takes them only if it then passes, and
otherwise its lines are copied byte for byte, apart from layout. They're reported at its first line.
1. **A missing sent_id** is added as `# sent_id = sN`, directly before the `# text` comment. N is the
   sentence's place in the file, from 1, counting those that fail too. If any sent_id comment in the
   input has `sN`, earlier or later, and whether its sentence passes or fails, the name is the first of
   `sN-2`, `sN-3` and so on that none has. A sent_id comment that's there is never changed or added to,
   even if it's empty or has a space in its name.
2. **IDs** that are out of place are renumbered, and lines never move. Each HEAD, both ends of each range
   and the head of each DEPS item follow the node that they named, and DEPS is then sorted by head.
   Nothing is renumbered if an ID occurs twice, or if one of those references names no node. So give a
   new word any number that its sentence doesn't use, such as 99.
3. **FEATS** is sorted if only its order is wrong, and so are each feature's values.
4. **Spacing** is mended if the text is the written tokens with one plain space or none between each two.
   A token whose spacing is wrong loses its `SpaceAfter=` items, and gets `SpaceAfter=No` last if no
   space follows it. The last token, words inside a range and empty nodes are left alone.

### When OUT is written
OUT is replaced in one step, once all the input has been read, so it's never left half written. If the
disk reports an error after that step, the old contents are put back, as far as the disk allows. OUT is
saved before its trees are printed, and stays saved if they can't be. `--fix OUT` with no input named is a
wrong option, which neither reads standard input nor touches a file.

A damaged input is refused. A line is damaged if it isn't valid UTF-8, as in a UTF-16 or compressed file,
if it has a NUL byte, or if `# sent_id` or `# newdoc` has run into its MISC. Text that merely isn't in NFC
isn't damaged. `--fix` then neither creates nor changes OUT, and prints just one message, which gives the
first damaged line of the input.

## Finding your way in the code
The modules in src/ import each other in one direction only. Start with main.stet, and follow a sentence:
- **Reading.** blocks.stet splits a file into sentences. draft.stet reads each one's lines, by the rules
  in encoding.stet, comment.stet and node.stet.
- **Judging.** validator.stet gives the verdict, with the rules about a whole sentence in sentence.stet.
  drawing.stet draws one that has passed.
- **Mending.** damage.stet refuses a damaged input, and mender.stet holds sentences back until they can be
  named. mending.stet tries the four mends, mended_file.stet builds the copy, and saving.stet saves it.
  analysis.stet says what a mend has to leave alone.

A module's tests are beside it, and those of the whole command are in src/end_to_end/, by subject. The
scripts in test/ run the built command. `stet prove` checks the proofs, and `stet test --scripts` runs all
the tests. NOTES.md has the rules that must always hold, and some finer points.
