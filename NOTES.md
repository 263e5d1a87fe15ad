# Notes

## Rules that must always hold
1. A sentence passes only if its written tokens reproduce its text comment exactly. A range supplies
   its own spelling in place of its words, and empty nodes supply nothing.
2. Every tree that's printed has one root and no cycles, and shows every word once, under its own head.
   Every head is a word of the same sentence, and never a range or an empty node.
3. A correct sentence is never refused, whatever is wrong with the sentences around it. A sentence ends
   at a blank line, at the end of its file, or where README.md's rule finds a missing blank line. There
   I get the trees and mistakes that I'd get with the line in place, apart from line numbers, plus that
   one mistake.
4. Nothing is dropped in silence. No line is lost or judged in two sentences, and each sentence either
   passes, or has a mistake reported at one of its lines. Each mistake has its true line number.
5. No file, however damaged, crashes the command or sends control codes to my terminal. A sentence with
   a damaged line never passes.
6. Mending never changes my analysis. No line that isn't blank is lost or moved, and none is added but
   one sent_id comment in a sentence that had none. Its own comments stay byte for byte, and every word
   keeps the same word as its head. Forms, lemmas, tags, relations, features and the MISC items that
   aren't about spacing say what they said.
7. `--fix` never gives a sentence a name that another sentence has.
8. After `--fix`, a correct sentence still passes, with its lines unchanged apart from layout. Mending
   OUT again changes nothing.
9. OUT is written whole or not at all. After any failure, a file that was there is as it was, with
   two limits. OUT stays mended if its trees can't be printed. And if the disk reports an error just
   after OUT was replaced, putting the old contents back is only tried: if that fails too, or the old
   file couldn't be read, OUT is the whole mended copy.
10. A run that names no input, or whose input has a damaged line, never creates or changes a file.

## Other rules
### Checking
- A file with no lines is valid, and has no sentences.
- An unreadable file doesn't stop the others from being checked, and its exit code 2 outranks 1.
- A sent_id can't be empty or contain whitespace, and counts as used even if its sentence fails.
- `#sent_id=a` is a sent_id comment, and `# sent_id` with no `=` isn't.
- The text starts after the `=` and at most one space. Any other space, even at its end, counts.
- `_` won't do as a word's UPOS or DEPREL. A subtype is checked for its shape.
- `SpaceAfter=No` is ignored on a word inside a range and on an empty node.
- In finding a missing blank line, a line with no tab has no ID, and one with a well-formed ID counts
  whatever else is wrong with it.
- Only a line with ten columns and a well-formed ID has a MISC that a comment can run into. Any other
  fails its sentence for its columns or its ID, and `--fix` doesn't refuse it.

### Reporting
- Byte-order marks at the start of a line are one mistake, and the line is then read without them.
  Anywhere else, U+FEFF is an ordinary character.
- All the CRs at the end of a line are part of its line end. One or several, they're the mistake of CR LF,
  which is reported once per file, at the first line that has it.
- A missing blank line is printed between the mistakes of its two sentences.
- A mistake in the text is reported at the first token that differs, or at the comment if text is
  left over. A missing root is reported at word 1, and a cycle once, at one of its words.
- Checks that would only echo an earlier mistake are skipped. After a line that can't be read, that's
  missing comments, the IDs, the text and the tree. After the first ID that's out of order, it's the
  other IDs, the text and the tree. After a HEAD that isn't a number, it's the tree. In a sentence
  with no words, it's a missing or repeated text comment, the IDs, the text and the tree.
- A line with a NUL byte can't be read, like one that isn't UTF-8, so it gets no other mistake but
  those of layout. A line with both faults is reported as not UTF-8.
- Control and direction characters are printed as in `<U+001B>`. Messages do the same for invisible
  characters and unusual spaces.

### Mending
- In numbering sentences, `--fix` counts those that the summary counts, so comments with no words
  count as one.
- A sentence isn't renumbered if it has a malformed ID, such as `0` or `2a`, or a DEPS item with no colon.
- In sorting DEPS, a head of 0 comes first, and a range comes right before its first word.
- In mending spacing, an empty MISC has no items, and one that's left empty becomes `_`.
- The mends are reported only once OUT is saved. If the input can't be read or OUT can't be written,
  that one message is all that's printed.
- `--fix` stops reading at the end of the first sentence that has a damaged line.
- OUT can't be a pipe or a terminal, which can't be written whole or not at all. `/dev/null` is
  allowed, and shows what a run would do. If OUT is a symbolic link, the file behind it is replaced.
