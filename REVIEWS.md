# Reviews

## 2027-01-06, of commit 6c5daee
Two bugs, both in `--fix`. I found none in checking or drawing.

### What I tried
- 4,000 generated files, against a separate model of README.md's rules. They mixed ranges, empty nodes,
  all four mends, clashing names, forms that look like comments, bad layout, stray characters and files
  cut short. Every verdict and every OUT agreed, and mending again changed nothing. One file showed bug 2.
- A million words, sentences of 200,000 words, and as many comments, features or cycles, with `-q`.
  None took over 5 seconds, with or without `--fix`.
- Links, folders, devices, odd file names, closed input, full output, the same file twice, three runs at
  once, a file replaced during a run, the command piped into itself, and UTF-16 and gzip files.

### Bug 1: mending in place destroys the contents of a UTF-16 or compressed treebank
This is a correct Punjabi sentence, saved as Windows saves "Unicode text":

    printf '\xef\xbb\xbf# sent_id = a\r\n# text = ਆਉ\r\n1\tਆਉ\t_\tVERB\t_\t_\t0\troot\t_\t_\r\n\r\n' |
      iconv -f UTF-8 -t UTF-16LE > u.conllu
    tmp/main --fix u.conllu u.conllu
    iconv -f UTF-16 -t UTF-8 u.conllu

**Right answer:** the file is reported as not UTF-8, and its words are still there to be converted. Rule
10 in NOTES.md says that after mending, comments and forms "say what they said".

**What it did:** it said `mended layout`, reported mistakes and exited with 1, with two bytes gone from
inside the words. The text and the word's line now read as one, `# text = ਆഊ਀㄀ऀ؀ਊ`, a tab, `VERB` and so
on. Malayalam `അവൻ` with LF line ends is garbled too. English just gains a stray character at the end.

The same happens to a compressed file, unless it's lucky. I gzipped 20,000 correct one-word sentences,
with the MD5 sums of 0 to 19999 as their words, and ran `--fix z.gz z.gz`. It went from 551,795 bytes to
551,791, `zcat` reported a CRC error, and only 98 sentences of what it recovered passed.

### Bug 2: a sentence that passed fails after `--fix`
The first sent_id line ends in two CRs:

    printf '# sent_id = a\r\r\n# text = Hi\n1\tHi\t_\tX\t_\t_\t0\troot\t_\t_\n\n' > t.conllu
    printf '# sent_id = a\n# text = Yo\n1\tYo\t_\tX\t_\t_\t0\troot\t_\t_\n\n' >> t.conllu
    tmp/main t.conllu
    tmp/main --fix out.conllu t.conllu

**Right answer:** "Yo" gets the same verdict in both runs. Rule 11 in NOTES.md says that a correct
sentence still passes after `--fix`.

**What it did:** the check passed and drew "Yo". `--fix` failed it, with `out.conllu:5: sent_id "a" was
already used on line 1`. This is minor, since the input is rare and nothing is lost.

### For the owner to decide
I saw each of these. They're documented or could be meant, but could hurt a user.
1. **Should a failed pipe or a wildcard wipe a treebank?** `cat missing | tmp/main --fix train.conllu -`
   empties train.conllu. With two files in the folder, `--fix *.conllu` replaces the first with the
   second. Both exit with 0.
2. **Should renumbering warn about IDs in MISC?** I added a word, numbered 99, at the start of "Sue likes
   tea". An empty node's `CopyOf=2` meant "likes", and now means "Sue". The run exits with 0.
3. **Should `--fix` ever write a repeated sent_id?** If sentence 1 has none, and sentence 2 is called `s1`
   and has only `Number=Sing|Case=Nom` wrong, both end up as `s1`. Sentence 2 isn't mended, and a
   reference to `s1` now finds the wrong sentence. Typing in one sentence and editing the next, in a file
   that `--fix` numbered, is enough. If sentence 2 is correct, sentence 1 gets no name at all. These are
   the two open questions in NOTES.md.
4. **Should mending in place notice that the file has changed?** A new version that was saved half a
   second into a run on a million words was overwritten by the mended old one. The run exited with 0.
5. **Should a file that ends in the middle of a line be mended?** One cut off at `Gloss=hel`, in its last
   word's MISC, gets `mended layout` and exits with 0, so no sign of the cut is left.

## 2027-01-07, of commit 39a0893
I found no new bug. The code hasn't changed since the review above, and both of its bugs still happen.

### What I tried
- **Drawings:** 20,000 random trees of up to 150 words, with ranges, empty nodes and forms that look like
  branches or labels. All matched a separate model byte for byte, bars and labels included, with and
  without `--fix`. A tree 20,000 words deep was drawn in under 2 seconds.
- **Unicode:** 702,751 forms, with nearly every character of Unicode 14 and random runs of combining marks
  and jamo. Each verdict on NFC and whitespace agreed with Python's, and no control code was printed. A
  form of 100 MB, or of 400,000 marks, took under 5 seconds. Mending in place left files in Latin-1,
  Windows-1251, Shift JIS, GBK and Big5 as they were.
- **Interrupted and slow runs:** Ctrl-C and other signals while reading, a terminal that hangs up, and a
  limit on file size each left OUT as it was. Nothing was lost in pipes that don't block or that stall
  for two minutes, or from a named pipe whose writer came late.
- **Saving and options:** mode, owner, extended attributes, names of 255 bytes, links into other folders,
  an OUT that looks like an option, and 5,000 files in one run. Mending in place leaves a file's other
  hard links with the old contents.
- **Memory:** `--fix` took 41 MB for 30 MB of 20-word sentences, and 77 MB with no sent_ids. A million
  one-word sentences took 3 and 6 times their file's size, which is more than README.md suggests.

### For the owner to decide
These follow the five above. I saw each, and each keeps the rules as they're written, but could hurt a user.

6. **Should NUL bytes be a mistake?** A crash or a bad copy can leave a block of zeros in a file. If that
   starts in one comment and ends in another, it can read as one long comment, and the file passes with
   sentences missing. This says `990 of 990 sentences passed, 0 mistakes`, and exits with 0:

       for i in $(seq 1000); do
         printf '# sent_id = %d\n# text = Hi\n1\tHi\t_\tX\t_\t_\t0\troot\t_\t_\n\n' $i
       done > z.conllu
       dd if=/dev/zero of=z.conllu bs=512 seek=5 count=1 conv=notrunc
       tmp/main -q z.conllu

   In 3,000 renamed copies of examples/valid.conllu, I zeroed 499 blocks of 4 KB, one at a time. The
   file passed for 33 of them.
7. **Should `--fix` rename a sentence whose sent_id has run into the line before?** `cat` does that when
   the first file has no final line end:

       printf '# sent_id = a\n# text = Hi\n1\tHi\t_\tX\t_\t_\t0\troot\t_\t_' > a.conllu
       printf '# sent_id = news-7\n# text = Yo\n1\tYo\t_\tX\t_\t_\t0\troot\t_\t_\n\n' > b.conllu
       cat a.conllu b.conllu | tmp/main -q --fix all.conllu -

   A plain check reports the missing sent_id. `--fix` says `mended layout` and `mended sent_id`, and exits
   with 0. `news-7` is now called `s2`, and the MISC of "Hi" is `_# sent_id = news-7`, which passes.
8. **Should a no-break space between tokens fail a sentence?** NOTES.md says that it does, but French
   often has one before `!`, `?` and `:`. With one in `# text = Oui !`, the mistake is `token "Oui" lacks
   SpaceAfter=No`. Adding that only moves the mistake to `!`, and neither `SpacesAfter=\u00A0` nor `--fix`
   helps. The user has to change the text, and the message doesn't say so.
