# Reviews

## 2027-01-06, of commit 2a2f8c8
No bug found. Seven gaps that README.md or NOTES.md names could hurt a user, and are listed below.

### What was tried
- All four commands against a separate model, on 3,000 random files with circles, ties, repeats,
  comments and mixed line ends. Every output was the same.
- Every character that an argument can have, in an id: the id is refused, or the line that `retract`
  suggests for it works. Every character that NFD changes, beside that spelling: all are refused.
- Comments after odd spaces and line breaks, arrows in descriptions, and ids that resemble options.
- A file that's empty, doubled, cut short, not UTF-8, behind a link or a pipe, or begins with a
  byte-order mark. The command's own output as its input, and a full disk for its output.
- A circle of a million reports, 300,000 claims, 200,000 origins or dead ends, four million
  citations, and a line of a million arrows or breaks. Each took under 3 seconds.
- The library from another project: README.md's example, retracting from a copy, and odd ids.

### For the owner to decide
Each was seen, and those most worth a look come first. ` / ` separates a file's lines.

1. **What reads as a comment can retract a source, if an id begins with `#`.** Start with
   `claim c / origin tip / origin memo / cite c -> tip memo`.
   - With `origin # todo / retract tip # memo`, memo is retracted too, and c has no origin.
     `retract # memo` retracts it as well, where it's otherwise refused.
   - With `origin #1 / retract tip #1 memo`, all three are retracted. Add `# withdrawn` to that line,
     and memo counts for c again, with no warning. The command itself suggests such lines.

   This exception keeps rule 9 of NOTES.md, but the ticket has none: "A source that's only mentioned
   in a comment is never cited or retracted by it." Should it stand?
2. **Citing such an id drops it, and every source after it, with no warning.** On
   `claim c / origin memo / origin #1 / origin tip / cite c -> memo #1 tip`, c has only memo. That's
   as the ticket says, but an exhibit's number or a hashtag is a likely id. Should a file have one?
3. **A retraction is lost if it's appended to a last line that has a comment and no newline.** On
   `claim c / origin tip / origin memo / cite c -> tip memo / retract tip # withdrawn`, appending the
   suggested `retract memo` by `>>` makes `# withdrawnretract memo`. The file loads, and memo still
   counts. Without the comment, the joined line is refused. README.md says that the suggestion needs
   a line of its own. Is that enough?
4. **One source can count as several.** A claim that cites the origins `memo`, `Memo`,
   `<U+FF4D>emo` (a wide m) and `m<U+0435>mo` (a Cyrillic e) has 4 independent origins. `o` and
   `o<U+2800>`, which ends in a blank Braille cell, count as two.
5. **A citation on a record's line is lost if it's slightly off.** On
   `claim c / origin memo / cite c -> r / report r Seen -> memo.`, c has no origin, with no warning.
   The same goes for `-> mmeo`, for `→` or `=>` as the arrow, for an id with a no-break space, and
   for `-><U+200B>memo`, where nothing wrong can be seen. `explain` does say that r cites nothing.
6. **An entry can still hide behind an unusual line break.** `# note<U+2028><U+00A0>retract memo`
   and `# note<U+2028>retract<U+00A0>memo` load as comments, so memo counts, though some editors show
   a retraction on a line of its own.
7. **Many claims over one tangle are slow, and slowest to explain.** With 1,000 claims and one origin
   around 100,000 reports that each cite four others, `claims` took 34 seconds, as README.md says.
   `explain` took 132, for which it gives no figure.

### What's called proved
Each rule in README.md has claims that bear it out, but for "a comment cites and retracts nothing".
Its claim has the exception in item 1, and README.md now says so there. It also says that the gap in
how an id looks is shared by the rule on refusals, and no longer says that an explanation gives a
retracted source's kind.

## 2027-01-06, a second review, of commit 5bf48a0
No bug found, in places where the review above didn't look. Its seven gaps are still open, and five
more are listed below.

### What was tried
- 200 random graphs with long trails and circles, of 100 to 400 reports. In each, 80 sources were
  retracted in one command, the suggested line was added, and one claim's weak points were compared
  with retracting each report in turn. A separate model gave the same answers, in the same order.
- The library, on a graph of 100,000 reports that was built from a known answer, with questions and
  refused calls between the additions. Then 100 retractions from copies of it, in four tasks at once.
- Times and memory for other shapes: 50,000 ids on a command line, nine million citations among
  6,000 records, 300,000 long ids that aren't ASCII, and an id with 400,000 accents. Each took about
  5 seconds or less, but for items 1 and 4.
- A file that's replaced while the command runs, one in UTF-16, and one with a UTF-16 line appended.
  Odd file names, arguments that are empty or aren't UTF-8, keywords as ids, and errors that quote
  very long ids or count mixed line ends.

### For the owner to decide
Each was seen, and those most worth a look come first.

1. **Retracting many sources at once can take minutes, even with one claim and no tangle.** Let c
   cite 100,000 reposts, which each cite the origin tip. `retract` took 5 seconds for 1,000 of the
   reposts, 53 for 10,000 and 206 for 50,000. With those 50,000 on a `retract` line in the file,
   `claims` took 0.14. And where 1,000 claims cite one page that cites 10,000 such reposts, retracting
   500 took 182 seconds. This is the nearest to a bug. It isn't counted as one, since README.md gives
   the cost: a search for each claim that each retraction reaches. But was "one search for each claim
   is enough" meant to allow one for each source too?
2. **A copy counts as a second witness if the arrow on its line is slightly off.** On
   `claim c / origin memo / origin copy A scan -> memo. / cite c -> memo copy`, c has 2 independent
   origins. So item 5 above can overstate support, as well as lose it. It also happens where the word
   after the arrow looks the same as the id by README.md's own rule, as `cafe<U+0301>` does beside
   the origin `caf<U+00E9>`. Should at least that be refused?
3. **An appended retraction is lost after a description too, with no comment in the file.** On
   `claim c / cite c -> tip / origin tip A forum post`, with no last newline, appending the suggested
   `retract tip` makes the description `A forum postretract tip`. The file loads, and tip still
   counts. So a cure for item 3 above has to cover more than comments.
4. **A long chain with an origin at each step is costly, though it's no tangle.** With 50,000 reports
   that each cite their own origin and the next two reports, `explain` took 49 seconds for one claim,
   where `claims` took 0.1. With 10,000 that each cite their own origin and the next report, the file
   is 0.5 MB, but `trace` used 2.4 GB to print 440 MB, and `explain` 2.9 GB to print 350 MB.
   README.md's only figure for memory is 300 MB.
5. **A byte that isn't UTF-8 is refused with no line number.** With a Latin-1 `é` in a description on
   line 502, the error says only that the file `isn't UTF-8 text`, with exit code 2. That's fair for
   an unreadable file, but leaves the user to hunt for one pasted character.
