# Notes

## Open questions
None.

## Rules that must always hold
1. An origin counts for a claim exactly when a real trail of citations leads from the claim to it,
   with nothing retracted on the way, and it comes with a trail that I can follow. So a circle of
   reports adds nothing and keeps nothing alive, and a retraction never takes away support that has
   a separate, intact trail.
2. One origin counts once, however many reports repeat it and however many routes lead to it.
3. No two records have ids that look the same.
4. A retraction tells me every claim that lost an origin, and which ones it lost, and names no other
   claim as affected. Retracting several sources in one command tells me just what retracting them
   one after another would.
5. The line that `retract` suggests, added to the file as printed, loads and retracts just those
   sources. If the file needs a newline first, I'm told.
6. A report is a weak point exactly when retracting it alone would cost the claim an origin, and
   it's shown with just the origins that would be lost.
7. The origins under a claim's citations, firsthand ones included, are together just those that
   count for it.
8. A claim with no origin always shows why: it cites nothing, or it has a dead end.
9. An entry that can't be right, such as a citation of an id that doesn't exist, is refused with its
   line's number, even if a comment follows it. It's never skipped.
10. An arrow that points at a source in the file is never taken for part of an id or a description.
    It points at the word after it, and any Unicode space ends that word, so it never points at an
    id that has such a space in it.
11. A comment never cites or retracts anything. Every source in a file that loads can be cited and
    retracted by its id, with or without a comment after it.

## Other rules
### Support
- A citation covers a whole report, so a claim gets every origin that its reports lead to. An article
  that has separate sources for separate statements has to be recorded once for each statement.
- When it's traced, a standing origin is its own one origin, and a retracted source has none.
- Of two equally short trails, the one that takes the earlier citation where they part wins. That
  also orders origins that are equally near.

### Retractions
- A retraction is for good. A later citation of that source is accepted, and gives no support.
- Repeating a `retract` line in a file changes nothing, but the `retract` command refuses a source
  that's already retracted.
- A claim's lost origins are listed in the order that `origins` gave them just before.
- If one of several sources can't be retracted, the command prints only the error for the first such
  source.
- The warning of a missing newline comes after the output, and isn't given if the output was lost.

### Explanations
- An explanation lists origins in the order that `trace` gives for the claim, even under a report
  that would trace them in another. Weak points that cost as many origins and are equally near are
  ordered as origins are.
- `explain` explains a claim as often as it's named. If it refuses an id, it prints only the error
  for the first such id. A retracted source is refused like a standing one, as not a claim.
- Explaining a claim with five citations, twenty origins and 200,000 reports behind it takes a few
  seconds at most, in a chain, a circle or a tangle.

### Files
- A Unicode space is any character with the property White_Space, which includes tabs and line
  breaks. Two spaces in the middle of an id look different from one.
- Only a space, a tab or a form feed parts a comment from the word before it. After another space,
  such as a no-break one, a `#` is inside a word, since an id can have such a space.
- Of several mistakes in a file, one is pointed out: the first in a keyword or a record, or else the
  first in a citation or a retraction. An arrow that points at a source ranks as a citation, unless
  it's at an end of the id or the start of the description, which is a mistake in the record.
- A record's own mistakes rank in this order: a missing id, such an arrow, an id that's in use or
  looks like an earlier one, an id that can't be printed, and an id that begins with `#`.

### Printing
- The command prints a description's tabs as spaces. Its other control characters, line separators
  and direction marks print as U+FFFD, so that a record can't reorder a line.
- An error writes codes such as `<U+200B>` in a file's name and in a mistyped command or option too.
  But there a control character or a direction mark is written as its bytes, such as `\x1b`.
