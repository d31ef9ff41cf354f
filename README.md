# evidence
This is a library for fact-checkers, with a small command that drives it. It tells you whether five
articles behind a claim are five witnesses or one rumor repeated, and what's left when a source is
retracted.

You record three kinds of thing. A **claim** is a statement to check. An **origin** is firsthand,
such as an interview or a document. A **report** passes on what it cites. Reports and origins are
both called **sources**, and claims and reports cite them. An origin counts for a claim, once, if a
trail of citations leads from the claim to it with nothing retracted on the way. Such a trail is
called **standing**.

## An example
These are the records in demo/bridge.txt. Read `->` as "cites".

    # What's being said about the Mill Road bridge.

    claim   cracks   The bridge has cracks
    claim   closure  The bridge will close in May
    claim   bribe    The inspector took a bribe

    origin  tip      An anonymous forum post
    origin  memo     The city engineer's memo
    origin  mayor    An interview with the mayor

    report  herald   The Herald
    report  courier  The Courier
    report  radio    Valley Radio
    report  blog     The Roadwatch blog
    report  wiki     A wiki page
    report  gazette  The Gazette
    report  digest   The Weekly Digest

    # Five articles, and one rumor. The Herald, the wiki and the blog cite each other in a circle.
    cite cracks  -> herald courier radio blog wiki
    cite herald  -> wiki
    cite wiki    -> blog
    cite blog    -> herald tip
    cite courier -> herald
    cite radio   -> courier

    # Three origins, and two routes to the memo.
    cite closure -> gazette radio memo
    cite gazette -> memo mayor

    # Nothing but a report that cites itself.
    cite bribe   -> digest
    cite digest  -> digest

Run `stet build`, which writes the command to tmp/main. Then `claims` counts the origins behind
every claim. The five articles about the cracks turn out to have only one.

    $ tmp/main claims demo/bridge.txt
    cracks (The bridge has cracks): 1 independent origin
    closure (The bridge will close in May): 3 independent origins
    bribe (The inspector took a bribe): 0 independent origins

`trace` shows a shortest trail to each origin of a claim, or of any other record.

    $ tmp/main trace demo/bridge.txt cracks
    cracks (The bridge has cracks): 1 independent origin
      tip (An anonymous forum post)
        cracks -> blog -> tip

`retract` shows which claims would suffer if a source were retracted. You can name several sources,
and it applies them in turn. No command ever changes the file.

    $ tmp/main retract demo/bridge.txt tip
    Retracting tip affects 2 claims.
      cracks loses tip, and is now unsupported
      closure loses tip, and has 2 independent origins left
    The file is unchanged. To make this last, add the line: retract tip

`explain` shows what a claim's support hangs on: what each of its citations gives it, which reports
it can't do without, and where its trails stop short of an origin.

    $ tmp/main explain demo/bridge.txt cracks bribe
    cracks (The bridge has cracks): 1 independent origin
      Cites:
        herald gives tip
        courier gives tip
        radio gives tip
        blog gives tip
        wiki gives tip
      Weak points:
        without blog, it loses tip, and is unsupported
    bribe (The inspector took a bribe): 0 independent origins
      Cites:
        digest gives nothing
      Dead ends:
        digest cites only itself

## Writing a file of records
The file is UTF-8 text, with one entry on each line, in any order.

| Entry | What it means |
|-|-|
| `claim ID DESCRIPTION` | There's a claim with this id. `report` and `origin` lines have the same form. |
| `cite ID -> SOURCE...` | This claim or report cites each of these sources. |
| `retract SOURCE...` | Each of these sources has been retracted. |

An id is any word, such as a URL, and the description after it is optional. A comment starts with
`#`. It has a line to itself, or ends a citation or a retraction:

    cite    herald -> memo  # on page 2
    retract herald          # withdrawn on 5 March

If a line can't be right, the command answers nothing, and gives you that line's number. But there
are [a few slips that it can't notice](#slips-that-it-cant-notice).

## Using the library
Add it to your project with `stet add path/to/evidence checks/evidence`, where the path is that of
the evidence/ folder here.

    import checks/evidence

    fn main() {
      var graph = evidence.Graph.new()
      graph.add(:claim, "cracks", "The bridge has cracks")
      graph.add(:report, "herald")
      graph.add(:report, "courier")
      graph.add(:origin, "tip", "An anonymous forum post")
      graph.cite("cracks", "herald")
      graph.cite("cracks", "courier")
      graph.cite("courier", "herald")
      graph.cite("herald", "tip")

      Console.print("{graph.origins("cracks").size}")  // 1
      for trail in graph.trails("cracks") {
        Console.print(trail.ids.join(" -> "))  // cracks -> herald -> tip
      }

      for loss in graph.retract("tip").affected {
        Console.print("{loss.claim_id} has {loss.standing_count} left")  // cracks has 0 left
      }
    }

| Call | What it does |
|-|-|
| `add(kind, id, description)` | Adds a record. |
| `cite(from, to)` | Records that a claim or a report cites a source. |
| `origins(id)` | Lists the independent origins that still stand, nearest first. |
| `trails(id)` | Gives a shortest standing trail to each of them. |
| `explain(claim)` | Gives a claim's `origins`, `citations`, `weak_points` and `dead_ends`, as data. |
| `retract(source)` | Retracts it, and lists the claims that lost origins (`affected`), and those that led to it but lost none (`unharmed`). |
| `retract_each(sources)` | Retracts them in turn, and gives what `retract` would for each, with one search for each claim in all. If one is refused, it retracts none. |
| `mark_retracted(source)` | Retracts a source without working out those lists. |
| `get(id)`, `ids(kind)` | Read records back. |
| `records.load(text)` | Builds a graph from a file's text. It's in the module `evidence/records`. |
| `records.line_number_after(start)` | Says which line a file has got to after this much of its text. |

A call that's refused fails with a `Problem`, or for `load` a `BadLine`. The graph lives in memory.
To ask "what if", retract from a copy of it.

## What's proved
The compiler proves that these rules hold of the library's calls, for every graph. What the command
prints is only tested.

**Origins and trails**
- The origins that are listed are exactly those with a standing trail, and none is listed twice. So
  many routes count once, and a circle adds nothing and keeps nothing alive.
- Each of those origins gets one standing trail, of real citations.

**Retractions**
- `retract` and `mark_retracted` change no other record and no citation, and give nothing new
  support. An origin still counts if it had a standing trail that avoids the retracted source.
- A claim is listed as affected exactly when it lost an origin. It comes with just the origins that
  it lost, each once, and the true number left.
- A claim is listed as unharmed exactly when it had a standing trail to the source, and lost no
  origin. Both lists are in the order that the claims were added, and no claim is listed twice.
- All of that holds of each source in `retract_each`, from the graph that the earlier sources left.
  That a claim's lost origins are in the same order as `retract` gives them is only tested.

**Explanations**
- The weak points are exactly the reports whose retraction alone would cost the claim an origin. Each
  has just the origins that `retract` would take away, and the number left.
- The citations are just the sources that the claim cites. Each is rightly shown as retracted, as
  firsthand, or as a report with just its own origins. Together they give just the claim's origins.
- Each dead end that's listed is real, and a claim with no origin either cites nothing or has a dead
  end listed. That every dead end is listed is only tested.
- `explain` is refused just when the id isn't a claim's.

**Records**
- Adding, citing and retracting are refused just when they should be (an id that's unknown, repeated
  or looks like another, an origin that cites, a claim that's cited or retracted, a second
  `retract` of a source, or one named twice in `retract_each`), and then change nothing.
- No two records have [ids that look the same](#ids-that-look-the-same). For this rule and the one
  above, working out which ids look the same is only tested.
- Repeating a citation changes nothing.
- `get` gives back the record that was added, and says whether it's retracted. `ids` lists every
  record of a kind once, in the order that they were added.

**Files**
- If a file loads, the graph has every record's id and kind, and no line has an unknown keyword. That
  it has their descriptions, and no other record, is only tested.
- The graph's citations and retractions are exactly those that the lines have before any comment.
- No id in the graph begins with `#`, so none can be taken for a comment.
- For these rules, cutting the text into lines and words is only tested.

**Every call** in the table above ends, even in a circle, and doesn't panic. That leaves out running
out of memory, and says nothing of how long a call takes.

## What's only tested
- The library is compared with a slow model. That tests that trails are shortest, which one wins a
  tie, and the order of origins and of lost origins. It also tests that an explanation has every dead
  end, that it has no citation, weak point, dead end, citer or circle's member twice, and the order
  of everything in it.
- Generated graphs test that several sources in one command give the same lines, or the same error,
  as they would one after another.
- Generated ids test which ones look the same, and that the refusal names both.
- Generated files test that a file with no mistake loads, that its graph is just the one that its
  entries give as calls, descriptions included, and that a bad line is pointed out by its number.
  That includes a mistake before a comment, an entry behind an
  [unusual line break](#line-breaks), and each arrow on a record's line that points at a source.
- Generated ids in a file test that one is refused just when it can't be printed or begins with `#`,
  and that otherwise the line that `retract` suggests loads, and retracts just those sources. They
  also test that each source that loads can be cited and retracted, with or without a comment.
- Examples test which `Problem` a refusal gives, all that the command prints, and its exit codes. For
  each source in the demo, what `retract` foretells is compared with what `trace` shows once the
  retraction is in the file.
- The built command is run on graphs of up to a million records, and has to retract up to 50,000
  sources within 10 seconds on graphs of several shapes. No test checks the figures under
  [Time and memory](#time-and-memory), or the ending by SIGPIPE.

## Limits
### Slips that it can't notice
- **Some ids that look alike are taken as different.** `memo`, `Memo`, and the same word with a wide
  `m` or a Cyrillic `e` are all different ids, so one source that's recorded under each counts as
  several.
- **An arrow that's slightly off cites nothing, and nothing warns you.** On a record's line, that goes
  for `-> memo.` with its full stop, `-> mmeo`, `=> memo`, `→ memo`, and an arrow to an id that has a
  no-break space in it. That can lose a claim its support. It can also make a copy count as a second
  witness, as `origin copy A scan -> memo.` does beside memo.
- **A `retract` line that's joined to a description or a comment retracts nothing.** That happens if
  you append it to a file that ends in neither LF nor CR. So for such a file, a `retract` command that
  succeeds warns on standard error that you need a newline before the line that it suggests.

### Time and memory
Each claim that's asked about, or that a retraction reaches, costs one search of the records that it
leads to. `explain` also takes a search for each of the claim's origins. The command's `retract` uses
`retract_each`, so however many sources are named, it takes at most a few times as long as `claims`
on the same file, plus its printing.

| Job | What it takes |
|-|-|
| Loading and tracing a circle of a million reports | under a second, and about 300 MB |
| A retraction that affects 300,000 claims with short trails | under a second, and about 300 MB |
| Retracting all of one claim's 100,000 reposts | about 0.3 seconds |
| Explaining twenty origins behind a chain or a circle of 200,000 reports | about a second, and 300 MB |
| The same, for a tangle of two million citations | about 3 seconds |
| Explaining 1,000 origins behind 200,000 reports | about 20 seconds |
| Counting 1,000 claims that each lead to 100,000 reports | about 35 seconds |
| Explaining those 1,000 claims | about two minutes |
| `trace` or `explain` on a chain of 10,000 steps, with an origin at each | up to 3 GB, to print about 400 MB |
| Explaining 50,000 reports that each cite an origin and the next two | about 45 seconds |

For a chain with an origin at each step, time and memory grow with the square of its length. The
output is all built before any is printed, which takes several times its size in memory.

## The fine print
### Explanations
`explain` takes the claims that you name, in that order, or else every claim in the order added. An
empty section is left out, and a claim with no citation gets only `Cites nothing.`
- **Cites** has each source that the claim cites directly, in the order first cited. Each gives some
  origins or nothing, or is firsthand, or is retracted.
- **Weak points** has each standing report, however far back, whose retraction alone would cost the
  claim an origin. Those that cost the most come first, and then the nearest.
- **Dead ends** shows where the claim's standing trails stop short of a standing origin, even if it
  has other support. That's at a retracted source, which is shown with the records on those trails
  that cite it, at a report that cites nothing, or in a closed circle: reports that all lead to each
  other, and cite nothing else, not even something retracted. A report that only leads into a dead
  end isn't one. Citers and a circle's members are in the order added, and so are the lines, by
  their first ids.

### Comments
On a `cite` or a `retract` line, a comment starts at a word that begins with `#`, and runs to the end
of the line. What's before it must be a whole entry. Comments aren't kept or printed. A `#` inside a
word starts none, as in `doc:/memo#p2`, and nor does one on a record's line, as in `Invoice #12`.

### Ids that a file can't have
A file refuses a record whose id begins with `#`, cited or not, since it would start a comment. It
also refuses an id with a character that the command would have to replace in order to print it, such
as a control character or a direction mark. So the line that `retract` suggests can be added as it's
printed, on a line of its own. A description can have such characters, and the library's `add` takes
both kinds of id.

### Ids that look the same
A record is refused if its id looks the same as an earlier record's, of any kind, in a file or in the
library's `add`. Two ids look the same if they're equal once Unicode's default-ignorable characters
are left out, every Unicode space is read as a plain one, spaces at the ends are dropped, and both
are put in NFC. Case matters. Ids are still stored, looked up and printed exactly as written.

### Arrows on a record's line
A citation needs a `cite` line. So `report r The Herald -> memo` is refused, as is any record's line
where a `->`, in the id or the description, is followed, with or without spaces, by a word that's the
id of a report or an origin anywhere in the file. Any Unicode space ends that word.

Whatever follows it, an arrow is also refused at the start of a description, at either end of an id,
or next to a Unicode space in an id. Other arrows are only text, as in `Prices 5 -> 7`. The library's
`add` doesn't look at arrows.

### Line breaks
Only LF, CR LF and CR end a line. Unicode has five other breaks: VT, FF, NEL, U+2028 and U+2029. An
error calls one of these "an unusual line break". Some editors start a new line there and some don't,
so a line is refused if a keyword follows one in the middle of it, whatever Unicode spaces are around
that keyword. Before any other word, even a mistyped keyword, the break is part of the description or
the comment.

### Errors and exit codes
The exit code is 1 for a mistake in the records or an id that's refused, 2 for a bad command line or
an unreadable file, and 3 if output was lost. If the output is a pipe that's been closed, as by `head`,
the command ends by SIGPIPE instead. A byte that isn't UTF-8 makes the file unreadable, and the error
gives the first such byte's line.

Where an error quotes an id or a word, a character that can't be seen is written as its code, such as
`<U+FEFF>`. That goes for control characters, Unicode's default-ignorable ones, and every space but
the plain one.
