# Notes

## Open questions
- **Is a citation about one statement, or about a whole report?** The spec doesn't say, so it's the
  whole report: a claim gets every origin that its reports lead to. An article that has separate
  sources for separate statements has to be recorded once for each statement.
- **Is a claim "affected" if it cited the retracted source, but keeps all its origins by other
  trails?** Here it isn't. It's listed apart, as unharmed, since its citations still need a look.
- **Can a claim be cited?** Here it can't. Allowing it would silently accept a citation that's
  written backward, from the article to the claim that it backs, and leave the claim unsupported.

## Rules that must always hold
1. One origin counts once, however many reports repeat it and however many routes lead to it.
2. An origin counts for a claim only if a real trail of citations leads from the claim to it, with
   nothing retracted on the way. So a circle of reports adds nothing, and keeps nothing alive.
3. An origin that has such a trail always counts. A retraction never takes away support that has a
   separate, intact trail.
4. Each origin that's counted comes with a trail that I can follow, citation by citation.
5. A retraction tells me every claim that lost an origin, and which ones it lost, and names no
   other claim as affected.
6. A mistake in my records is refused and pointed out. It never quietly changes an answer.
