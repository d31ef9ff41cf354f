# evidence
A library for fact-checkers that traces claims to their independent origins, and carries
retractions through chains of citations, including circular ones.
