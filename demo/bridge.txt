# What's being said about the Mill Road bridge.

claim   cracks   The bridge has cracks
claim   closure  The bridge will close in May
claim   bribe    The inspector took a bribe

origin  tip      An anonymous forum post
origin  memo     The city engineer's memo
origin  mayor    An interview with the mayor

report  herald   The Herald
report  courier  The Courier
report  radio    Valley Radio
report  blog     The Roadwatch blog
report  wiki     A wiki page
report  gazette  The Gazette
report  digest   The Weekly Digest

# Five articles, and one rumor. The Herald, the wiki and the blog cite each other in a circle.
cite cracks  -> herald courier radio blog wiki
cite herald  -> wiki
cite wiki    -> blog
cite blog    -> herald tip
cite courier -> herald
cite radio   -> courier

# Three origins, and two routes to the memo.
cite closure -> gazette radio memo
cite gazette -> memo mayor

# Nothing but a report that cites itself.
cite bribe   -> digest
cite digest  -> digest
