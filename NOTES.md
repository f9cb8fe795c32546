# Notes

## Open questions about the spec
- **What if only one side of a law has an answer?** Checked addition gives one for `max + (1 + -1)`, and none for `(max + 1) + -1`. There aren't two unequal results, so the law isn't refuted, but calling it passed would recommend a regrouping that loses an answer. It gets a verdict of its own, `one_sided`, and supports no structure. If no case at all has two answers, the law is `untested`, as the spec says.
- **Does a search that finds nothing refute a law?** No, since the identity or inverse may be a value that was never tried. The verdict is `no_identity` or `no_partner`, and supports no structure.

## Rules that must always hold
1. I'm never told that I have a structure unless every law it requires passed.
2. A law never passes if some of the tested values break it, and all my samples are among those.
3. When a law is refuted, I can run its operands myself and get the same two unequal results.
4. A law whose cases all fell outside my operation's domain is reported as untested.
5. An identity or an inverse that I'm given really works, from both sides.
6. I'm never told that a shortcut is safe when taking it was seen to change or lose an answer.
7. I'm told the strongest structures that survived: none is missing, and none is part of another.
