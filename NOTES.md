# Notes

## Open questions about the spec
- It names no formats. Feeds are JSON or XML here, and the output is JSON.
- It doesn't say what happens when a feed breaks its declared order. The feed is refused, since
  going on would mean either a wrong answer or holding everything.
- It doesn't say how exact "exactly which fields must be held" is. Here it's decided from the
  declaration alone, before any feed is read. The output's order is never changed, and arithmetic
  is never rearranged, to save memory.

## Rules that must always hold
1. What I get from streaming is, byte for byte, what I'd get with the whole catalog in memory.
2. A value from one product never shows up in the next, even when fields are missing.
3. A field that my mapping never uses is never held.
4. A field is held only if something it waits for comes later, and only until its last use.
5. If the compiler gave me no warning, memory doesn't grow with the number of items in the feed.
6. A feed that's damaged or out of order is refused, and never leaves output that looks complete.
7. Prices are exact: nothing is rounded unless I round or divide.
