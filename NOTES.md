# Notes

## Rules that must always hold
1. What I get from streaming is, byte for byte, what I'd get with the whole catalog in memory, going
   through every item for each lookup.
2. A value from one product never shows up in the next, even when fields are missing.
3. A field that my mapping never uses is never held.
4. A field is held only if something it waits for comes later, and only until its last use, whether
   that's in the output or in a check.
5. If the compiler gave me no warning, memory doesn't grow with the number of items in the feed. With
   a warning or without, it doesn't grow with the items set aside, `--lines` needs no more than
   `--compact`, and whatever a seller puts in the parts that I don't use adds a few megabytes at most.
6. A feed that's damaged or out of order is refused, and never leaves output that looks complete: its
   `--lines` end with a `[` and no line feed. Fields that are out of order within a checked item only
   set that item aside. An XML item that's out of place among the fields around its list refuses a
   streamed feed, even if it would have been set aside. `--whole` takes it, and judges it like any
   other.
7. Prices are exact: nothing is rounded unless I round or divide.
8. A used field or a product never quietly becomes missing or something else, streamed or with
   `--whole`, apart from what's listed below and in README.md's limits. If it isn't of the shape that I
   declared, isn't valid text, or may be behind an entity or a JSON key that isn't UTF-8, that refuses
   the feed, or sets aside the checked item that it's in.
9. The output is, byte for byte, what I'd get from the feed without the items set aside. Nothing of
   them reaches an entry, a summary, a lookup or the next item.
10. Every item of a checked list is either kept or reported once, and `--whole` gives the same report.
11. A bad feed never wipes a catalog: it's refused if a checked list keeps no item, or has more than
    its allowed share set aside.
12. A converted feed's `--lines`, joined by commas and put in brackets, are byte for byte the line
    that `--compact` gives.
13. Where I give `--out` or `--rejects`, the output and the report never overwrite each other or mix
    in one file or pipe.

## Other rules
**Feeds**
- Within a checked item, whatever is refused below only because a field is used sets the item aside
  instead. That includes a lone `&` in XML, and a number with too many digits.
- A field that's undeclared or unused is passed over. Its syntax is checked, but not its type, its
  order, its encoding or its entities. An XML name's encoding is always checked. A JSON key's is
  checked where README.md says, but only if the key has fewer than six times as many bytes as the
  longest declared name.
- A used field that comes twice in one record, or isn't of its declared type, refuses the feed.
- Even with no warning, a used value is in memory whole while it's read.
- When a feed is refused, what was already printed stays printed, without the closing bracket.
- The `[` that ends a refused feed's `--lines` comes even if nothing was printed, and also after a
  failed read of the feed or a failed write of the report. An `--out` that's a pipe gets it too, with
  up to 64 KB of blanks after it. A run that's killed, or that fails before it opens the feed, can't
  be told from a complete one by its lines alone.
- A run with `--out` that's killed leaves the old file, and a hidden partial one beside it.
- A position in a feed is where the problem was noticed, and its column counts bytes.
- JSON's `null` is missing, and so is a number or a flag that's empty or blank. An empty text isn't.
- A used JSON value with an escape from `\ud800` to `\udfff` that isn't part of a high-then-low pair
  refuses the feed.
- Any scalar may be quoted or not. A flag is `true`, `false`, `1` or `0`.
- A `comma_number` such as "19.90" is refused, since its dot can't be separating thousands. An
  unquoted JSON number always has a decimal point.
- A number with more than 5,000 digits on one side of the point is refused.
- XML may be in UTF-8, ISO-8859-1 or Windows-1252, and the last two are both read as Windows-1252.
  A UTF-8 byte order mark outranks the declared encoding.
- An XML element's text is trimmed, and one that's declared as a scalar can't contain elements.
- An XML element that's declared as a record without `#text`, the root included, refuses the feed if
  it has text and no child element, and the mapping uses an element that's declared inside it. Here
  only spaces, tabs and line breaks are blank, in CDATA or out of it, and an entity or a character
  reference is text. Text beside a child element, declared or not, is passed over unchecked but for
  the entities below, and so is all the text of a record of which only attributes are used.
- Where an entity directly in a record refuses the feed, it does so whatever the DOCTYPE says of it,
  even if it's undefined or only stands for text. An `&` that isn't followed by a name and a `;` is
  passed over there.
- XML has to be well formed, even in unused fields, so a raw control character, `--` in a comment,
  `]]>` in text or `<` in an attribute refuses the feed. That's so even where it's harmless, since
  it can't be told from damage that hides products. What's let through is an unused attribute that
  comes twice, any non-ASCII character in a name, a reference such as `&#11;` to a control
  character, and a declaration or a DOCTYPE that's loosely written or anywhere outside the root.
- Text outside XML's root element has to be blank, and can't be written as an entity or as CDATA.
- XML's attributes may come in any order, but are declared before the elements. Namespace prefixes
  are matched as written. Nothing in a DOCTYPE is acted on. Of the names in it, only an
  instruction's is held to the limit of 1,000 bytes.

**Checks**
- An item is judged and reported when it closes, so one in which the feed is refused isn't reported.
  What's held for it is let go at its first unreadable field, but not when a condition fails.
- Whether a list has kept enough is decided at the end of the feed, so the report is complete even
  if the feed is refused for that. The message names the first such list, in the checks' order.
- An `id` may be inside one of the item's records, and in a list of scalars it may be the item itself.
  One that's first given as `null` stays null if it comes again.
- A check that uses none of an item's fields doesn't make the item's shape matter.
- `allow` may have a fraction, as in `0.5%`.
- The output and the report can't share a socket or a file with two names either. They may share a
  terminal, the null device or another such device, unless both `--out` and `--rejects` name it.
- The `--rejects` file is saved before the `--out` file, and a report that can't be written leaves
  `--out` as it was. A mistake in the mapping or the command line leaves the old report, and so does
  a run that's stopped by a failed read or write, or is killed.

**Mappings**
- What's held is decided from the declaration alone, before any feed is read. The output's order is
  never changed, and arithmetic is never rearranged, to save memory. A field that the output may
  need is held even for an item whose filter or `if` turns out not to need it, and two loops over
  one held list each have their own rows. A loop over held rows writes no entry until it can write
  them all.
- Arithmetic, `+` and the functions give a missing value if an argument is missing, apart from
  `has`. So does dividing by zero.
- A comparison with a missing value is false, even if both are missing, and so `!=` is true. As a
  condition, a missing value is false.
- Summaries pass over missing entries, but `count` counts them and `all` takes them as false.
- With no entries, `count` and `sum` are 0, `join` is "", `any` is false, `all` is true, and the
  rest are missing.
- A quotient is rounded to 12 places. Halves round away from zero, there and in `round`.
- Numbers are written in their shortest plain form, so 19.90 becomes 19.9.
- Texts compare by their code points.
- A loop's variable hides a top-level field of the same name, which `feed.name` still reaches.
- A mapping that nests more than about 200 deep, or chains that many operators, is refused. So is one
  whose nesting, chains and filters add up to more than 2,000 levels.
- Only `compile` prints warnings, on standard error, and they don't change its exit code.
