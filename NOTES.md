# Notes

## Rules that must always hold

### What's published
1. No served export shows a protected person's registered variant, or any letter or digit of their
   detail where it matches, unless counsel assigned that mention to someone else. That goes for titles
   too, and for any mention in a cited reference that may be a protected person's.
2. No served export goes against counsel's last decision. It doesn't show words that counsel assigned
   to a protected person, or have a pseudonym on a mention that counsel assigned to someone else.
3. Each person keeps one pseudonym, and nobody else has it.
4. A surname alone gets a pseudonym in a draft only if counsel assigned it, or it's registered by
   itself.

### Pages and lines
5. Page and line numbers in an export are those of the original, so citations still work. Hiding a
   name or a detail moves nothing to another page or line.
6. A printed line number, in either margin, never keeps a name or a detail from being found, unless
   the detail then reads as a run of line numbers that only counts up. A run is never, by itself, taken
   for a detail, even if it's a real one.

### Releases and orders
7. Nothing is released until counsel has resolved every queued mention and approved that very text.
8. A release that has just been approved is served, and is on no list.
9. An order lists every released line that still shows its person's name, or that shows, or may show,
   them under somebody else's pseudonym.
10. A release cites every order that, when it was approved, named someone whose pseudonym the service
    put in it, and no other order. One that was saved before there were citations cites nothing.

### Access and the record
11. Only the commission's officers and counsel can see the register or an original document, or learn
    a detail.
12. Someone who has been shut out can read and change nothing, and one admin always remains.
13. A registration, a protection, an order, an original, a decision or a release is never lost, undone
    or quietly altered.

## Other rules

### The register
- The service picks the pseudonyms, so that none can be somebody's real name.
- A name or a variant has at least two letters, no digits or line breaks, and at most 200 bytes.
- A detail is one line of at most 200 bytes, with at least four letters or digits. People may share
  one.
- A name that differs from a registered one only by a title, "Jr" or its surname coming before a comma
  needs a different note. "Mr Lee" and "Mrs Lee" don't.

### Finding names
- Names match as whole words, whatever their case, accents, apostrophes or hyphens. "Don't" isn't Don.
- Each name is also looked for as initials, a surname, a given name and surname first.
- A description is a variant of several words that starts with "The", ends like "Jr", or has a
  possessive or a word in lower case other than a particle such as "van".
- A variant that's a single name, such as "Danny" or "Mrs Nowak", counts as both a given name and a
  surname, unless the person's other names show which it is. A description has neither.
- If footnotes or a header split a hyphenated word, each half is queued. The second has to start a
  line within 60 words of the form feed.

### Which names are queued
- A mention is replaced without counsel if it clearly fits just one registered person. One that can't
  be a protected person is left alone.
- These are queued even with one candidate:
  - a given name that isn't a registered variant, a single name in lower case, a plural, "MO" without
    stops, a common word such as "May", and a name with an apostrophe that wasn't registered
  - a single name beside another capitalised word, as in "Peter Okafor" when Peter isn't registered
  - what's shortened from a description, as "the wife" is from "the headmaster's wife"
  - a surname, or its possessive, whose mention has no title, given name or initial, unless it's
    registered by itself as that person's name or variant. "Mrs Nowak" doesn't register "Nowak".
- An unprotected person's name is queued if it contains a protected person's registered variant.
- A name that's written surname first, that's just one initial and then a surname with no title, or
  whose only initial is an A or a Q that's the first letter on its line, also has as candidates
  everyone whom its surname alone fits. It's queued if one of those others is protected.
- If a name comes straight after another registered person's given name, and ends in that person's
  surname, they're a candidate for it too. It's then queued if any candidate is protected. Only white
  space, breaks and printed numbers, with their own marks, may come between: no other mark, or title.
- A middle name that wasn't registered stays, between two queued mentions, until the whole name is
  added as a variant.

### Finding details
- A detail matches wherever just its letters and digits come in order, whatever their case and
  accents, and whatever else is between them. A match can't start or end between two letters, in any
  script, or between two digits. It takes in a "(" just before it that closes inside it.
- A match inside a longer name only counts as a variant would there. So "Mr Young" stays a name, and
  is queued as it would be if "Young" were a variant of the person who has that detail.
- A match with a digit is never a part of a name, even between its lines. Matches that overlap each
  other, or a name that they aren't a part of, join into one detail mention with all their candidates.

### Margins and line numbers
- A number is in the left margin if no letter or digit comes before it on its line, as the 7 of
  "– 7 –" or "[7]" is. Any other is in the right margin if it follows a tab or any kind of space, and
  only white space follows it on its line.
- A number in either margin belongs to a detail's match if it can, and is otherwise passed over. One
  that belongs to any match is hidden, even if another match passes over it.
- From its first character to its last, a run is more than one line of nothing but white space and
  numbers in either margin. Each after the first, passed over or not, is one more than the number
  before it, or is a 1 with a form feed between them.
- A run goes by its numbers' values, so "10" follows "09". It may start on a text's first line, and
  any break, even a lone carriage return, divides its lines.

### What a draft puts in
- "Titles" means both headings and honorifics. The titles of a bundle and its documents are treated
  like their text. "Dr" or "Sister" is removed with the name that follows it, even from the line
  before, as in "the Judge" and then "Ann Lee".
- "Jones' car" becomes "[W1]'s car", and "the O'Briens' car" becomes "the [W1]s' car". "Lees" keeps
  its "s" if counsel assigns it to Ann Lee, but not if to Bo Lees. `[REDACTED]` gets no "s" or "'s" from
  a name that it took in. An original's own "[REDACTED]" is ordinary text.
- A mention that's broken across lines gets its pseudonym or `[REDACTED]` on the last of them. A name
  keeps the printed line and page numbers between its parts. A detail only keeps its breaks, each
  line's indent, and any number that it passed over, with the spaces just after one on the left. In
  both, a number on the right keeps the spaces and tabs just before it.

### Counsel's decisions
- Counsel may decide any mention, queued or not, and may decide it again. These rules are the same for
  a name, a detail and a mention in a reference.
- A decision lapses if the register changes so that its mention is longer, or may be a protected
  person whom counsel didn't consider. Even removing a variant or a detail can do that. The mention is
  then queued again, even if it's a detail whose candidates are all protected.
- "Someone else" only rules out those who were protected at the time.
- What counsel last assigned to a registered person stays a mention of the same kind, whole, with that
  person as a candidate, whatever variants or details are removed, and even if it's a run of line
  numbers. A mention that counsel never decided, or last assigned by `null`, goes with its variant or
  detail.
- If a saved decision overruled just a part of assigned words, all of them are one undecided mention.
- An assigned plural keeps its "s" without its variant. One whose saved decision doesn't record that
  it's a plural only does so before an apostrophe, or while it still fits a name.

### Lists of replacements
- A release covers a whole bundle, and only the latest is listed.
- A digit that a release kept as a line number lists its mention's line, if today's draft hides or
  queues it as a part of a detail. A released `[REDACTED]` is never itself a reason to list a line.
- A released pseudonym is listed if counsel last assigned any of its words to someone else, even if
  the mention has since been queued again.
- Otherwise it isn't listed while its mention is queued for that person alone, as Daniel's on "Mrs
  Kowalski" is once an unprotected Irena is registered. But "Mrs I Kowalski" is then plainly hers, and
  is listed.
- A line is listed once, with the person shown and each protected person whom the mention means or
  may mean, and is on the list of every order that names one of them. For a mention that's broken
  across lines, a wrong pseudonym is listed on the line that has it, and visible words where they start.
- A line leaves the lists when a new release is approved. It also does if counsel confirms the person
  whose pseudonym is shown, or assigns a visible name to someone who isn't protected.

### Cited orders
- A `[?]`, a `[REDACTED]` or a quoted pseudonym cites nothing.
- An approval gets 409 `draft_changed` if, while it's under way, an order is saved that the draft would
  cite or that protects someone new, or a decision is saved on an order that the draft cites.
- A reference is searched as a title is. Its mentions are in the `text` of document 0, with the `status`
  and `pseudonym` that they would have in a bundle.
- A release that hid a mention in a reference stays as it is if counsel then lets it be shown.

### The log
- The log has the id of a person, a bundle or an order only once a change to it is saved, so a name
  that's put in a path by mistake isn't logged. Only an admin's `DELETE /staff/:id` is logged as it
  was sent.
