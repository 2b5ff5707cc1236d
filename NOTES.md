# Notes

## Rules that must always hold
1. No registered variant of a protected name is in an export, titles included, unless counsel
   assigned that mention to someone else.
2. Each person keeps one pseudonym, and nobody else has it.
3. Page and line numbers in an export are those of the original, so citations still work.
4. Nothing is released until counsel has resolved every queued mention and approved that very text.
5. A later order lists every released document that still shows the person's name.
6. Only the commission's officers and counsel can see the register or an original document.
7. A protection, an original, a decision or a release is never lost or quietly altered.
8. No export is served with a pseudonym on a mention that counsel has assigned to someone else.
9. An order lists every released line that shows, or may show, its person under somebody else's
   pseudonym.
10. A release that has just been approved is served, and is on no list.
11. No export is served that shows words which counsel last assigned to a protected person.
12. Someone who has been shut out can read and change nothing, and one admin always remains.
13. No export is served that shows any letter or digit of a protected person's detail where it
    matches, unless counsel assigned that mention to someone else.
14. Hiding a detail moves nothing to another page or line.
15. Only officers and counsel can learn a detail.
16. A run of printed line numbers that only counts up is never, by itself, taken for a detail.
17. A release cites every order that, when it was approved, named someone whose pseudonym the service
    put in it, and no other order. One that was saved before there were citations cites nothing.
18. A printed line number, in either margin, never keeps a name or a detail from being found, unless
    the detail then reads as a run of line numbers. A run isn't a detail, even if it's a real one.
19. A surname alone gets a pseudonym in a draft only if counsel assigned it, or it's registered by
    itself.
20. A served reference shows a mention that may be a protected person's only if counsel assigned it to
    someone else.

## Other rules
- "Titles" means both headings and honorifics. The titles of a bundle and its documents are treated
  like their text, and "Dr" or "Sister" is removed along with the name that follows it.
- The service picks the pseudonyms, so that none can be somebody's real name.
- No order is lifted, and no registration is undone.
- A name or a variant has at least two letters, no digits or line breaks, and at most 200 bytes.
- Names match as whole words, whatever their case, accents, apostrophes or hyphens. "Don't" isn't Don.
  One with an apostrophe that wasn't registered is queued.
- A name that differs from a registered one only by a title, "Jr" or its surname coming first needs
  a different note. "Mr Lee" and "Mrs Lee" don't.
- Each name is also looked for as initials, a surname, a given name and surname first. A given name
  that reads as a title or a particle, such as Hon or a middle Le, has to be added as a variant.
- What's shortened from a description is queued, as "the wife" is for "the headmaster's wife". That's
  a variant of several words that starts with "The", ends like "Jr", or has a possessive or a word in
  lower case other than a particle such as "van".
- A mention is replaced without counsel if it clearly fits just one registered person. So "Mr
  Okafor" is taken for the only Okafor in the register, and relatives should be registered too.
- These are queued even with one candidate: a given name that isn't a registered variant, a single
  name in lower case, a plural, "MO" without stops, a common word such as "May", and a single name
  beside another capitalised word, as in "Peter Okafor" when Peter isn't registered.
- So is a surname alone, or its possessive, whose mention has no title, given name or initial, unless
  it's registered by itself as that person's name or variant. "Mrs Nowak" doesn't register "Nowak".
- A name that's written surname first, that's just one initial and then a surname with no title, or
  whose only initial is an A or a Q that's the first letter on its line, also has as candidates
  everyone whom its surname alone fits. It's queued if one of those others is protected.
- A middle name that wasn't registered stays, between two queued mentions, until the whole name is
  added as a variant.
- If a name comes straight after another registered person's given name, and ends in that person's
  surname, they're a candidate for it too. It's then queued if any candidate is protected. Only white
  space, breaks and printed numbers, with their own marks, may come between: no other mark, or title.
- A variant that's a single name, such as "Danny" or "Mrs Nowak", counts as both a given name and a
  surname, unless the person's other names show which it is. A description has neither.
- A mention that can't be a protected person is left alone, and isn't queued. An unprotected
  person's name is queued if it contains a protected person's registered variant.
- A name that's broken across lines gets its pseudonym on the last of them. Printed line and page
  numbers between its parts are kept, and one in the right margin keeps the spaces and tabs just
  before it. If footnotes or a header split a hyphenated word, each half is queued. The second has to
  start a line within 60 words of the form feed.
- A title is removed with a name even from the line before it, as in "the Judge" and then "Ann Lee".
- "Jones' car" becomes "[W1]'s car", and "the O'Briens' car" becomes "the [W1]s' car". "Lees" keeps
  its "s" if counsel assigns it to Ann Lee, but not if to Bo Lees.
- Counsel may decide any mention, queued or not, and may decide it again. A mention is queued again
  if the register changes so that it's longer, or may be a protected person whom counsel didn't
  consider. "Someone else" only rules out those who were protected at the time.
- Words that counsel last assigned to a registered person stay a mention, whole, with that person as a
  candidate, whatever variants are removed. A mention that counsel never decided, or last assigned by
  `null`, goes with its variant.
- Removing a variant or a detail may send assigned words back to the queue, as when they then fit a
  protected person whom counsel wasn't shown, or are a part of a longer name.
- If a saved decision overruled just a part of such words, all of them are one undecided mention.
- An assigned plural keeps its "s" without its variant. One whose saved decision doesn't record that
  it's a plural only does so before an apostrophe, or while it still fits a name.
- A detail is one line of at most 200 bytes, with at least four letters or digits. People may share
  one. Mistakes are refused as they are for variants.
- A detail matches wherever just its letters and digits come in order, whatever their case and
  accents, and whatever else is between them. A match can't start or end between two letters, in any
  script, or between two digits. It takes in a "(" just before it that closes inside it.
- A number is in the left margin if no letter or digit comes before it on its line, as the 7 of
  "– 7 –" or "[7]" is. Any other is in the right margin if it follows a tab or any kind of space, and
  only white space follows it on its line.
- A number in either margin belongs to a match if it can, and is otherwise passed over. One that
  belongs to any match is hidden, even if another match passes over it.
- A run of line numbers isn't a match. From its first character to its last, that's more than one
  line of nothing but white space and numbers in either margin. Each after the first, passed
  over or not, is one more than the number before it, or is a 1 with a form feed between them.
- A run goes by its numbers' values, so "10" follows "09". It may start on a text's first line, and
  any break, even a lone carriage return, divides its lines.
- A match inside a longer name only counts as a variant would there. One with a digit is never a part
  of a name, even between its lines. Other matches that overlap each other or a name join into one
  detail mention, with all their candidates.
- "Mr Young" is a longer name than the detail "Young". So it stays a name, and is queued as it would
  be if "Young" were a variant of the person who has that detail.
- A detail mention is hidden without counsel if all its candidates are protected, queued if only some
  are, and left if none is. Decisions on it lapse or last as they do on a name. What counsel last
  assigned to a registered person stays a detail mention, whole, when the detail is removed, or if
  it's a run of line numbers.
- An assigned detail mention doesn't give back the line numbers that a run inside it took, until
  counsel assigns it by `null` and then decides it again.
- A detail mention whose decision has lapsed is queued again, even if all its candidates are protected.
- A hidden detail becomes `[REDACTED]`, on the last of its lines, with no "s" or "'s" from a name that
  it took in. Only its breaks stay, with each line's indent, and any number that was passed over. That
  keeps the spaces just after it in the left margin, and those just before it in the right. An
  original's own "[REDACTED]" is ordinary text.
- If a release shows any letter or digit of a detail mention that today's draft hides or queues, the
  line where it starts is listed. That includes a digit that the release kept as a line number. A
  released `[REDACTED]` is never itself a reason to list a line.
- A release covers a whole bundle. Only the latest is served or listed for replacement, and it isn't
  served while any of its lines is listed.
- A released pseudonym, even in a title, is listed if today's draft has another there, leaves all
  the words that it stands for, or queues or redacts a mention there that may be another protected
  person. It's also listed if counsel last assigned any of those words to someone else, even if the
  mention has since been queued again.
- It isn't listed while its mention is queued for that person alone, as Daniel's on "Mrs Kowalski" is
  once an unprotected Irena is registered. But "Mrs I Kowalski" is then plainly hers, and is listed.
- A line is listed once, with the person shown and each protected person whom the mention means or
  may mean, and is on the list of every order that names one of them. For a name that's broken across
  lines, a wrong pseudonym is listed on the line that has it, and a visible name where it starts.
- A line leaves the lists when a new release is approved. It also does if counsel confirms the person
  whose pseudonym is shown, or assigns a visible name to someone who isn't protected.
- A replacement has the pseudonym where the old release had the name, so anyone who kept the old one
  can link the two.
- A draft cites each order that names someone whose pseudonym the service put in a text or a title,
  once, lowest id first. A `[?]`, a `[REDACTED]` or a quoted pseudonym cites nothing.
- A fingerprint covers the cited orders, so a draft that only differs in those may be a new release.
  A draft that cites nothing has the fingerprint of its title and documents alone.
- An order that's saved while counsel is approving a draft gets that approval 409 `draft_changed`, if
  the draft would cite it or it protects someone new.
- A missing citation neither lists a release nor withholds it.
- A cited reference is searched as a title is. Each mention that would be replaced, hidden or queued
  becomes `[REDACTED]`, and holds up no approval. `GET /orders` has the reference as it was recorded.
- Counsel may decide a mention in a reference, and nobody may reword one. The decision lapses or lasts
  as one in a bundle does, and counts wherever that order is cited. One that's saved while counsel is
  approving a draft that cites the order gets that approval 409 `draft_changed`.
- An order's mentions are in the `text` of document 0, with the `status` and `pseudonym` that they
  would have in a bundle. A release that hid one stays as it is if counsel then lets it be shown.
- A release is listed and withheld if a reference in it shows what would be hidden today. That line
  is listed as a `text` of document 0, with the id of the cited `order`.
- The log has the id of a person, a bundle or an order only once a change to it is saved, so a name
  that's put in a path by mistake isn't logged. Only an admin's `DELETE /staff/:id` is logged as it
  was sent.
