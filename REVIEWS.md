# Reviews

## 2027-01-08, at 2909cc5

I ran the built service, and tried relatives, middle names, ordinary words that resemble names, other
scripts, broken lines, details beside names, and odd references. The bugs are all in reading names.

Nothing went wrong with strangers, a shut-out officer, retries, racing approvals, registrations and
orders, a kill and restart, 60 bundles of nearly 8 MB, or 10,000 people. Nor did it in 772 random
histories of 70 steps, checked for panics, stuck queues, moved lines, wrong citations, and exports
that disagree with the list.

### Bugs, worst first

Each starts on a fresh service, and people are numbered in the order given. Each wrong export was
approved and served, with `GET /replacements` empty.

1. **A witness's surname is published if their middle name is a relative's given name.** Daniel
   Kowalski is protected, and Peter Kowalski isn't. The text is "My full name is Daniel Peter Kowalski."
   - Right: counsel is asked about the surname too. NOTES.md says that a middle name that wasn't
     registered stays "between two queued mentions", as it does for "Daniel Mark Kowalski".
   - Seen: only "Daniel" is queued. Assigned to Daniel, it's exported as "My full name is [W1] Peter
     Kowalski." If Peter is protected too, it's "My full name is [W1] [W2].", so one man has two
     pseudonyms. README.md tells officers to register relatives.

2. **A surname after the word "I." or a list's letter is taken for a relative's.** Daniel Kowalski is
   protected, and Irena Kowalski isn't. The text is "Tom ran and so did I. Kowalski stayed."
   - Right: it's queued, since it may be Daniel, and SPEC.md queues what could mean several people.
   - Seen: nothing is queued, and it's exported unchanged. If Irena is protected too, it's "Tom ran
     and so did [W2] stayed." If neither is protected until after the release, an order for Daniel
     lists nothing, against rule 5. The same goes for the list "A. The door was locked.\nB. Kowalski
     had the key." with a Ben Kowalski. The owner's rule for a transcript's A or Q covers neither.

3. **An ordinary word gets a pseudonym, which gives the name away.** Ann Young is protected by order
   1, and Grace Papas and Tom Long are registered as protected. The text is "Young people were not
   believed. Long ago I told my G.P. about it."
   - Right: they're queued, as NOTES.md says of "a common word such as 'May'".
   - Seen: nothing is queued, and the export is "[W1] people were not believed. [W3] ago I told my
     [W2] about it." A reader can tell who W1 and W3 are in every other exhibit. It also cites
     Ann's order, though it doesn't mention her.

4. **Letters after a registered name are taken for its surname.** "Ken Warby OAM" is protected. The
   text is "K.W. signed. The mayor has an OAM."
   - Right: "[W1] signed. The mayor has an OAM.", since SPEC.md says that initials are found.
   - Seen: "K.W. signed. The mayor has an [W1].", with nothing queued. "H.O." is exported for "Helen
     Okafor (née Papas)" too. "Ken Warby" can then be registered with no note, and gets a second
     pseudonym.

5. **An address that ends in "Dr" swallows the next name, and its order isn't cited.** Daniel Kowalski
   is protected by order 1. Noel Tran is protected, with the detail "14 Wattle Dr". The text is "I
   lived at 14 Wattle Dr. Daniel Kowalski visited me there."
   - Right: "I lived at [REDACTED]. [W1] visited me there.", citing order 1, or a way for counsel to
     get that. The rules for titles and for overlaps meet here, and the evidence loses who visited.
   - Seen: "I lived at [REDACTED] visited me there.", with nothing queued or cited. Assigning it to
     either man changes nothing, and `null` publishes both the address and the name. It also happens
     when the address ends a line and the name starts the next, as in a table of residents.

### Gaps for the owner to decide

- **Line numbers in the right margin.** With Daniel Kowalski protected, and the detail "0412 345 678",
  "I met Kowal-      10\nski. Ring 0412 345      11\n678." is exported unchanged, with nothing queued.
  Nor is the phone found across a timestamp, as in "0412 345\n10:15:02 11 678".
- **A hidden word in a reference can be guessed, and counsel can't keep it** (the open question in
  NOTES.md). Protecting May Lee withholds a release that cites "Direction of 3 May 2026", and its
  replacement cites "Direction of 3 [REDACTED] 2026". Protecting Robert Chen does the same to "RC
  2026/7". If a commission numbers its orders that way, that withholds every release that cites one.
- **A reference may quote another inquiry's pseudonym.** "Direction 9 ([W2] in the state inquiry)" is
  accepted and published, though [W2] is someone else here. A bundle with those words gets 400.
- **A word that only looks like a title is dropped from the evidence,** with nothing queued. With
  Daniel protected, "I told Mother Daniel Kowalski hit me." is drafted as "I told [W1] hit me.", and
  "Julie Bishop\nDaniel Kowalski" as "Julie \n[W1]". NOTES.md allows it, but counsel can't divide
  the mention.
