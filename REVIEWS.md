# Reviews

Since these were written, the first review's bugs 1 and 2 have been fixed, and so have its bug 3 for
surnames (but not "G.P."), and its gaps about the right margin (but not timestamps) and a guessable
reference. In its bug 4, "OAM" is now queued. The second review's bugs 1 and 2 have been fixed too.
The rest are open.

## 2027-01-08, at 2909cc5

I ran the built service, and tried relatives, middle names, ordinary words that resemble names, other
scripts, broken lines, details beside names, and odd references. The bugs are all in reading names.

Nothing went wrong with strangers, a shut-out officer, retries, racing approvals, registrations and
orders, a kill and restart, 60 bundles of nearly 8 MB, or 10,000 people. Nor did it in 772 random
histories of 70 steps, checked for panics, stuck queues, moved lines, wrong citations, and exports
that disagree with the list.

### Bugs, worst first

Each starts on a fresh service, and people are numbered in the order given. Each wrong export was
approved and served, with `GET /replacements` empty.

1. **A witness's surname is published if their middle name is a relative's given name.** Daniel
   Kowalski is protected, and Peter Kowalski isn't. The text is "My full name is Daniel Peter Kowalski."
   - Right: counsel is asked about the surname too. NOTES.md says that a middle name that wasn't
     registered stays "between two queued mentions", as it does for "Daniel Mark Kowalski".
   - Seen: only "Daniel" is queued. Assigned to Daniel, it's exported as "My full name is [W1] Peter
     Kowalski." If Peter is protected too, it's "My full name is [W1] [W2].", so one man has two
     pseudonyms. README.md tells officers to register relatives.

2. **A surname after the word "I." or a list's letter is taken for a relative's.** Daniel Kowalski is
   protected, and Irena Kowalski isn't. The text is "Tom ran and so did I. Kowalski stayed."
   - Right: it's queued, since it may be Daniel, and SPEC.md queues what could mean several people.
   - Seen: nothing is queued, and it's exported unchanged. If Irena is protected too, it's "Tom ran
     and so did [W2] stayed." If neither is protected until after the release, an order for Daniel
     lists nothing, against rule 5. The same goes for the list "A. The door was locked.\nB. Kowalski
     had the key." with a Ben Kowalski. The owner's rule for a transcript's A or Q covers neither.

3. **An ordinary word gets a pseudonym, which gives the name away.** Ann Young is protected by order
   1, and Grace Papas and Tom Long are registered as protected. The text is "Young people were not
   believed. Long ago I told my G.P. about it."
   - Right: they're queued, as NOTES.md says of "a common word such as 'May'".
   - Seen: nothing is queued, and the export is "[W1] people were not believed. [W3] ago I told my
     [W2] about it." A reader can tell who W1 and W3 are in every other exhibit. It also cites
     Ann's order, though it doesn't mention her.

4. **Letters after a registered name are taken for its surname.** "Ken Warby OAM" is protected. The
   text is "K.W. signed. The mayor has an OAM."
   - Right: "[W1] signed. The mayor has an OAM.", since SPEC.md says that initials are found.
   - Seen: "K.W. signed. The mayor has an [W1].", with nothing queued. "H.O." is exported for "Helen
     Okafor (née Papas)" too. "Ken Warby" can then be registered with no note, and gets a second
     pseudonym.

5. **An address that ends in "Dr" swallows the next name, and its order isn't cited.** Daniel Kowalski
   is protected by order 1. Noel Tran is protected, with the detail "14 Wattle Dr". The text is "I
   lived at 14 Wattle Dr. Daniel Kowalski visited me there."
   - Right: "I lived at [REDACTED]. [W1] visited me there.", citing order 1, or a way for counsel to
     get that. The rules for titles and for overlaps meet here, and the evidence loses who visited.
   - Seen: "I lived at [REDACTED] visited me there.", with nothing queued or cited. Assigning it to
     either man changes nothing, and `null` publishes both the address and the name. It also happens
     when the address ends a line and the name starts the next, as in a table of residents.

### Gaps for the owner to decide

- **Line numbers in the right margin.** With Daniel Kowalski protected, and the detail "0412 345 678",
  "I met Kowal-      10\nski. Ring 0412 345      11\n678." is exported unchanged, with nothing queued.
  Nor is the phone found across a timestamp, as in "0412 345\n10:15:02 11 678".
- **A hidden word in a reference can be guessed, and counsel can't keep it** (the open question in
  NOTES.md). Protecting May Lee withholds a release that cites "Direction of 3 May 2026", and its
  replacement cites "Direction of 3 [REDACTED] 2026". Protecting Robert Chen does the same to "RC
  2026/7". If a commission numbers its orders that way, that withholds every release that cites one.
- **A reference may quote another inquiry's pseudonym.** "Direction 9 ([W2] in the state inquiry)" is
  accepted and published, though [W2] is someone else here. A bundle with those words gets 400.
- **A word that only looks like a title is dropped from the evidence,** with nothing queued. With
  Daniel protected, "I told Mother Daniel Kowalski hit me." is drafted as "I told [W1] hit me.", and
  "Julie Bishop\nDaniel Kowalski" as "Julie \n[W1]". NOTES.md allows it, but counsel can't divide
  the mention.

## 2027-01-08, at acdc9be

A second review of the same code, which looked where the first didn't. I tried people who aren't
registered, what's shortened from a variant, and names beside quoted pseudonyms, transcript references
and quotation marks.

Nothing went wrong with passwords and sessions, malformed requests, reused idempotency keys, paging,
two servers on one folder, a folder that was linked or replaced while in use, or a journal that couldn't
grow. Nor did it with 300 releases saved by three older builds, 50,000 decisions in one bundle of 1,000
documents (about 2 seconds a request), or 8 MB of names, titles, brackets or broken words (at most 8).
448 people with random, odd names and details caused no panic.

### Bugs, worst first

Each starts on a fresh service. Everyone is registered as protected, in the order given, and order 1
names the first. Each wrong export had nothing queued, and was approved and served, with
`GET /replacements` empty.

1. **Someone who isn't registered gets a witness's pseudonym, though the text tells them apart.** Only
   Daniel Kowalski is registered.
   - Right: each is queued, as "Peter Kowalski" and "Mrs B Kowalski" are. NOTES.md queues "a single
     name beside another capitalised word", and SPEC.md whatever could mean several people.
   - Seen: another person's acts are put down to the witness, and his order is cited. Anyone who knows
     that person also learns W1's surname.

     | Text | Export |
     |-|-|
     | Mrs A Kowalski was convicted. | Mrs A [W1] was convicted. |
     | KOWALSKI, Peter was convicted. | [W1], Peter was convicted. |
     | Peter "Pete" Kowalski was convicted. | Peter "Pete" [W1] was convicted. |
     | I was hit by Peter\n\fPage 2\nKowalski in 1984. | I was hit by Peter\n\fPage 2\n[W1] in 1984. |

2. **A variant of two given names gives the pseudonym to anyone who has the second.** Mary Jane Okafor
   has the variant "Mary Jane". The text is "My sister Jane lied."
   - Right: it's queued, as it is without that variant. NOTES.md queues "a given name that isn't a
     registered variant".
   - Seen: "My sister [W1] lied.", citing order 1.

3. **A quoted pseudonym is destroyed when it starts a line.** Daniel Wong and Helen Okafor are
   registered. With `quotes_pseudonyms`, the text is "I told Daniel\n[W2] had left."
   - Right: "Daniel" is queued, as it is when that's all on one line, and it becomes "I told
     [W1]\n[W2] had left." README.md says that quoted pseudonyms are "exported as they are".
   - Seen: "I told \n[[W1]2] had left." Counsel can't mend it: assigning it to Daniel changes nothing,
     and `null` publishes his name. "Tran,\n[W2]" does the same with a William Tran.

4. **A transcript reference loses its letter.** Tom Kowalski is registered. The text is "See the
   evidence of Kowalski, T1234:5-10."
   - Right: "See the evidence of [W1], T1234:5-10.", as it is for a Daniel Kowalski. SPEC.md wants
     citations to still work.
   - Seen: "See the evidence of [W1]1234:5-10.", which also tells a reader W1's initial. Assigning it
     to Tom changes nothing, and `null` publishes his surname.

5. **A closing quotation mark becomes a possessive.** Tom Jones is registered. The text is "She said
   ‘… I told Mr Jones’. That was false."
   - Right: "She said ‘… I told [W1]’. That was false.", as it is without the "…".
   - Seen: "She said ‘… I told [W1]’s. That was false." So the quotation never ends, and takes in the
     witness's own words. Assigning it to Tom changes nothing. It also happens in "‘[h]e was with Mr
     Jones’" and "‘the boys’ master was Mr Jones’". The other way round, "‘I took Jones’ car’" becomes
     "‘I took [W1]’ car’", which shows that his name ends in an s. NOTES.md says "[W1]'s car".

### Gaps for the owner to decide

- **A full name inside someone else's isn't queued.** With just Daniel Kowalski Jr registered, "Daniel
  Kowalski Sr was convicted." is exported as "[W1] Sr was convicted." With Ann Lee, "Mary Ann Lee"
  becomes "Mary [W1]". NOTES.md allows it, but the harm is that of bug 1.
- **Some plainly readable names are published with nothing queued.** For Daniel Kowalski, these are
  the heading "D A N I E L  K O W A L S K I", "djkowalski@example.com" and "dk_statement.pdf". For
  Col Baker, whose given name reads as a title, they're "I told Col." and "C.B.". With the variant
  "T.J.", "Tj" is too, though "TJ" is queued.
- **So are the usual other forms of a detail.** With "14 Wattle St", "4/3/46" and "0412 345 678"
  registered, "14 Wattle Street, 04/03/46, +61 412 345 678" is exported unchanged, as README.md warns.
- **One person can be registered twice, for good.** After Daniel Kowalski, "KOWALSKI Daniel" needs no
  note, and gets [W2]. That withholds an earlier release of "Mr Kowalski rang.", and can't be undone.
- **A replacement gives the pseudonym away.** Release 1 has "Daniel Kowalski rang.", and release 2 has
  "[W1] rang." NOTES.md says so. Whoever kept the first can then name W1 in every other exhibit.
- **A journal that's cut short after a crash can lose an order.** I released an unprotected name,
  recorded an order for it, killed the service, and cut the journal inside that order. It restarted,
  with a line in the log about the cut, and served the name. After a clean stop it refuses to start
  instead. That's how the store recovers, but README.md doesn't say how to copy the data safely.
