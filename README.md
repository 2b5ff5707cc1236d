# Consistent pseudonyms for exhibits

This HTTP service helps a royal commission to publish its documents without naming the witnesses
whom it protects. It replaces each protected name with a pseudonym such as `[W1]`, which is the same
in every exhibit. Pages and lines keep their numbers, so citations still work.

The work has four steps.
1. An officer registers each person, with any **variants** of their name, such as a nickname, and any
   **details** that identify them, such as a birth date or an address. Then the officer submits a
   **bundle** of text documents.
2. The service finds the **mentions**, which are the places that read as a registered name or detail.
   A mention's **candidates** are the people whom it may mean. In the bundle's **draft**, a protected
   name becomes a pseudonym, and a protected detail becomes `[REDACTED]`. A doubtful mention is queued.
3. Counsel assigns each queued mention to a person, or by `null` to someone who isn't registered.
   Counsel then reads and approves the draft, which makes a **release**. Staff fetch the latest one as
   the bundle's **export**, which cites the protection orders behind its pseudonyms.
4. When a later **order** protects someone, the service lists the released lines that need replacing,
   because they show that person or may show them under another's pseudonym. It withholds those
   exports until counsel has dealt with the lines.

Before you publish anything, read [the limits](#limits-that-counsel-needs-to-know).

## Running it

Build the service, and start it with a first admin's name and password.

    stet build
    ADMIN_NAME=ada ADMIN_PASSWORD='a long password' tmp/main

It listens on `$HOST:$PORT` (127.0.0.1:8080), and saves in the folder `$DATA` (data/).

This example takes one exhibit through all four steps. Run it in another shell, against a service
that has no data yet. It needs curl and Python 3.

    url=127.0.0.1:8080
    field() { python3 -c "import json, sys; print(json.load(sys.stdin)$1)"; }
    log_in() { token=$(curl -s $url/login -d "name=$1&password=a+long+password" | field "['token']"); }
    call() { curl -s -H "Authorization: Bearer $token" "$url$1" ${2:+--json} ${2:+"$2"}; echo; }

    log_in ada
    call /staff '{"name": "cass", "password": "a long password", "role": "counsel"}'
    log_in cass
    call /people '{"name": "Margaret Okafor", "variants": ["Maggie"], "protected": true}'
    call /people '{"name": "Peter Okafor", "protected": false}'
    bundle=/bundles/$(call /bundles '{"title": "Exhibit 1", "documents": [{"title": "M. Okafor",
      "text": "I met Margaret\nOkafor in 1984.\nLater Mr Okafor rang Maggie."}]}' | field "['id']")

    # "Mr Okafor" is queued, and counsel says that it's Peter.
    mention=$(call $bundle/queue | field "['mentions'][0]['id']")
    call $bundle/decisions "{\"mentions\": [\"$mention\"], \"person\": 2}"
    fingerprint=$(call $bundle/draft | field "['fingerprint']")
    call $bundle/releases "{\"fingerprint\": \"$fingerprint\"}"
    call $bundle/export    # "I met \n[W1] in 1984.\nLater Mr Okafor rang [W1]."

    # Then Peter is protected too.
    call /orders '{"reference": "Direction 7", "people": [2]}'
    call /orders/1/replacements    # document 1: its title, and line 3 of its text

The last reply lists two lines. Line 3 shows Peter's name. The title "M. Okafor" was released as
Margaret's pseudonym, but a lone letter may not be an initial, so counsel now has to say whether that
surname is Peter's.

## Limits that counsel needs to know

**Read every draft before you approve it, even if nothing is queued.** The service only finds what
the register tells it to, and it misreads some texts. What it doesn't find is published, and is on
no order's list. Adding a variant or a detail later does list the releases that show it.

### Names that aren't found

| The limit | What to do |
|-|-|
| The service doesn't guess a misspelling, a scanning error, another transliteration ("Mueller" for Müller, "Said" for Saʿid) or a description ("the headmaster's wife"). | Add each one as a variant. |
| It doesn't find a name that's spaced out, as in "D A N I E L", or inside a longer word, as in "djkowalski@example.com". Nor does it find the initials in "dk_statement.pdf". | Add the spaced name as a variant, and an address or a file name as a detail. |
| A given name that reads as a title or a particle, such as Col, Hon or a middle Le, isn't found alone. Col Baker's "C.B." isn't either, and the variant "T.J." doesn't find "Tj". | Add each one as a variant. |
| Whatever is registered after a surname, other than a suffix such as "Jr", is taken for the surname. So "K.W." isn't found for "Ken Warby OAM", or "H.O." for "Helen Okafor (née Papas)". | Register the plain name, or add it as a variant. |
| Initials that a page's header divides aren't found. Nor are the halves of a word that have other words or a timestamp between them, unless the word is hyphenated at the foot of a page. | Check the page breaks, and submit the text again without the interruption. |

### Names that are taken for the wrong person

| The limit | What to do |
|-|-|
| "Mr Okafor" is taken for the only Okafor in the register. A full name inside a stranger's is replaced too, so Ann Lee's pseudonym goes into "Mary Ann Lee", and Daniel Kowalski Jr's into "Daniel Kowalski Sr". | Register relatives and namesakes too, even if they aren't protected. |
| If Daniel and Peter Kowalski are both registered, "Mr D. Peter Kowalski" is read as Peter's name alone, so the surname is published unless Peter is protected. The same goes for "Daniel Mark Peter Kowalski". Only a given name that comes straight before, as in "Daniel Peter Kowalski", puts it in doubt. | Register a witness's whole name, and add such forms as variants. |
| "A. M. Okafor" is read as Ann Mary Okafor's name if she's registered, even where the "A." marks a transcript's answer. | Assign the mention to the right person. |
| An abbreviation that spells a witness's initials gets their pseudonym, as "my G.P." does for Grace Papas. That tells a reader her initials. | Find it in the bundle's `mentions`, and assign it by `null`. |
| A surname alone is queued, unless it's registered by itself. That saves decisions, but "KOWALSKI, Peter was convicted" then becomes "[W1], Peter was convicted", with nothing queued. | Register a surname by itself only if nobody else in the evidence has it. |
| A surname of two words, such as Lloyd Jones, is read as a middle name and a surname. | Register it first, as in "Lloyd Jones, Ann". |

### Details and line numbers

| The limit | What to do |
|-|-|
| No detail is shortened or guessed. "Street" for "St", "+61" for a phone number's "0" and "04/03/46" for "4/3/46" aren't found. | Register each form. |
| A detail isn't found if a header's words or a timestamp divide it. | Submit the text again without the interruption. |
| Line numbers that only count up are a run, and what reads as a run isn't a detail, even if it's a real one. So "12/14" isn't found if "Unit 12" ends a line and the next is just "13 14". Nor is "84/85", if "File 84" ends a line and 85 starts the next. | Also register the detail with the word before it, as in "Unit 12/14". |
| Lines with the same number in both margins aren't a run. So the blank lines "43 43" to "46 46" spell the date "4/3/46", and two of their numbers are hidden. | Assign that mention by `null`. |
| Anything else that spells a detail matches too, even by chance, as "$43.46" or a page number 4346 does. | Assign that mention by `null`. |
| A release from an older build may have lost line numbers to a run. It's still served, and is on no list. | Approve the bundle again. If that mention was assigned to a person, first assign it by `null`, and decide again any mention that's still there. |

### Evidence that's changed along with a name

Counsel can't divide a mention, and assigning one by `null` publishes the name in it. So compare the
draft with its original. Where one of these changes matters, submit a copy whose punctuation or
wording keeps the name apart.

- A word that only looks like a title goes with the name. "I told Mother Daniel Kowalski hit me"
  becomes "I told [W1] hit me", and a "Julie Bishop" on the line before his name loses her surname.
- An address that ends in "Dr" takes in the name after it. "14 Wattle Dr. Daniel Kowalski visited"
  becomes "[REDACTED] visited", which cites no order for him.
- A letter or a name that fits a registered person goes with the surname beside it. So "so did I.
  Okafor left" can become "so did [W1] left". The same goes for a transcript's "A. Okafor did", and
  for the "Peter" of the list "Okafor, Peter and John".
- A transcript reference can lose its letter. With Tom Kowalski protected, "Kowalski, T1234:5-10"
  becomes "[W1]1234:5-10", which also gives his initial away.
- A quoted pseudonym that starts a line can be destroyed. With Daniel Wong protected, "Daniel" and
  then "[W2]" on the next line become "[[W1]2]".
- A closing quotation mark can be taken for a possessive, so "‘… I told Mr Jones’" ends in "[W1]’s".
  The reverse happens too: "‘I took Mr Jones’ car’" keeps a bare apostrophe, which shows that the
  name ends in an s.

### What can't be taken back

| The limit | What to do |
|-|-|
| A replacement has the pseudonym where the old release had the name. Whoever kept the old one can then name that witness in every other exhibit. | Weigh that before you publish a replacement, and protect people before their first release where you can. |
| One person can be registered twice, and so get two pseudonyms for good. "KOWALSKI Daniel" is accepted after "Daniel Kowalski", and "Ken Warby" after "Ken Warby OAM". | Read `GET /people` first, and add other spellings as variants. |
| An order's reference is published, and can't be reworded. It may even quote another inquiry's "[W2]", which readers will take for ours. | Keep names and pseudonyms out of a reference. |
| A reader who knows an order can guess a word that's hidden in its reference, such as the "May" of "Direction of 3 May 2026" if May Lee is protected. | Look for `[REDACTED]` in a draft's `orders`, since it holds up no approval. Assign an innocent word by `null`, or to someone unprotected, and it's cited as written. |

## Looking after the service

The data folder holds the real names unencrypted, so put it on an encrypted disk. The data also has
to fit in memory.

**Stop the service before you copy its data.** A copy that's taken while it runs, or that's cut short
after a crash, can lose the latest changes. If one of those was an order, a service that starts from
the copy serves the protected name again.

Back up the data before an upgrade, since an older build may refuse what a newer one has saved. A
new build may find names that an older one missed, so read `GET /replacements` afterwards.

A stolen admin's account can shut out all the other admins. To recover, restart the service with a new
`ADMIN_PASSWORD`, and an `ADMIN_NAME` that no account has ever had, since an old name brings nobody
back. Log in as that admin and shut out the stolen account. Then read `GET /staff`, and shut out any
account that the thief added. Read it when an admin leaves too: the accounts that they added stay.

### Sizes and times

A bundle may have 1,000 documents and 8 MB, and a document 2 MB. The register may have 10,000
people, whose names and variants have 100,000 words in all, and 20,000 details. One person may have
50 variants and 20 details.

With a full register, a search of the largest bundle takes about 2 seconds, or 10 if it's nothing
but names. Namesakes add to that. Details add about a second, or 10 if every page has a column of
bare line numbers. Citing 10,000 of the largest orders adds about half a second.

Two kinds of bundle are too much for one request, so divide them before you submit them.
- A document with 240,000 mentions of a name that 250 people share runs out of memory. Its bundle
  gets 507, as does a list of replacements that reaches it.
- A very long column of line numbers can spell thousands of numeric details at once. 50,000 such
  lines in a row take about 5 seconds, and 4,000 numbered but blank pages take 8 against 20,000 birth
  dates. A request that passes 30 seconds gets 504. So do megabytes of "1 1 1" lines, if a detail is
  a hundred 1s.

## Routes

Counsel may do all that an officer does. An admin only manages accounts, but has to be trusted,
since they choose each first password.

| Route | Who | What it does |
|-|-|-|
| `POST /login` `{name, password}` | anyone | Returns a bearer `token`. `POST /logout` ends it |
| `POST /password` `{old_password, new_password}` | signed in | Returns a new token |
| `POST /staff` `{name, password, role}` | admin | Adds an `officer`, `counsel` or `admin` |
| `GET /staff` | admin | Each account's `id`, `name`, `role` and `shut_out`, paged like the lists below |
| `DELETE /staff/:id` | admin | Shuts out anyone else, including another admin |
| `POST /people` `{name, protected, variants?, details?, note?}` | officer | Registers someone. A namesake needs a different `note` |
| `PATCH /people/:id` `{add_variants?, remove_variants?, add_details?, remove_details?}` | officer | Only counsel may remove one |
| `POST /bundles` `{title, documents: [{title, text}], quotes_pseudonyms?}` | officer | A form feed starts a page, and a line feed a line |
| `GET /people`, `/bundles`, `/orders` | officer | Lists, by `?limit=` and `?from=` the last reply's `next` |
| `GET /people/:id`, `/bundles/:id` | officer | One person, or a bundle's originals |
| `GET /bundles/:id/queue`, `…/mentions` | officer | The queued mentions, or all, by `?skip=` and `?limit=`. Each has a `kind`, `name` or `detail` |
| `POST /bundles/:id/decisions` `{mentions, person}` | counsel | Assigns any mentions to a person, or by `null` to someone who isn't registered |
| `GET /bundles/:id/draft` | officer | The export as it would be, with `[?]` for what's queued, the `orders` that it cites, and its `fingerprint` |
| `POST /bundles/:id/releases` `{fingerprint}` | counsel | Approves that draft, in place of any earlier release. `GET` lists them |
| `GET /bundles/:id/export` | officer | The latest release and the `orders` that it cites, or 409 if it needs replacing |
| `POST /orders` `{reference, people}` | officer | Protects those people from now on |
| `GET /orders/:id/mentions` | officer | The mentions in its reference, as for a bundle |
| `POST /orders/:id/decisions` `{mentions, person}` | counsel | Assigns any of them, wherever the order is cited |
| `GET /orders/:id/replacements` | officer | The released documents and lines that still show their names or details, or have a pseudonym that may confuse them with someone else |
| `GET /replacements` | officer | The same for everyone who's protected |

**A list of replacements isn't complete until a reply has no `next`,** even if a reply is empty.
Each searches about 8 MB, and `?from=` goes on. Document 0 is the bundle's own title. A write may
have an `idempotency-key` header, which makes it safe to retry. `GET /healthz` says that it's up.

`orders` is a list of `{id, reference}`, lowest id first. It has each order that names someone whose
pseudonym the service put in. A release keeps the citations that counsel approved, and one that was
saved before there were citations has none. A missing citation neither lists a release nor
withholds it. To cite a later order, counsel approves the new draft.

A reference is published, so whatever in it may be a protected name or detail is hidden: "Direction 7
re Kowalski" is cited as "Direction 7 re [REDACTED]". If a released reference shows something that's
protected later, the release needs replacing. That line is listed as a `text` of document 0, with
the cited `order`'s id.

A bundle gets 400 if any title or text has "[W", digits and "]", whether or not anyone has that
number, since another inquiry's pseudonym would be taken for one of ours. The message gives the
document, page and line of the first. An officer who knows that they're our own sends
`quotes_pseudonyms: true`. They're then exported as they are, like those in any saved bundle.

## What's proved, and what's only tested

For a protected witness, the proofs mean this:
- **No export is served that shows a mention which, by today's register, may be you,** unless counsel
  assigned it to someone who isn't protected. That covers titles, texts and the references of cited
  orders, and it holds even if you were protected after the release.
- Words that counsel last assigned to you aren't served in a title or a text, even if the register no
  longer matches them.
- No other entry in the register has your pseudonym, and it's never served on words that counsel
  last assigned to someone else.
- No request lifts your protection.

**That your name is found in the first place, and taken for the right people, is only tested.** The
limits above are the known cases where it isn't. That only officers and counsel can learn who you are
is also only tested. Nor is it proved that a request gets an answer.

### The proofs in more detail

A release "shows" a mention if it has any letter of it, or any digit of a detail other than the line
numbers that the detail passed over.

**No match is lost.** Where a name or a variant matches as it was registered, at least its first word
is in a mention with that person as a candidate, whatever overlaps it. Each match of a detail is
wholly inside one mention, with its people as candidates. What counsel last assigned to a person
stays in a mention with them as a candidate. Mentions never overlap.

**Counsel's word counts.** A mention with a protected candidate is only left if counsel last assigned
that very mention, and not the same words elsewhere, to someone who isn't protected. A pseudonym goes
to the person whom counsel named, or else to the one whom the service took for a clear match. A detail
never gets a pseudonym. Until counsel decides it, it's hidden if all its candidates are protected,
queued if only some are, and left if none is.

**A draft changes nothing else.** Each mention that isn't left is cut out, and its pseudonym,
`[REDACTED]` or `[?]` is put in. No letter of it remains but an "s" for a plural or a possessive.
Nothing outside it changes, and each document keeps its pages and lines. A draft passes the check for
approval just when nothing is queued and it has the fingerprint that counsel sent. Its `queued` counts
each queued mention once.

**A draft cites the right orders.** It cites each order that names someone who gets a pseudonym in it,
once, lowest id first, and no other. A cited reference has `[REDACTED]` for each mention that would be
cut out, given counsel's decisions on that order, and no other change.

**A release that has become wrong is listed and withheld,** whatever has happened to the register.
- A line is listed if it starts a mention that the release shows and today's draft would cut out.
  That goes for cited references too.
- A line with a pseudonym is listed if today's draft has another there, leaves all the words, or
  queues or redacts them as possibly another protected person's. It's also listed if counsel last
  assigned the words to someone else. The entry names the person shown, and the protected people
  who may be there instead. A "[W1]" that the original quotes doesn't upset this.
- Nothing is listed if the release is today's draft.
- The latest release is served, as it was saved, just when none of its lines is listed.

**The record stays as it was made.** No route removes or renames a person, or alters or removes an
order, an original, a decision or a release.

### What's checked on every change

The service refuses to save a decision or a release, or the removal of a variant or a detail, unless
it comes from counsel.

### What's only tested

**Finding names** is tested by varying a name's spelling, the marks beside it and where it's broken.
A separate, plain search also reads the exports and lists of generated statements, decisions and
orders. This covers what counts as a letter, which match is clear, when a surname is queued, telling a
plural from a name, and whether a word such as "Dr" goes too. A surname, a given name or initials that
weren't registered as a variant can be lost inside what looks like someone else's name.

**Finding details** is compared with a slow, plain search, on generated texts that are full of line
numbers. Other tests cover when a detail is a part of a longer name.

**Telling line numbers from evidence** is tested by generating runs of them, by numbering statements
on the right, and by breaking a detail at every place. The proofs about digits use the code's own
rule for which digits are in a margin, so only tests show that the rule is right and that the exported
text follows it.

**The routes around the proofs** are compared with plain models, through generated registrations,
orders, decisions and approvals. That shows that they load and save the right data, that an order
protects everyone it names, and that its list searches every release and has just its own lines. It
also shows that no line is listed without a reason, such as for a released `[REDACTED]`.

**Who can learn a name or a detail** is tested by running a case twice with different ones. The log
has to be the same, as do the replies to an admin, a stranger and an officer who has left. Those
replies are also the same with no case at all. The log does show who did what and when, and how long
a reply takes isn't compared.

Tests alone also show these things:
- Assigned words stay together, with the same pseudonym and ending, when their variant is removed,
  and an assigned detail then passes over no more numbers than it did.
- A change to a draft's text or citations changes its fingerprint, and a release is saved with its
  draft's citations, even if an order or a decision arrives during the approval.
- A listed reference has the right order's id.
- Each route refuses the roles that it isn't for, and anyone who has been shut out. An admin remains
  when several shut each other out at once.
- A bundle with a pseudonym of its own is refused, and so is a second registration of one name.
- The service copes with races, crashes, the largest bundle, and a list that takes several replies.
