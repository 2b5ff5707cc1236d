# Notes

## Open questions about the spec
- **"Including its titles."** This may mean an export's headings or a name's honorifics. Both are
  done: the titles of a bundle and its documents are treated like their text, and "Dr" or "Sister"
  is removed along with the name that follows it.
- **"Invented identities."** Taken to mean the people in the register. The service picks their
  pseudonyms, so that none can be somebody's real name.

## Rules that must always hold
1. No registered variant of a protected name is in an export, titles included, unless counsel
   assigned that mention to someone else.
2. Each person keeps one pseudonym, and nobody else has it.
3. Page and line numbers in an export are those of the original, so citations still work.
4. Nothing is released until counsel has resolved every queued mention and approved that very text.
5. A later order lists every released document that still shows the person's name.
6. Only the commission's officers and counsel can see a real name or an original document.
7. A protection, an original, a decision or a release is never lost or quietly altered.
