# Notes

## Open questions

None.

## What must always hold

1. A note never begins or ends in the middle of a Korean syllable, however the syllable was encoded.
2. After a text is revised, each of its notes covers exactly the same characters as before, or is
   flagged for review. No note is lost. A revision never leaves a note's edge unflagged inside a word
   unless it was inside one before. That includes a word with an apostrophe.
3. A note that must nest inside another layer always does, unless it's flagged. A change that would
   break that, to the note, its container or the layer, is refused.
4. Notes never overlap in a layer that forbids it, and a finished layer that must cover the poem
   has no gaps.
5. A note's fields always fit its layer.
6. A search finds all of the notes that match, and no others. A note that has a link is never
   reported as having no counterpart. A search never answers for a language that the project doesn't
   have.
7. Only a project's members see it, and readers can't change it.
8. While `JOIN_CODE` is set, nobody gets an account without it.
9. A review is saved whole or not at all, and never leaves a layer's rules broken. A note that's
   accepted or placed keeps its id, layer, fields, author and links.
10. `accept_unchanged` never puts a note on other characters than it had. Reading suggestions changes
    nothing.
11. No suggestion is empty, blank, or has an edge newly inside a word. A note on a line that moved is
    never offered the line that took its place, within the limits in README.md.
12. A note that's marked by quote covers just what was quoted, at the occurrence asked for. A quote
    that occurs several times is never placed by a guess.
13. A note on a refrain is never left on another copy, or offered one, where distinct lines tell the
    copies apart. Cutting or adding stanzas flags nothing in an untouched stanza that has a
    distinct line, so long as no lines change places.

## Other rules

### Texts, layers and notes

- A language is any two or three small letters, so `ko` and `kor` are different ones. Anything else,
  such as `English`, makes a request malformed, and its 400 isn't `unknown_language`.
- Names of layers and fields have 1 to 60 letters, digits, `-` or `_`. They and fields' values are
  stored in NFC. A text's body is kept just as it was sent.
- Stand-alone letters or loose jamo that could spell a syllable count as one character, even if they
  weren't meant to. So do a block with no final and a next one with two conjoining initials.
- A layer can be redefined only in ways that its notes already follow. It can't be renamed, or be
  deleted while another nests in it.
- Coverage binds once a layer is finished on a text, so it may have gaps until then. A revision
  reopens every finished layer of its text. Spaces and line breaks needn't be covered, but a
  byte-order mark or a zero-width space has to be.
- A quote occurs only where it begins and ends between characters. So 다 isn't in 달, nor e in é,
  nor a line feed in CR LF, and such places aren't counted. A quote may be nothing but spaces. A
  `start`, `end`, `quote` or `occurrence` that's `null` counts as left out.
- A quote's refusal comes before those about layers, fields, positions and suggestions, except that
  a single note's 4,000 bytes of fields are checked before its quote. A review names the first entry
  at fault, in `place` and then in `add`.

### Revisions and reviews

- A revision is matched by lines, then words, then the ends of what's left. A note may be flagged
  when lines or words change places, or when nothing says which of two repeats it's on now.
- A revision keeps the characters that it was divided into when it was saved. If the next one is
  divided differently, the notes there are flagged.
- A line's wording also leaves out invisible characters and signs such as ~, but not accents or
  pictures. A line that's only in one cut stanza and one new one is distinct, so it counts as having
  moved.
- A copy of a refrain is flagged if the distinct lines above and below it disagree, as when a line
  moves past it, or a stanza is added beside it in a poem with no blank lines. If one copy moves
  while another is reworded, both may be flagged. A copy that a new or lost blank line puts in
  another stanza keeps its notes, unless lines were also added or cut beside it, or its old stanza
  gained another copy in its stead. Where no distinct line says which copy came or went, its
  capitals and punctuation may.
- A note whose container is flagged isn't stranded if another one is still around it.
- A flagged note doesn't count toward nesting, overlap or coverage, and later revisions leave it
  alone. In a search it fails every test of position, but its fields and links still count.
- A line break belongs to the line that it ends. A note that takes in its line's break is flagged if
  the break changed, and isn't offered `moved` if the line now ends differently, or ends the text.
- A `reworded` edge follows the break between two lines that stay together even if both moved, or if
  the break went from CR LF to LF. It never takes in an extra copy of the line at the note's edge.
  Nor does it reach out over a line that came from elsewhere in the text, even if the note's own
  line was deleted and not moved. A note of several lines has no suggestion if its first or last
  line changed places with one outside it.
- A note on nothing but spaces has no suggestion while they're still there, so it has to be placed.
- A review's end result includes what `accept_unchanged` accepts, so that can supply a container too.
  If the result breaks the rules of several layers, the refusal is about an outermost one.

### Searches

- A span crosses a line break only if it has more than spaces on both sides of it.
- A note in a poem that has no translation yet has no counterpart.
- A search that names a layer, a text or a field's value that can't exist is refused. Hits come in
  the order that poems, texts and notes were added, and a page ends early at about 4 MB.

### People

- A project has one owner, who can't leave it, and who adds people without asking them. Nothing is
  public.
- Any collaborator may change any note. A note keeps its author's name after they leave.
- `JOIN_CODE` is compared exactly, before the name or the password is looked at. While sign-up is
  open, a `code` is ignored.
- Once someone's role is set again or taken away, or another's project that they're in is deleted,
  repeating any of their earlier writes with its `idempotency-key` gets 409 and not the first reply.

### Sizes and quotas

- A body has up to 100,000 bytes, and a title 200 characters. A layer has up to 30 fields, a field
  200 choices of 60 characters, a note 4,000 bytes of text, and a search 8 clauses. A request that
  isn't a review and has no text's body has up to 64 KiB, or gets 413, so a layer can't reach all
  its limits at once.
- A request that would go over a quota gets 409. An owner may have 50 projects. A project may have
  1,000 members, 100 layers, 5,000 poems, 100,000 notes, 100,000 links, and 100,000 revisions with
  20 MB in all. A poem may have 20 texts, a text 5,000 notes and 10,000 links, and a note 50 links.
