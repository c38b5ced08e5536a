# Notes

## Open questions

- **When must a layer cover the whole poem?** Notes arrive one at a time, so the first one can't.
  Here a layer may have gaps while it's being marked. It can't be *finished* on a text until it has
  none, and no change may open one while it's finished. Spaces and line breaks needn't be covered.
- **Is a re-encoded syllable "the same characters"?** Here it is, if Unicode calls the two
  canonically equivalent. So converting a text from NFC to NFD flags nothing.
- **What happens to a note whose own characters survive a revision, but whose container's don't?**
  Here it's flagged too, since it no longer nests in anything. Someone has to confirm each one.
- **Who are the readers?** Here they're people whom the translator has added to a project. Nothing
  is public, since translations are often unpublished or in copyright.

## What must always hold

1. A note never begins or ends in the middle of a Korean syllable, however the syllable was encoded.
2. After a text is revised, each of its notes covers exactly the same characters as before, or is
   flagged for review. No note is lost.
3. A note that must nest inside another layer always does, unless it's flagged. A change that would
   break that, to the note, its container or the layer, is refused.
4. Notes never overlap in a layer that forbids it, and a finished layer that must cover the poem
   has no gaps.
5. A note's fields always fit its layer.
6. A search finds all of the notes that match, and no others. A note that has a link is never
   reported as having no counterpart.
7. Only a project's members see it, and readers can't change it.
