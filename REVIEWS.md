# Reviews

## 2027-01-07, of 5703f57

" / " is a line break, and " // " is a blank line. All of this was seen on the built server.

### Bug: swapping two stanzas leaves a refrain's note in the wrong one, unflagged

Add this text, and mark `{"layer": "image", "revision": 1, "quote": "flowers", "occurrence": 1}`,
which is at 13 to 20, in the spring stanza:

    spring comes / flowers bloom / by the gate // summer burns / rivers dry / in the field //
    autumn comes / flowers bloom / on the hill

Revise it so that the first and last stanzas change places, and nothing else changes:

    autumn comes / flowers bloom / on the hill // summer burns / rivers dry / in the field //
    spring comes / flowers bloom / by the gate

**Right answer:** the note is at 91 to 98, in the spring stanza, or is flagged. README.md says that a
note on a line that changes places "goes with it or is flagged, and never lands on another line", and
that the lines around them tell copies of a refrain apart. Here the lines on both sides do, and no
line was reworded.

**What it did:** it replied `{"revision": 2, "kept": 1, "flagged": []}`. The note is still at 13 to
20, now in the autumn stanza, and a search shows it as the counterpart of the Korean note that it was
linked to. Nobody is asked to review it. Without the summer stanza, the same swap flags it.

A review repeats the mistake. Mark each stanza, and put the note in a layer that nests in those. Now
it's `stranded`, and is offered `same` at 13 to 20. `accept_unchanged` takes the spring stanza's note
to 78 to 116 and one on "gate" with it, but puts "flowers" in the autumn stanza and clears its flag.

### For the owner to decide

These follow README.md or NOTES.md, or are limits that they name, but could hurt a user.

1. **A note can land on another line's equal word, unflagged.** Revise "the pale moon rises / the red
   moon sets" to "the red moon sinks / the pale moon climbs", and the pale moon's "moon" is on the red
   one. That's the limit for a line that's moved and reworded. It also happens with no word changed,
   which README.md doesn't say: from "the pale moon / the red moon" to the one line "the red moon the
   pale moon", or from "the pale moon, the red moon." to "the red moon, the pale moon."
2. **A note on "can" is kept when "I can go" becomes "I can't go",** since an apostrophe isn't a
   letter. So is one on "moon" in "moon-flower".
3. **Deleting the word at a note's edge, in mid-line, leaves it with no suggestion.** From "the pale
   moon rises" to "the moon rises", both "pale moon" and "the pale" get `null`.
4. **A `reworded` guess can take in a new line.** From "night falls / the moon rises," to "night falls
   / the moon rises / and the sea is still", the second line's note is offered both of the last two.
5. **Some spellings of a syllable can still be cut,** though SPEC.md says "however it was encoded".
   The quotes 하 in 하ㄴ글, 곳 in ㅅ곳, and U+F785 in U+F785 U+F807 U+F86B (private use) each get 201.
   The other way round, ㅠㅠ isn't found in 아ㅋㅋㅠㅠ.
6. **A quote with a line feed isn't found in a text with CR LF,** and the refusal gives no hint why.
7. **One account can fill the server.** Within the quotas, it added 245 MB of memory in 7 s, which was
   half of one of its 50 projects. `JOIN_CODE` is the defence, and 5,000 wrong guesses took 0.8 s.
8. **A stranger can spoil someone's retries,** by adding them to a project twice, unasked. Repeating
   an earlier write in their own project then gets 409 `already_done`, and not its reply.

### Tried, with nothing else found

- 32,000 quotes on texts of mixed jamo, joiners, accents and line breaks, against a brute-force search,
  and each text revised to NFD and NFC. Odd, huge, repeated and misspelled fields in requests.
- 38,000 drawn revisions that move, reword, add and delete lines, with their suggestions, and some 70
  by hand. The bug came from reordering whole stanzas.
- Strangers and each role on 13 routes, repeats across a restart, six callers at once through three
  kills, two servers on one folder, a journal cut short, and odd values of `JOIN_CODE`.
- The largest inputs: 100,000-byte texts with 5,000 notes, 100,000 notes in a poem, 10,000 links on a
  text, 5,000 poems, and 600 revisions with flagged notes. The slowest request was a search with 8
  clauses, at 7.5 s. The 503 that README.md mentions wasn't reached.
- README.md's example, which works. Opening data that an earlier build saved wasn't tried.

## 2027-01-07, of 136c24c

A second look at the same code, where the first didn't go. Its bug and its list are still open.

### Bug: cutting one stanza and adding another shifts a refrain's notes along, unflagged

This is like the bug above, but no lines change places, so a cure for swaps alone would miss it. Mark
both occurrences of "flowers bloom" in this text. They're at 13 to 26 and 66 to 79.

    spring comes / flowers bloom / flowers fall / by the gate //
    summer burns / flowers bloom / flowers fall / in the field

In one revision, cut the spring stanza and add an autumn one. The summer stanza isn't touched:

    summer burns / flowers bloom / flowers fall / in the field //
    autumn comes / flowers bloom / flowers fall / on the hill

**Right answer:** the spring note is flagged, since its stanza is gone. The summer note is at 13 to
26, or is flagged. README.md says that the lines around them tell copies of a refrain apart, and here
those on both sides do. Making the same two edits in two revisions gives that answer.

**What it did:** it replied `{"revision": 2, "kept": 2, "flagged": []}`. The spring note is in the
summer stanza, at 13 to 26. The summer note is in the new autumn stanza, at 67 to 80, where a search
shows it as the counterpart of the Korean note that it was linked to. If it nests in a note on its
stanza, it's `stranded` and is offered `same` at 67 to 80, while the stanza is offered 0 to 52.

Couplets with a one-line refrain do it too, as from "spring comes / flowers bloom // summer burns /
flowers bloom" to "summer burns / flowers bloom // autumn falls / flowers bloom". Just swapping the
spring and summer couplets also leaves each note in the other's stanza, with no third between them.

### For the owner to decide

1. **An everyday edit leaves a line with no suggestion.** From "the pale moon / rises slowly" to "the
   pale moon, / Rises slowly", the second line's note gets `null`. README.md has an edge follow the
   character outside it "if that was left alone", as this line break was, but the matching in
   NOTES.md loses it. Without the comma it's offered "Rises slowly". When each line of a drawn poem
   got a capital and a punctuation mark, half of the 5,983 notes on lines had to be placed by hand.
2. **Adding a stanza at the end can flag the untouched refrain before it.** Add "// summer burns /
   flowers bloom" to "spring comes / flowers bloom". A note on "flowers" gets no suggestion, and one
   on "flowers bloom" is offered that line together with the whole new stanza.
3. **An invisible character can hide that an edge is now inside a word.** A note on "moon" is kept
   when it becomes "moonlight" with a soft hyphen in the middle. So is one on 달 in 달이, if U+2060 is
   between them.
4. **An invisible character has to be covered.** A byte-order mark at the start of a text, or a
   zero-width space on a blank line, is a gap, so finishing the layer gets 409 `leaves_gap`.
5. **A syllable that an earlier build divided stays divided,** as NOTES.md says. In ㅂㅅㄱㅜㄹ saved by
   930ac84, the quote ㄱㅜㄹ still gets 201. Saving the same body again flags such notes.
6. **A required text field accepts "".**

### Tried, with nothing else found

- Data saved by 930ac84, opened by this build through a symbolic link. Its sessions, notes, flags,
  links and search results were the same.
- A limit on file size, as for a full disk. Writes got 507, reads went on, and a restart lost nothing.
- The 503 in README.md, with 4,999 notes flagged in as many revisions. It came at 30 s and saved
  nothing, and accepting a page of 200 by name took 4 s.
- 21 revisions of the longest texts that are hard to compare, such as shuffled, rewritten, or all
  line breaks, jamo or accents. None took over 0.3 s.
- Revising, accepting and deleting 5,000 notes with 4,000 bytes of fields each. Redefining a layer
  with 100,000 notes of 30 choices each (2.3 s), and one that's finished on 199 long texts.
- 6,000 drawn revisions in which no line changes places, following each line, and some 40 by hand.
- Accounts, passwords and layers named in NFC and NFD, odd values of fields, made-up cursors, a search
  1,500 clauses deep, repeats with the largest replies, and a key reused for another request.
