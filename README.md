# Annotation layers for poems

This is an HTTP service for translators of poetry. A translator of Korean, say, marks the images,
honorifics and sound patterns of a poem and of its English translation, and then asks what became of
each. Her collaborators help with the marking, and her readers search it.

## The main ideas

- A **project** belongs to its owner, who adds collaborators and readers. It holds poems, and each
  poem has **texts**, which are its original and its translations.
- A **layer** is a kind of note that the owner defines, such as `image` or `line`. It lists the
  fields that its notes have. It also says whether they may overlap, must nest inside the notes of
  another layer, or must cover the whole text.
- A **note** marks a **span**, which is a run of one text's characters. It belongs to one layer, and
  has values for that layer's fields.
- A **link** joins two notes in different languages of one poem, and says that each is the other's
  counterpart.
- A **revision** is a new version of a text. Each note moves along with its characters if it can.
- A **flag** marks a note that a revision couldn't carry over. The service may suggest a new place
  for it, and in a **review** someone accepts that, places the note elsewhere or deletes it.

## Running it

    stet build
    tmp/main

It listens on http://127.0.0.1:8080, and saves to data/. The variables `HOST`, `PORT` and `DATA`
change that, and `HOSTS` lists the names that it answers to when it's deployed.

**Set `JOIN_CODE` on a server that strangers can reach,** since one account can fill the server and
stop everyone's work. `POST /join` then needs a `code` that equals it, or gets 403 `wrong_code`.
Logging in doesn't. Choose a long, random code, because wrong guesses aren't limited. If it's unset
or empty, anyone may join.

## An example

Start a server that has no data yet, and paste this into bash. It needs curl and Python 3.

```sh
url=http://127.0.0.1:8080
field() { python3 -c "import json, sys; print(json.load(sys.stdin)['$1'])"; }
token=$(curl -s $url/join --json '{"name": "ann", "password": "a long password"}' | field token)
api() { curl -s -X "$1" "$url$2" -H "Authorization: Bearer $token" ${3:+--json "$3"}; echo; }

# Make a project with a layer for images, and a poem in Korean and English.
p=/projects/$(api POST /projects '{"title": "Kim Sowol"}' | field id)
api PUT $p/layers/image '{"fields": [{"name": "of", "type": "text", "required": true}]}'
poem=$(api POST $p/poems '{"title": "진달래꽃", "poet": "김소월"}' | field id)
ko=$(api POST $p/poems/$poem/texts '{"language": "ko", "body": "영변에 약산\n진달래꽃"}' | field id)
en=$(api POST $p/poems/$poem/texts '{"language": "en", "body": "azaleas from Yaksan"}' | field id)

# Mark three images by quoting them, and link two of them.
mark() {
  api POST $p/texts/$1/notes '{"layer": "image", "revision": 1,
    "quote": "'"$2"'", "fields": {"of": "'$3'"}}' | field id
}
town=$(mark $ko 영변 town)
flowers=$(mark $ko '약산\n진달래꽃' flowers)
azaleas=$(mark $en 'azaleas from Yaksan' flowers)
api PUT $p/notes/$flowers/links/$azaleas

# Which images cross a line break? This finds 약산/진달래꽃, which became "azaleas from Yaksan".
api POST $p/search '{"find": {"layer": "image", "crosses_line_break": true}}'

# Which have no counterpart in English? This finds 영변.
api POST $p/search '{"find": {"layer": "image", "language": "ko",
  "without": [{"relation": "linked", "note": {"language": "en"}}]}}'

# Revising the translation flags its note, and the suggestion is "azaleas from Mount Yak".
api POST $p/texts/$en/revisions '{"replaces": 1, "body": "azaleas from Mount Yak"}'
api GET $p/texts/$en/review

# Accepting that clears the flag, and the note keeps its link.
api POST $p/texts/$en/review '{"revision": 2, "accept": ["'$azaleas'"]}'
api GET $p/notes/$azaleas
```

## Routes

`POST /join` and `POST /login` take a `name` and a `password`, and return a bearer token, which
`POST /logout` ends. `POST /projects` takes a `title`, and `GET /projects` lists yours. The rest are
under `/projects/:project`. In these tables, a `?` marks an optional field, and its default is in
brackets.

| Any member may send | What it does |
|-|-|
| `GET /members`, `/layers`, `/poems`, `/texts/:id/notes` | It returns `items` and `next`. Pass `?from=NEXT&limit=200` for another page. |
| `GET /texts/:id` | It returns the `body` and its `characters`. Pass `?revision=1` for an earlier one. |
| `GET /texts/:id/review` | It lists the flagged notes, paged in the same way, each with a `suggestion`. |
| `GET /texts/:id/layers/:name` | It returns `finished`, the number `flagged`, and any `gaps`. |
| `GET /notes/:id` | It returns the note, with its `quote`, `flag` and `links`. |
| `POST /search` | It takes `find`, `poem?`, `from?` and `limit?`. Each hit has its `counterparts`. |

| The owner and collaborators may send | What it does |
|-|-|
| `POST /texts/:id/notes` | It adds a note, and takes `layer`, `revision`, a span and `fields?`. |
| `PUT /notes/:id/span` | It moves a note and clears its flag, and takes `revision` and a span. |
| `PUT /notes/:id/fields` | It takes `fields`, which replace the old ones. |
| `DELETE /notes/:id` | It deletes the note and its links. |
| `POST /texts/:id/review` | It takes `revision`, `accept?`, `place?`, `add?`, `delete?` and `accept_unchanged?`. |
| `PUT` or `DELETE /notes/:id/links/:other` | It links or unlinks two notes. |
| `PUT` or `DELETE /texts/:id/layers/:name/finished` | It finishes or reopens a layer. Finishing is refused with gaps or flagged notes. |

| Only the owner may send | What it does |
|-|-|
| `POST /members` | It takes an account's `name`, and a `role`, which is `collaborator` or `reader`. |
| `DELETE /members/:id` | It removes a member. Any other member may also remove themselves. |
| `PUT /layers/:name` | It takes `fields?`, `may_overlap?` (true), `nests_in?` and `must_cover?` (false). |
| `POST /poems` | It takes `title` and `poet?`. |
| `POST /poems/:id/texts` | It takes a `language`, such as `ko`, a `body` and `label?`. |
| `POST /texts/:id/revisions` | It takes a `body`, and `replaces`, which is the revision that you edited. |
| `DELETE /texts/:id` | It deletes the text, with its notes and their links. |
| `DELETE /poems/:id`, `/layers/:name`, or the project | It's refused while that has any texts, notes or poems. |

A refusal is `{"error": CODE, "message": …}`, such as 409 `not_nested`, `overlaps` or
`wrong_revision`. A write may have an `idempotency-key` header, so that it's safe to retry.

The next four sections give the main rules. NOTES.md has the finer ones, and the sizes and quotas.

## Marking a text

### Fields

Each of a layer's fields has a `name` and a `type`, which is `text`, `integer`, `boolean` or
`choice`. A choice also has its `choices`. If a field is `required`, every note has to have it, but a
required text field accepts "".

### Spans

Send a span as a `quote` with an `occurrence?`, or as `start` and `end`. Those are
positions in the text's `characters`, from 0, and `end` isn't included. They don't count bytes or
code points. A Korean syllable is one character, whether it's precomposed, in conjoining jamo (NFD or
Old Hangul), or spelled out as ㅎㅏㄴ.

That has a limit where a spelling can be read in two ways. A stand-alone letter beside a whole block
is a character of its own, which suits 아ㅋㅋ but parts 하ㄴ and ㅅ곳. Between two spelled-out vowels,
only the last consonant begins the second syllable, as on a keyboard, so ㅇㅓㄱㄱㅐ is 억개 and not
어깨. Old Hangul in a font's private-use code points isn't recognized.

### Quotes

The `revision` is checked first, and then the quote is looked for in it. Capitals, spaces,
punctuation and line breaks must match, but canonically equivalent text is the same, so NFC finds
NFD. A quote may be part of a word, but not part of a character. Occurrences are counted from 1, in
the order that they begin, and may overlap.
- If there are several and `occurrence` is left out, the reply is 409 `ambiguous_quote`, and its
  message says how many.
- If there's none, or fewer than `occurrence`, it's 409 `quote_not_found`.
- It's 400 for a quote with `start` or `end`, neither a quote nor both positions, an empty quote, or
  an `occurrence` that's below 1 or has no quote.

The request then goes on as if those positions had been sent, and the note's `quote` is shown as the
text has it. A single note's request has up to 64 KiB, so send a longer quote in a review.

## Revising a text

### Flags

A revision flags a note as `changed` if its characters changed, or as `stranded` if the
note that it nested in was flagged. It still shows its old quote, until someone accepts its
suggestion, places it or deletes it. Characters are the same if Unicode calls them canonically
equivalent, so converting a text from NFC to NFD flags nothing.

A note is also `changed` if the revision would put either edge inside a word, when that edge wasn't
inside one before, as from "he" to "she". An edge is inside a word if it has a letter or digit on
both sides, and a Korean syllable is a letter. So adding a particle, as from 달 to 달이, flags a
note on 달. An apostrophe, ' or ’, with a letter or digit on both sides is part of the word too, so
"can't" flags a note on "can". A hyphen isn't, and an invisible soft hyphen or U+2060 ends a word as
well. You can still mark part of a word, or place a note there.

### Lines that move

A line that changes places has moved, even if its capitals, punctuation or spaces changed too. A note
on it goes with it or is flagged, and never lands on another line.

That has limits. A line that's both moved and reworded looks like a rewrite of the line whose place
it takes, so a note may land on an equal word there. It can also do that when phrases swap within a
line, as from "the pale moon, the red moon" to "the red moon, the pale moon", or when lines that
swap are also joined.

### Refrains

A line's wording is what's left of it without its capitals, punctuation and spaces, and lines with
the same wording are copies of one refrain. They're told apart by the distinct lines around them,
which are those whose wording occurs just once in each revision, and first by those in their own
stanza. Then a note stays on its own copy or is flagged, and is never offered another, with or
without blank lines. An untouched stanza that has a distinct line keeps all its notes, whatever
stanzas are cut or added, so long as no lines change places. Rewording the lines around a refrain
flags nothing on it.

Where nothing tells the copies apart, they're matched in order. If one came or went and it could be
any of several, their notes are flagged, with no suggestion. The limit is that a cut stanza looks
like a reworded one. So a new stanza in just its place may keep its refrain's notes, and among
stanzas that have no distinct line, a note may land on another copy. So may one after an edit that
reads two ways, such as a lost blank line together with a deleted line.

## Reviewing flagged notes

### Suggestions

A flagged note's `suggestion` is `null`, or has a `kind`, and a `revision`, `start`,
`end` and `quote` in the latest revision. That's compared directly with the note's own, however many
came between. The first kind that applies wins:
- It's `same` if such a revision would keep the note, nesting aside.
- It's `moved` if the whole lines that the note touches occur together exactly once in each
  revision, with the same characters, and aren't just other copies of a refrain. The note has the
  same place in them.
- Otherwise it may be `reworded`. **That's a guess, so read its quote before you accept it.** Each
  edge follows the character just inside it, if the revision left that alone and the edge wouldn't
  newly be inside a word. Otherwise it follows the character just outside, if that was left alone,
  or the text's start or end. Both edges must be found. A line break between two lines that keep
  their wording and stay together counts as left alone, however their capitals and punctuation
  changed.

No suggestion is empty, blank, or has an edge newly inside a word. A note on a line that moved is
never offered the line that took its place, within the limits above. A note of several lines, such
as a stanza, is judged by the lines at its ends.

Guessing has limits. Deleting the word at a note's edge may leave it with no suggestion, as when
"the pale moon rises" loses the first word of a note on "pale moon". A `reworded` guess can also
take in a new line that was added beside the note's own.

### Reviews

`POST /texts/:id/review` makes many edits at once, in up to 1 MiB, and saves all or none:
- `accept` lists the ids of flagged notes, and each is put at its suggestion. One that has none, or
  isn't flagged, gets 409 `no_suggestion`.
- `place` moves any notes of the text, and each entry has a `note` and a span.
- `add` lists new notes, each with a `layer`, a span and `fields?`.
- `delete` lists the ids of notes to delete, whose links go too.
- If `accept_unchanged` is true, the review then accepts the other flagged notes whose suggestion is
  `same` or `moved`, outer layers first, and then oldest first. One that would break nesting or
  overlap stays flagged.

Nesting, overlap, coverage and quotas are judged on the end result alone, so you can split a line's
note by placing it and adding the other half. Finished layers stay finished. The reply has `added`,
the new ids in the order sent, and `flagged`, the ids that still are.

A refusal has the status and code that a single edit gets, except that any note left outside its
container is `not_nested`. For nesting, overlap and coverage, the message begins with the layer and a
span at fault, as in `line, at 0 to 3:`. Naming a note twice gets 400 `repeated_note`, and naming one
that isn't this text's gets 404. For a quote that's ambiguous or isn't found, the message begins with
the entry, as in `add[0]:`.

Each earlier revision that still has flagged notes takes some 60 ms to compare with the longest text.
So with many hundreds of those, `accept_unchanged` may get 503 after 30 s. Accept them by name, a
page at a time.

## Searching

A search's `find` is a pattern, and a note has to pass each test in it: `layer`, `language`, `text`,
`fields`, `flagged`, `crosses_line_break`, `with` and `without`. The last two are lists of clauses,
`{"relation": …, "note": PATTERN}`, about some other note. The relation is `overlaps`, `inside`,
`contains`, `same_span`, `straddles` (overlaps only in part) or `linked`.

A search that names a language, at any depth, gets 400 `unknown_language` unless some text of the
project now has it. The whole project counts, even if you search one `poem`. Before the first
translation, `"note": {}` in the clause still asks for notes with no link at all.

## What is proved, and what is only tested

A proof covers every input, and a test covers only those that it tries. `stet prove --thorough`
checks the proofs, and `stet test --thorough --scripts` runs the tests, in about a quarter of an
hour. The proofs trust sign-in, the store, and Unicode's tables. Dividing a text into characters,
and telling which are letters or digits, are only tested.

### Proved of every route

These also cover any route that's added later. They're stated in src/soundness.stet and
src/main.stet.
- A revision loses no note, and leaves each one's layer, fields and author alone. Each covers the
  same characters as before, and is in the new revision unless it's flagged. An earlier revision
  never changes. "The same" means only equal. That a note stays on its own line and on its own copy
  of a refrain, and that it keeps its links, are only tested.
- A note that a revision leaves unflagged has no edge inside a word, unless that edge was inside
  one before. That includes a word with an apostrophe.
- A note that isn't flagged is within its text, is inside a note of the layer that it nests
  in, and overlaps no other in a layer that forbids that. A finished layer that must cover the poem
  has no gaps.
- Each note has its layer's required fields, and each value has a field of its type.
- Only a project's owner and collaborators change it, except that other members may leave. A
  collaborator changes only notes, links and what's finished.
- A project's stored data is read only for its members, and by the server's own checks. The check
  that lets members in gives everyone else the same 404. That no reply gives away an id or a count is
  only tested, and so is that a former member can't get an old reply by repeating a write.
- Nobody gets an account unless their request passed the check of `JOIN_CODE`. That the check
  passes just those who send the code is only tested.

What that list says of notes and layers is proved to hold for an empty store, and to be kept by each
change. Data that was saved before those proofs isn't checked again.

### Proved of one step of a request

These hold for every input of that step. That each route gives the step the right data,
and saves or sends its answer, is only tested.
- A syllable that's spelled out in a row of consonants and vowels is held together, with up to three
  initials, three vowels and three finals, or with a Hangul filler. That leaves out one whose finals
  have a vowel after them, or whose several initials come right after another letter. That other
  syllables stay whole is only tested, within the limits under "Spans".
- A revision flags a note as `changed` only if it isn't within a part that's judged unchanged, or
  if an edge would enter a word. Neither happens if no character changed. Judging which parts of a
  changed text are unchanged is only tested.
- A note is `stranded` only if no unflagged note of its outer layer is around it. Unflagged notes
  that were apart stay apart and in order.
- The checks of nesting, overlap, coverage and a note's fields refuse only what breaks a
  rule. That the routes accept every other edit is only tested.
- A search's pattern matches exactly the notes that it describes, however its clauses nest. A
  search for notes with no link at all never matches one that has a link. Each of the five relations
  between spans means what it says about their characters. Gathering a poem's notes and links,
  finding line breaks, comparing fields and paging are only tested.
- A search is answered only if the project has a text in each language that it names, at any
  depth. No other search is refused for that reason.
- A review changes only its own text's notes. One that it doesn't delete keeps its id, layer,
  fields and author, and a link changes only if it's to a note that's deleted. That each edit lands
  where it was asked to, and that every review that fits is accepted, are only tested.
- A note that a review doesn't name is changed only by `accept_unchanged`, which puts it at a
  suggestion that's `same` or `moved`. Such a suggestion has exactly the note's characters. Reading
  suggestions saves nothing, which the compiler checks.
- A suggestion has a character that isn't a space, and no edge newly inside a word. Which place
  is suggested, and that a note gets a suggestion whenever it should, are only tested.
- A quote is found at just the occurrence that was asked for, and with no `occurrence` only if
  there's no other. It's refused only if it's ambiguous or that occurrence isn't there. A `start` and
  `end` are passed on as they were sent. The proof compares the quote with each character in NFD, and
  that this finds all equivalent text is only tested. So are a refusal's code and message, with its
  count.

### Checked on every write

Some rules aren't proved, but src/rules.stet checks them on every write, and saves nothing if one
fails. It checks the quotas, that layers never nest in a circle, and that a finished layer has no
flagged notes. It checks that a link has two ends, in two languages of one poem, and goes with its
note. Roles, nesting, overlap, coverage, fields, and that each note is current or flagged, are
checked there as well.

### Only tested

- Syllables stay whole. The tests try all 11,172 in eight encodings, generated ones that mix forms
  of letters and joiners, and samples of Old Hangul.
- The whole server agrees with a plain model (src/model.tests) on generated edits. They're compared
  on which edits are accepted, which notes a revision flags, what a review does, and each page of a
  search. Another test covers a page that ends at 4 MB.
- A review is saved whole or not at all, through crashes, disk faults and races.
- A note on a line that moved isn't offered another, on generated reorderings of lines. Each line of
  a repunctuated poem is offered its own place, on generated punctuation.
- A refrain's notes keep to their own copy, and an untouched stanza keeps its notes, on generated
  poems whose stanzas are cut, added, moved and reworded (src/stanzas.tests).
- A review of 5,000 quotes, or of long ones that overlap, takes under 10 seconds. So does a revision
  of 4,000 stanzas with one refrain.
- No route leaks from one project to another, and an outsider gets the same replies whether or not a
  project exists. Timing isn't compared, and an id shows when it was made.
- No generated sequence of requests makes the server panic or fail one of its own checks.
- The code in `JOIN_CODE` is in no reply or log.
- Each quota holds at its limit, and other tests cover racing requests, crashes and disk faults.
