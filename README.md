# Annotation layers for poems

An HTTP service where a translator defines her own layers of notes over poems and translations.
Collaborators mark spans and link them across languages, and readers search by how the notes overlap
and align.

## Running it

    stet build
    tmp/main

It listens on http://127.0.0.1:8080, and saves to data/. The variables `HOST`, `PORT` and `DATA`
change that, and `HOSTS` lists the names that it answers to when it's deployed.

## An example

```sh
url=http://127.0.0.1:8080
field() { python3 -c "import json, sys; print(json.load(sys.stdin)['$1'])"; }
token=$(curl -s $url/join --json '{"name": "ann", "password": "a long password"}' | field token)
api() { curl -s -X "$1" "$url$2" -H "Authorization: Bearer $token" ${3:+--json "$3"}; echo; }

p=/projects/$(api POST /projects '{"title": "Kim Sowol"}' | field id)
api PUT $p/layers/image '{"fields": [{"name": "of", "type": "text", "required": true}]}'
poem=$(api POST $p/poems '{"title": "진달래꽃", "poet": "김소월"}' | field id)
ko=$(api POST $p/poems/$poem/texts '{"language": "ko", "body": "영변에 약산\n진달래꽃"}' | field id)
en=$(api POST $p/poems/$poem/texts '{"language": "en", "body": "azaleas from Yaksan"}' | field id)

mark() {
  api POST $p/texts/$1/notes '{"layer": "image", "revision": 1,
    "start": '$2', "end": '$3', "fields": {"of": "'$4'"}}' | field id
}
mark $ko 0 2 town
api PUT $p/notes/$(mark $ko 4 11 flowers)/links/$(mark $en 0 19 flowers)

# Which images cross a line break, and what became of them? 약산/진달래꽃, now "azaleas from Yaksan".
api POST $p/search '{"find": {"layer": "image", "crosses_line_break": true}}'

# Which have no counterpart in English? 영변.
api POST $p/search '{"find": {"layer": "image", "language": "ko",
  "without": [{"relation": "linked", "note": {"language": "en"}}]}}'

# Revising the translation flags its note.
api POST $p/texts/$en/revisions '{"replaces": 1, "body": "azaleas from Mount Yak"}'
api POST $p/search '{"find": {"flagged": true}}'
```

## Routes

`POST /join` and `POST /login` take a `name` and a `password`, and return a bearer token, which
`POST /logout` ends. `POST /projects` takes a `title`, and `GET /projects` lists yours. The rest are
under `/projects/:project`. Any member may use a GET or search. A `?` marks an optional field.

| The owner may also | With |
|-|-|
| `POST /members` | `name`, and `role`, which is `collaborator` or `reader` |
| `DELETE /members/:id` | Any other member may remove themselves |
| `PUT /layers/:name` | `fields?`, `may_overlap?` (true), `nests_in?`, `must_cover?` (false) |
| `POST /poems` | `title`, `poet?` |
| `POST /poems/:id/texts` | `language`, such as `ko`, `body`, `label?` |
| `POST /texts/:id/revisions` | `body`, and `replaces`, the revision that you edited |
| `DELETE /texts/:id` | Its notes and their links go too |
| `DELETE /poems/:id`, `/layers/:name`, or the project | Once it has no texts, notes or poems |

| The owner and collaborators may | With |
|-|-|
| `POST /texts/:id/notes` | `layer`, `revision`, `start`, `end`, `fields?` |
| `PUT /notes/:id/span` | `revision`, `start`, `end`. This also clears a flag |
| `PUT /notes/:id/fields` | `fields`, which replace the old ones |
| `DELETE /notes/:id` | |
| `PUT` or `DELETE /notes/:id/links/:other` | The notes are in two languages of one poem |
| `PUT` or `DELETE /texts/:id/layers/:name/finished` | Finishing is refused with gaps or flagged notes |

| Any member may | For |
|-|-|
| `GET /members`, `/layers`, `/poems`, `/texts/:id/notes` | `items` and `next`. Pass `?from=NEXT&limit=200` |
| `GET /texts/:id` | Its `body` and `characters`. Pass `?revision=1` for an earlier one |
| `GET /texts/:id/layers/:name` | `finished`, the number `flagged`, and any `gaps` |
| `GET /notes/:id` | The note, with its `quote`, `flag` and `links` |
| `POST /search` | Send `find`, `poem?`, `from?`, `limit?`. Each hit has its `counterparts` |

A refusal is `{"error": CODE, "message": …}`, such as 409 `not_nested`, `overlaps` or
`wrong_revision`. A write may have an `idempotency-key` header, so that it's safe to retry.

**Fields.** Each has a `name`, a `type` (`text`, `integer`, `boolean` or `choice`), `required?`, and
for a choice its `choices`.

**Spans.** `start` and `end` are positions in the text's `characters`, from 0, and `end` isn't
included. They don't count bytes or code points. A Korean syllable is always one character, whether
it's precomposed, in conjoining jamo (NFD or Old Hangul), or spelled out as ㅎㅏㄴ.

**Flags.** A revision flags a note as `changed` if its characters changed, or as `stranded` if the
note that it nested in was flagged. It still shows its old quote, until someone places or deletes it.

**Search.** `find` is a pattern, and a note has to pass each test in it: `layer`, `language`, `text`,
`fields`, `flagged`, `crosses_line_break`, `with` and `without`. The last two are lists of clauses,
`{"relation": …, "note": PATTERN}`, about some other note. The relation is `overlaps`, `inside`,
`contains`, `same_span`, `straddles` (overlaps only in part) or `linked`.

## How far it's checked

**Proved, for every input:**
- The function that decides a note's fate in a revision gives it a new place only if the characters
  there are the same, and keeps a nested note only inside one of the containers that it's given.
  Notes that were apart stay apart and in order. That unchanged notes are kept and not flagged, and
  the code that normalizes the characters and saves the answers, are only tested.
- The test of a layer's spans passes exactly when they're within the text, and nest, don't overlap
  and cover as asked. Gathering the stored spans for it is only tested.
- The test of a note's values passes exactly when each required field is there and each value has a
  field that accepts it. What each type of field accepts is only tested.
- Each of a search's five relations between spans means what it says about their characters.
- A stored row is opened only for a member of its project, apart from the look-up of roles and the
  store's own checks. This trusts sign-in and the store, and doesn't hide ids or counts.

**Checked on every write** (src/rules.stet), which saves nothing if one fails: the writer's role,
nesting, overlap, coverage, fields, links, quotas, and that each note is in its text's latest
revision or flagged.

**Only tested:** that syllables stay whole (all 11,172 in eight encodings, and samples of Old
Hangul); search results, against a slow model; generated histories of edits; racing requests;
crashes and disk faults; and that no route leaks from one project to another.
