// A slow, plain model of one project, written from NOTES.md, which shares no code with the server.
// The claims say that no bad edit is saved. This also shows that every good one is.
import format
import json { Json }
import random { Rng }
import unicode
import server/scenarios { kill, Reply, start, TestClient }
import ./scenes { add_poem, add_project, add_text, id_of, sign_up, with_server }

// Whether a layer has the field `weight`.
type Weight = absent | optional | required

data Layer {
  weight: Weight = :optional,
  may_overlap: Bool = true,
  outer: Int? = none,
  must_cover: Bool = false,
}

// No character but a space or a line break is used twice, so it's plain what a revision changed.
pub data PoemText {
  id: Text,
  poem: Text,
  language: Text,
  characters: List<Text>,
  revision: Int = 1,
}

// `text` and `layer` are positions in the model's lists. A layer's name is its position.
pub data Note {
  id: Text = "",
  text: Int,
  layer: Int,
  start: Int,
  end: Int,
  revision: Int,
  quote: Text,
  weight: Int?,
  flag: Text? = none,
}

pub type Model {
  pub readonly ann: TestClient,
  pub readonly project: Text,
  pub readonly texts: List<PoemText>,
  pub readonly notes: List<Note> = [],
  layers: List<Layer>,
  links: List<(Text, Text)> = [],
  finished: Set<(Int, Int)> = Set(),  // by layer and text
  unused_syllable: Int = 0xB098,
}

pub const layer_count = 3

pub fn Note.has(self, at: Int) -> Bool { @start <= at < @end }

pub fn Model.are_linked(self, a: Note, b: Note) -> Bool {
  @links.has((a.id, b.id)) or @links.has((b.id, a.id))
}

fn Model.placed(self, layer: Int, text: Int) -> List<Note> {
  @notes.filter(note => note.layer == layer and note.text == text and note.flag is none)
}

fn Model.is_nested(self, note: Note) -> Bool {
  outer = @layers[note.layer].outer else return true
  @placed(outer, note.text).any(other => other.has(note.start) and other.has(note.end - 1))
}

fn Model.follows_rules(self) -> Bool {
  for note in @notes {
    layer = @layers[note.layer]
    if layer.weight == (if note.weight is none { Weight.required } else { :absent }) {
      return false
    }

    if note.flag is not none {
      if @finished.has((note.layer, note.text)) { return false }
    } else if note.end > @texts[note.text].characters.size or not @is_nested(note) {
      return false
    }
  }

  for number, layer in @layers {
    var outer = layer.outer
    for _ in 0..layer_count { outer = @layers[outer else break].outer }
    if outer is not none { return false }

    for text in 0..@texts.size {
      placed = @placed(number, text)
      must_cover = layer.must_cover and @finished.has((number, text))
      for at, character in @texts[text].characters {
        depth = placed.count(note => note.has(at))
        if depth > 1 and not layer.may_overlap { return false }
        if depth == 0 and must_cover and not character.is_blank() { return false }
      }
    }
  }

  true
}

// Two poems. The second one's text is added between those of the first.
pub fn Model.new() -> Model {
  ann = sign_up("ann")
  project = add_project(ann)
  poems = [add_poem(ann, project), add_poem(ann, project)]
  var texts = List<PoemText>()
  for (poem, language, body) in [
    (0, "ko", "가각\n간 갈"),
    (1, "en", "a\nb"),
    (0, "en", "c d’\ne"),
    (0, "ko", "감\n"),
  ] {
    id = copy id_of(add_text(ann, poems[poem], language, body))
    characters = body.char_list().map(char => "{char}")
    texts.push(PoemText { id, poem: id_of(poems[poem]), language, characters })
  }

  layers: List<Layer> = [
    Layer { must_cover: true },
    Layer { outer: 0, may_overlap: false },
    Layer {},
  ]
  model = Model { ann, project, texts, layers }
  for number in 0..layer_count { expect model.send_layer(number).status() == 201 }
  model
}

fn Model.send_layer(self, number: Int) -> Reply {
  layer = @layers[number]
  field = `{"name":"weight","type":"integer","required":` + "{layer.weight is :required}}"
  fields = if layer.weight is :absent { "" } else { field }
  outer = layer.outer.map(other => "\"{other}\"") else "null"
  flags = "\"may_overlap\":{layer.may_overlap},\"must_cover\":{layer.must_cover}"
  @ann.put("{@project}/layers/{number}", "\{\"fields\":[{fields}],\"nests_in\":{outer},{flags}}")
}

pub fn values(weight: Int?) -> Text { weight.map(it => "\{\"weight\":{it}}") else `{}` }

fn Model.text_path(self, text: Int) -> Text { "{@project}/texts/{@texts[text].id}" }
fn Model.note_path(self, note: Int) -> Text { "{@project}/notes/{@notes[note].id}" }

// Puts a note somewhere in its text's latest revision, or now and then just past the end.
fn Model.placed_anew(self, note: Note, edit rng: Rng) -> Note {
  text = @texts[note.text]
  size = text.characters.size
  start = if rng.below(3) == 0 { 0 } else { rng.below(size) }
  end = if rng.below(20) == 0 { size + 1 } else { start + 1 + rng.below(size - start) }
  quote = text.characters[start..min(end, size)].join("")
  Note { ..note, start, end, quote, revision: text.revision, flag: none }
}

data Target { start: Int? = none, end: Int? = none, quote: Text? = none, occurrence: Int? = none }

// Says where a note is by its positions or by its words, which no text here has twice.
fn Model.target(self, note: Note, edit rng: Rng) -> format.Flat<Target> {
  if note.end > @texts[note.text].characters.size or rng.below(2) == 0 {
    return format.Flat(Target { start: note.start, end: note.end })
  }

  quote = if rng.below(2) == 0 { unicode.nfd(note.quote) } else { copy note.quote }
  format.Flat(Target { quote, occurrence: if rng.below(2) == 0 { 1 } else { none } })
}

data NewNote is Json {
  layer: Text,
  revision: Int,
  target: format.Flat<Target>,
  fields: Map<Text, Int>,
}

data NewSpan is Json { revision: Int, target: format.Flat<Target> }

type Edit = add | move | weigh | delete | link | unlink | define | finish | reopen

// Makes the edit whether or not it's allowed, and sends it to the server too.
fn Model.attempt(edit self, kind: Edit, edit rng: Rng) -> Reply? {
  (text, layer) = (rng.below(@texts.size), rng.below(layer_count))
  weight: Int? = if rng.below(4) == 0 { none } else { rng.below(2) }
  at = rng.below(max(@notes.size, 1))
  if @notes.is_empty() and kind is :move | :weigh | :delete | :link { return none }
  match kind {
    :add => {
      blank = Note { text, layer, start: 0, end: 0, revision: 0, quote: "", weight }
      note = @placed_anew(blank, edit rng)
      (target, fields) = (@target(note, edit rng), json.decode<Map<Text, Int>>(values(weight)))
      new = NewNote { layer: "{layer}", revision: note.revision, target, fields }
      reply = @ann.post("{@text_path(text)}/notes", json.encode(new))
      @notes.push(Note { ..note, id: if reply.status() == 201 { reply.text_at("id") } else { "" } })
      reply
    }
    :move => {
      note = @placed_anew(@notes[at], edit rng)
      @notes[at] = note
      span = NewSpan { revision: note.revision, target: @target(note, edit rng) }
      @ann.put("{@note_path(at)}/span", json.encode(span))
    }
    :weigh => {
      @notes[at].weight = weight
      @ann.put("{@note_path(at)}/fields", "\{\"fields\":{values(weight)}}")
    }
    :delete => {
      reply = @ann.delete(@note_path(at))
      id = @notes.remove(at).id
      @links.retain(((a, b)) => a != id and b != id)
      reply
    }
    :link => {
      from = @texts[@notes[at].text]
      others = @notes.filter(
        note => @texts[note.text].poem == from.poem and @texts[note.text].language != from.language
      )
      other = try rng.choice(others)
      @links.push((@notes[at].id, other.id))
      @ann.put("{@note_path(at)}/links/{other.id}", "")
    }
    :unlink => {
      (a, b) = copy try rng.choice(@links)
      @links.retain(link => link != (a, b) and link != (b, a))
      @ann.delete("{@project}/notes/{b}/links/{a}")
    }
    :define => {
      match rng.below(4) {
        0 => @layers[layer].weight = Weight.all[rng.below(3)]
        1 => @layers[layer].may_overlap = not @layers[layer].may_overlap
        2 => @layers[layer].must_cover = not @layers[layer].must_cover
        else => @layers[layer].outer = if weight is none { none } else { rng.below(layer_count) }
      }

      @send_layer(layer)
    }
    :finish => {
      @finished.add((layer, text))
      @ann.put("{@text_path(text)}/layers/{layer}/finished", "")
    }
    :reopen => {
      @finished.retain(sheet => sheet != (layer, text))
      @ann.delete("{@text_path(text)}/layers/{layer}/finished")
    }
  }
}

fn PoemText.has_letter(self, at: Int) -> Bool {
  @characters.get(at) is some(character) and not character.is_blank() and character != "’"
}

fn PoemText.is_inside_word(self, edge: Int) -> Bool {
  [edge - 1, edge].all(at => {
    if @characters.get(at) is some("’") { return @has_letter(at - 1) and @has_letter(at + 1) }
    @has_letter(at)
  })
}

// Puts a new syllable in a text, before a character or in its place. Just the notes around it, and
// those with an edge that's newly inside a word, are flagged as changed. Then those that are left
// with nothing to nest in are stranded.
fn Model.revise(edit self, edit rng: Rng) {
  number = rng.below(@texts.size)
  var text = copy @texts[number]
  (at, removed) = (rng.below(text.characters.size), rng.below(2))
  text.characters.remove_range(at, at + removed)
  text.characters.insert(at, "{Char.of(u32(@unused_syllable)) else panic("not a syllable")}")
  @unused_syllable += 1
  new = json.object().put("replaces", text.revision).put("body", text.characters.join(""))
  reply = @ann.post("{@text_path(number)}/revisions", new.finish())
  text.revision += 1

  var carried = List<Size>()
  for i, edit note in @notes {
    if note.text != number or note.flag is not none { continue }
    carried.push(i)
    shift = if note.start >= at { 1 - removed } else { 0 }
    enters_word = [note.start, note.end].any(edge => {
      text.is_inside_word(edge + shift) and not @texts[number].is_inside_word(edge)
    })

    if (note.start < at + removed and at < note.end) or enters_word {
      note.flag = "changed"
    } else {
      note = Note {
        ..note,
        start: note.start + shift,
        end: note.end + shift,
        revision: text.revision,
      }
    }
  }

  while @notes.find_where(note => note.flag is none and not @is_nested(note)) is some(i) {
    @notes[i].flag = "stranded"
  }

  flagged = carried.filter(i => @notes[i].flag is not none).map(i => copy @notes[i].id)
  expect json.decode<List<Text>>(reply.json_at("flagged")).sorted() == flagged
  expect reply.int_at("kept") == carried.size - flagged.size
  @finished.retain(((_, on)) => on != number)
  @texts[number] = text
}

data Offer is Json { kind: Text, revision: Int, start: Int, end: Int, quote: Text }
data Flagged is Json { id: Text, quote: Text, suggestion: Offer? }

// Returns the server's suggestions by note. suggestions.tests has the checks of where they are.
fn Model.offers(self, text: Int) -> Map<Text, Offer> {
  listed =
    json.decode<List<Flagged>>(@ann.get("{@text_path(text)}/review?limit=200").json_at("items"))
  expect listed.map(note => copy note.id) == @flagged_on(text)
  var offers = Map<Text, Offer>()
  for note in listed {
    offer = note.suggestion else continue
    expect offer.revision == @texts[text].revision
    expect offer.quote == @texts[text].characters[offer.start..offer.end].join("")
    expect offer.kind == "reworded" or offer.quote == note.quote
    offers[note.id] = offer
  }

  offers
}

fn Model.flagged_on(self, text: Int) -> List<Text> {
  @notes.filter(note => note.text == text and note.flag is not none).map(note => copy note.id)
}

fn Note.accepting(self, offer: Offer) -> Note {
  Offer { revision, start, end, quote, .. } = offer
  Note { ..self, revision, start, end, quote, flag: none }
}

fn Model.depth(self, layer: Int) -> Int {
  var depth = 0, outer = @layers[layer].outer
  while outer is some(number) {
    depth += 1
    outer = @layers[number].outer
  }

  depth
}

fn Model.accept_unchanged(edit self, offers: Map<Text, Offer>) {
  for i in List.filled_by(@notes.size, i => i).sorted_by(i => @depth(@notes[i].layer)) {
    offer = offers.get(@notes[i].id) else continue
    if @notes[i].flag is none or offer.kind == "reworded" { continue }
    note = @notes[i].accepting(offer)
    overlaps =
      @placed(note.layer, note.text).any(other => other.has(note.start) or note.has(other.start))
    if @is_nested(note) and (@layers[note.layer].may_overlap or not overlaps) { @notes[i] = note }
  }
}

data Placing is Json { note: Text, target: format.Flat<Target> }
data Addition is Json { layer: Text, target: format.Flat<Target>, fields: Map<Text, Int> }

data Review is Json {
  revision: Int,
  accept: List<Text> = [],
  place: List<Placing> = [],
  add: List<Addition> = [],
  delete: List<Text> = [],
  accept_unchanged: Bool,
}

// Sends a random review, which the server has to save exactly when its end result follows the
// rules.
fn Model.review(edit self, edit rng: Rng) {
  text = rng.choice(@notes.filter(note => note.flag is not none))?.text else rng.below(@texts.size)
  offers = @offers(text)
  var review = Review { revision: @texts[text].revision, accept_unchanged: rng.below(2) == 0 }
  var next = copy self, is_offered = true
  for i, note in @notes {
    if note.text != text { continue }
    match rng.below(if note.flag is none { 30 } else { 10 }) {
      0 | 3 | 4 if offers.get(note.id) is some(offer) => {
        review.accept.push(note.id)
        next.notes[i] = note.accepting(offer)
      }
      0 => {
        review.accept.push(note.id)
        is_offered = false
      }
      1 => {
        next.notes[i] = @placed_anew(note, edit rng)
        review.place.push(Placing { note: note.id, target: @target(next.notes[i], edit rng) })
      }
      2 => review.delete.push(note.id)
      else => {}
    }
  }

  next.notes.retain(note => not review.delete.has(note.id))
  next.links.retain(((a, b)) => not review.delete.has(a) and not review.delete.has(b))
  for _ in 0..rng.below(3) {
    layer = rng.below(layer_count)
    weight: Int? = if @layers[layer].weight is :required { 1 } else { none }
    note =
      @placed_anew(Note { text, layer, start: 0, end: 0, revision: 0, quote: "", weight }, edit rng)
    fields = json.decode<Map<Text, Int>>(values(weight))
    review.add.push(Addition { layer: "{layer}", target: @target(note, edit rng), fields })
    next.notes.push(note)
  }

  if review.accept_unchanged { next.accept_unchanged(offers) }
  reply = @ann.post("{@text_path(text)}/review", json.encode(review))
  if not is_offered or not next.follows_rules() {
    expect reply.status() is 400 | 409
    return
  }

  for at in 0..review.add.size {
    next.notes[next.notes.size - review.add.size + at].id = reply.text_at("added.{at}")
  }

  expect json.decode<List<Text>>(reply.json_at("flagged")) == next.flagged_on(text)
  self = next
}

const edits: List<Edit> = [:add, :add, :add, :move, :link] + Edit.all

// Makes a random edit, which the server has to accept exactly when the rules still hold after it.
pub fn Model.step(edit self, edit rng: Rng) {
  if rng.below(12) == 0 { return @revise(edit rng) }
  if rng.below(10) == 0 { return @review(edit rng) }
  var next = copy self
  reply = next.attempt(edits[rng.below(edits.size)], edit rng) else return
  if next.follows_rules() {
    expect reply.status() is 200 | 201 | 204
    self = next
  } else {
    expect reply.status() is 400 | 409
  }
}

// A note as the server shows it.
pub data Shown is Json {
  id: Text,
  poem: Text,
  text: Text,
  language: Text,
  layer: Text,
  revision: Int,
  start: Int,
  end: Int,
  quote: Text,
  fields: Map<Text, Int>,
  flag: Text?,
  links: List<Text>,
}

pub fn Model.shown(self, note: Note) -> Shown {
  text = @texts[note.text]
  Shown {
    id: note.id,
    poem: text.poem,
    text: text.id,
    language: text.language,
    layer: "{note.layer}",
    revision: note.revision,
    start: note.start,
    end: note.end,
    quote: note.quote,
    fields: json.decode<Map<Text, Int>>(values(note.weight)),
    flag: note.flag,
    links: @notes.filter(other => @are_linked(note, other)).map(other => copy other.id),
  }
}

fn Model.expect_same_notes(self) {
  for text in 0..@texts.size {
    listed = @ann.get("{@text_path(text)}/notes?limit=200").json_at("items")
    expected = @notes.filter(note => note.text == text).map(note => @shown(note))
    expect json.decode<List<Shown>>(listed) == expected
    for layer in 0..layer_count {
      progress = @ann.get("{@text_path(text)}/layers/{layer}")
      expect progress.json_at("finished") == "{@finished.has((layer, text))}"
      expect progress.int_at("flagged")
        == expected.count(note => note.layer == "{layer}" and note.flag is not none)
    }
  }
}

test "the server accepts and saves just the edits that the model does" (seed: u32) with scenarios {
  set_time_limit(5m)
  with_server(() => {
    var model = Model(), rng = random.new(seed)
    for _ in 0..4 {
      for _ in 0..40 { model.step(edit rng) }
      model.expect_same_notes()
    }

    kill()
    start([])
    model.expect_same_notes()
  })
}
