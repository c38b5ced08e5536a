// The routes for layers. A layer is a kind of note, which can be used on any text in its project.
import error
import format
import json { Json }
import unicode
import server/http { Request, Response, SignedIn }
import server/private_rows { Private, Reader }
import server/verbs { Verbs }
import ./access
import ./edits
import ./fields { Field }
import ./names
import ./rows { Listing, Paging }
import ./state { database, Layer, State }

pub fn add_routes(edit router: http.Router<Text>) {
  router.read("GET /projects/:project/layers", list)

  // A new definition is tested against each of the layer's notes, on every text.
  router.with(http.Options { cpu: 5s }, group => {
    group.write("PUT /projects/:project/layers/:layer", define)
  })
}

data Definition is Json {
  fields: List<Field> = [],
  may_overlap: Bool = true,
  nests_in: Text? = none,
  must_cover: Bool = false,
}

data LayerView is Json { name: Text, definition: format.Flat<Definition> }

fn layer_view(name: Str, layer: Layer) -> LayerView {
  definition = Definition {
    fields: layer.fields,
    may_overlap: layer.may_overlap,
    nests_in: layer.nests_in,
    must_cover: layer.must_cover,
  }

  LayerView { name, definition: format.Flat(definition) }
}

// Makes a layer, or replaces its definition.
fn define(
  caller: SignedIn<Text>,
  request: Request,
  project: Str,
  layer: Str,
  sent: Definition,
) -> Response {
  name = names.checked(layer, "layer")
  new = Layer {
    fields: fields.checked(sent.fields),
    may_overlap: sent.may_overlap,
    nests_in: sent.nests_in.map(outer => unicode.nfc(outer)),
    must_cover: sent.must_cover,
  }

  database.write(request, caller, (state, tx) => {
    reader = access.to_change(state, tx, project, :manage)
    is_new = not state.layers.has((project, name))
    put(edit state, reader, name, new)
    http.json_of(if is_new { 201 } else { 200 }, layer_view(name, new))
  })
}

fn put(edit state: State, reader: Reader, name: Str, layer: Layer) {
  claim if succeeds and (old state).is_sound() { state.is_sound() }

  state.layers.put((reader.owner, name), Private(reader.owner, layer))
  if state.depth(reader, name) is none {
    problem = error.bad_request("must be a layer that isn't inside this one", code: "bad_nesting")
    fail error.with_field(problem, "nests_in")
  }

  check_notes(state, reader, name)
}

// A layer can only be changed in ways that its notes already follow.
fn check_notes(state: State, reader: Reader, name: Str) {
  claim every id: Text {
    if succeeds and state.note_at(reader.owner, id) is some(note) and note.layer == name {
      state.layer_at(reader.owner, name) is some(layer) and fields.fit(layer.fields, note.values)
    }
  }

  claim every text: Text {
    if succeeds { state.sheet_is_sound(reader.owner, name, text) }
  }

  layers = state.layers_in(reader)
  if not state.all_values_fit(reader, name, layers.get(name)) {
    fail error.conflict("a note in this layer wouldn't fit those fields", code: "notes_misfit")
  }

  for text in state.texts_marked_in(reader, name) {
    edits.check_spans(state, reader, layers, name, text)
  }
}

fn list(
  caller: SignedIn<Text>,
  request: Request,
  project: Str,
  paging: Paging,
) -> Listing<LayerView> {
  database.read(request, state => {
    reader = access.to_read(state, caller, project)
    layers = state.layers.all().under(project)
    rows.listing(layers.page(paging.from, paging.limit, ((_, name), stored) => {
      layer_view(name, rows.open(reader, stored))
    }))
  })
}
