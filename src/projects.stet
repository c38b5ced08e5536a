// The routes for projects. A project holds a translator's layers and poems.
import json { Json }
import server/http { Created, Reply, Request, Response, SignedIn }
import server/private_rows { Private }
import server/verbs { Verbs }
import ./state { database, Project, Title }

pub fn add_routes(edit router: http.Router<Text>) { router.write("POST /projects", create) }

data NewProject is Json { title: Title }
data ProjectView is Json { id: Text, title: Text }

fn create(caller: SignedIn<Text>, request: Request, new: NewProject) -> Response {
  database.write(request, caller, (state, tx) => {
    id = tx.new_id()
    state.projects.insert((tx.user_id, id), Private(id, Project { title: new.title }))
    Created(ProjectView { id, title: new.title }).respond()
  })
}
