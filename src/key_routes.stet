// IT issues and revokes the keys of license servers, departments and buyers.
import codec
import error
import json { Json }
import server/auth
import server/http { Request, Response, Staff }
import server/verbs { Verbs }
import ./state { ApiKey, Holder, database }

pub fn add_routes(edit router: http.Router<Text>) {
  router.write("POST /keys", issue)
  router.read("GET /keys", list)
  router.write("DELETE /keys/:id", revoke)
}

data KeyReply is Json { id: Text, holder: Holder }
data KeysReply is Json { keys: List<KeyReply> }

fn issue(caller: Staff<Text>, request: Request, holder: Holder) -> Response {
  token = auth.new_token()
  database.write(request, caller, (state, tx) => {
    id = tx.new_id()
    state.keys.insert(id, ApiKey { holder, hash: codec.hex(token.hash) })
    http.json_of(201, KeyReply { id, holder }).with_token("key", token)
  })
}

fn list(_: Staff<Text>, request: Request) -> KeysReply {
  database.read(request, state => {
    KeysReply {
      keys: state.keys.all().map(row => KeyReply { id: row.key(), holder: row.value().holder }),
    }
  })
}

fn revoke(caller: Staff<Text>, request: Request, id: Str) -> Response {
  database.write(request, caller, (state, _) => {
    _ = error.found(state.keys.get(id))
    state.keys.remove(id)
    http.empty(204)
  })
}
