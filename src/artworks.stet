// The routes for artworks.
import json { Json }
import server/http { Created, Request, Response }
import server/verbs { Verbs }
import ./accounts { Admitted }
import ./state { database, Description, Name }

pub fn add_routes(edit router: http.Router<Text>) { router.write("POST /artworks", register) }

data ArtworkReply is Json { id: Text, title: Text, description: Text }

data NewArtwork is Json { title: Name, description: Description = "" }

fn register(by: Admitted, request: Request, new: NewArtwork) -> Response {
  database.write(request, by.caller, (state, tx) => {
    id = state.register_artwork(edit tx, new.title, new.description)
    Created(ArtworkReply { id, title: new.title, description: new.description }).respond()
  })
}
