// The routes for artworks, their teams and their regions.
import error
import json { Json }
import server/http { Created, Request, Response, SignedIn }
import server/verbs { Verbs }
import ./accounts { Admitted }
import ./paging { Listing, Paging }
import ./retries
import ./state { Artwork, database, Region, Seat, State }
import ./words { Description, Name }

pub fn add_routes(edit router: http.Router<Text>) {
  router.write("POST /artworks", register)
  router.read("GET /artworks", list)
  router.read("GET /artworks/:artwork", show)
  router.read("GET /artworks/:artwork/team", list_team)
  router.write("PUT /artworks/:artwork/team/:name", appoint)
  router.write("DELETE /artworks/:artwork/team/:name", dismiss)
  router.write("POST /artworks/:artwork/regions", add_region)
  router.read("GET /artworks/:artwork/regions", list_regions)
}

pub data ArtworkReply is Json { id: Text, title: Text, description: Text, owner: Text }

fn artwork_reply(state: State, id: Str, artwork: Artwork) -> ArtworkReply {
  Artwork { owner, title, description } = artwork
  ArtworkReply { id, title, description, owner: state.name_of(owner) }
}

data NewArtwork is Json { title: Name, description: Description = "" }

fn register(by: Admitted, request: Request, new: NewArtwork) -> Response {
  database.write(request, by.caller, (state, tx) => {
    id = state.register_artwork(edit tx, new.title, new.description)
    Created(artwork_reply(state, id, state.artwork(state.writer(tx, id)))).respond()
  })
}

fn list(by: Admitted, request: Request, paging: Paging) -> Listing<ArtworkReply> {
  database.read(request, state => {
    Listing(state.artworks_page(by.caller, paging, (id, found) => artwork_reply(state, id, found)))
  })
}

fn show(by: Admitted, request: Request, artwork: Str) -> ArtworkReply {
  database.read(request, state => read_artwork(state, by.caller, artwork))
}

pub fn read_artwork(state: State, caller: SignedIn<Text>, artwork: Str) -> ArtworkReply {
  artwork_reply(state, artwork, state.artwork(state.viewer(caller, artwork)))
}

// ## The team

data Roles is Json { conservator: Bool = false, reviewer: Bool = false }
pub data SeatReply is Json { name: Text, conservator: Bool, reviewer: Bool }

fn seat_reply(state: State, person: Str, seat: Seat) -> SeatReply {
  SeatReply {
    name: state.name_of(person),
    conservator: seat.is_conservator,
    reviewer: seat.is_reviewer,
  }
}

fn list_team(by: Admitted, request: Request, artwork: Str, paging: Paging) -> Listing<SeatReply> {
  database.read(request, state => read_team(state, by.caller, artwork, paging))
}

pub fn read_team(
  state: State,
  caller: SignedIn<Text>,
  artwork: Str,
  paging: Paging,
) -> Listing<SeatReply> {
  viewer = state.viewer(caller, artwork)
  Listing(state.team_page(viewer, paging, (person, seat) => seat_reply(state, person, seat)))
}

fn appoint(by: Admitted, request: Request, artwork: Str, name: Str, roles: Roles) -> Response {
  database.write(request, by.caller, (state, tx) => {
    viewer = state.writer(tx, artwork)
    member = error.found(accounts.named(tx, name))
    seat = Seat { is_conservator: roles.conservator, is_reviewer: roles.reviewer }
    state.appoint(edit tx, viewer, member, seat)
    http.json_of(200, seat_reply(state, member.id, seat))
  })
}

fn dismiss(by: Admitted, request: Request, artwork: Str, name: Str) -> Response {
  database.write(request, retries.sender(by.caller, :dismissal), (state, tx) => {
    viewer = state.writer(tx, artwork)
    member = error.found(accounts.named(tx, name))
    state.dismiss(edit tx, viewer, member.id)
    http.empty(204)
  })
}

// ## Regions

pub data RegionJson is Json { name: Name, description: Description = "" }

fn add_region(by: Admitted, request: Request, artwork: Str, new: RegionJson) -> Response {
  database.write(request, by.caller, (state, tx) => {
    region = Region { name: new.name, description: new.description }
    state.add_region(edit tx, state.writer(tx, artwork), region)
    Created(new).respond()
  })
}

fn list_regions(
  by: Admitted,
  request: Request,
  artwork: Str,
  paging: Paging,
) -> Listing<RegionJson> {
  database.read(request, state => read_regions(state, by.caller, artwork, paging))
}

pub fn read_regions(
  state: State,
  caller: SignedIn<Text>,
  artwork: Str,
  paging: Paging,
) -> Listing<RegionJson> {
  Listing(state.regions_page(state.viewer(caller, artwork), paging, region => {
    RegionJson { name: region.name, description: region.description }
  }))
}
