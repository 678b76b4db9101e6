// Who may see an artwork's record, and the ways to read it.
part of state

// Someone on an artwork's team. Only this module can make one, and each way to a row takes its
// artwork from here, so a handler can't skip the check or read about another artwork.
pub check Viewer { artwork: Text, person: Text, is_owner: Bool, seat: Seat }

pub fn State.viewer(self, caller: http.SignedIn<Text>, artwork: Str) -> Viewer {
  @viewer_as(caller.id, artwork)
}

// Use this inside a change, since the rules are about `tx.user_id`.
pub fn State.writer(self, tx: Tx, artwork: Str) -> Viewer { @viewer_as(tx.user_id, artwork) }

// Someone who isn't on the team gets 404, as if the artwork didn't exist.
fn State.viewer_as(self, person: Str, artwork: Str) -> Viewer {
  claim succeeds == (@artworks.has(artwork) and @seats.has((artwork, person)))
  claim if succeeds { result.artwork == artwork and result.person == person }
  claim if succeeds { result.is_owner == (@artworks.row(artwork)?.owner == person) }
  claim if succeeds { @seats.row((artwork, person)) == result.seat }

  seat = error.found(@seats.get((artwork, person)))
  owner = error.found(@artworks.get(artwork)).owner
  Viewer { artwork, person, is_owner: owner == person, seat }
}

pub fn State.is_owner(self, person: Str, artwork: Str) -> Bool {
  @seats.has((artwork, person)) and @artworks.get(artwork)?.owner == person
}

fn Viewer.check_is_owner(self) {
  if not @is_owner {
    fail error.forbidden("Only the owner can do that.", code: "not_owner")
  }
}

fn Viewer.check_is_conservator(self) {
  if not @seat.is_conservator {
    fail error.forbidden("Only a conservator can do that.", code: "not_conservator")
  }
}

fn Viewer.check_is_reviewer(self) {
  if not @seat.is_reviewer {
    fail error.forbidden("Only a reviewer can do that.", code: "not_reviewer")
  }
}

fn Viewer.check_is_independent(self, step: Step) {
  if @is_owner or not step.is_independent_of(@person) {
    fail error.forbidden(
      "The reviewer can't be the owner, the step's proposer, or anyone who proposed the step or wrote a revision of it.",
      code: "not_independent",
    )
  }
}

pub fn State.name_of(self, person: Str) -> Text {
  @names.get(person) else panic("a name is saved with each seat")
}

// A page of the artworks whose teams the caller is on.
pub fn State.artworks_page<T: Owned>(
  self,
  caller: http.SignedIn<Text>,
  paging: Paging,
  show: fn(Str, Artwork) -> T,
) -> store.Page<T> {
  seats = @seats.all_with_key(it => it.person, caller.id)
  seats.page(paging.from, paging.limit, ((id, _), _) => {
    show(id, @artworks.get(id) else panic("a seat's artwork is never removed"))
  })
}

pub fn State.artwork(self, viewer: Viewer) -> Artwork {
  @artworks.get(viewer.artwork) else panic("a viewer's artwork exists")
}

pub fn State.team_page<T: Owned>(
  self,
  viewer: Viewer,
  paging: Paging,
  show: fn(Str, Seat) -> T,
) -> store.Page<T> {
  seats = @seats.all().under(viewer.artwork)
  seats.page(paging.from, paging.limit, ((_, person), seat) => show(person, seat))
}

pub fn State.regions_page<T: Owned>(
  self,
  viewer: Viewer,
  paging: Paging,
  show: fn(Region) -> T,
) -> store.Page<T> {
  @regions.all().under(viewer.artwork).page(paging.from, paging.limit, (_, region) => show(region))
}

pub fn State.step(self, viewer: Viewer, id: Str) -> Step {
  error.found(@steps.get((viewer.artwork, id)))
}

pub fn State.is_current(self, viewer: Viewer, version: Version) -> Bool {
  @steps.read((viewer.artwork, version.step), step => step.revision) == version.revision
}

// `show` returns none to leave a step out. However large its items are, only the last page is
// short.
pub fn State.steps_page<T: Owned>(
  self,
  viewer: Viewer,
  paging: Paging,
  show: fn(Str, Step) -> T? fails error.Error,
) -> store.Page<T> {
  steps = @steps.all().under(viewer.artwork)
  steps.page<T>(
    paging.from,
    paging.limit,
    ((_, id), step) => show(id, step),
    max_bytes: system.no_limit,
  )
}

pub fn State.compatibility_of(self, viewer: Viewer, one: Version, other: Version) -> Verdicts {
  @compatibility.get(pair_key(viewer.artwork, one, other)) else Verdicts {}
}

pub fn State.history_page<T: Owned>(
  self,
  viewer: Viewer,
  paging: Paging,
  show: fn(Int, Entry) -> T,
) -> store.Page<T> {
  entries = @history.all().under(viewer.artwork)
  entries.page(paging.from, paging.limit, ((_, number), entry) => show(number, entry))
}
