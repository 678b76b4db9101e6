// Adding a region, and finding the one that a name means.
part of state

// "Sky" and "sky" are one region, or two steps on it wouldn't be seen to overlap.
pub fn State.add_region(edit self, edit tx: Tx, viewer: Viewer, region: Region) {
  claim saved_state.Tx.allow_when_full never called

  if not (viewer.is_owner or viewer.seat.is_conservator) {
    fail error.forbidden("Only the owner or a conservator can do that.", code: "not_conservator")
  }

  if @region_named(viewer, region.name) is not none {
    fail error.conflict("The artwork already has a region of that name.", code: "region_exists")
  }

  @regions.insert((viewer.artwork, key_ignoring_case(region.name)), region)
  added = NewRegion { name: region.name }
  @record(edit tx, viewer.artwork, :region_added(added), other_bytes: region.description.size)
}

// The region that has this name, apart from case, or else one whose name looks like it.
fn State.region_named(self, viewer: Viewer, name: Str) -> Region? {
  claim (result is not none) == any key: Text { @region_at(viewer, key, name) is not none }
  claim if result is not none {
    any key: Text { @region_at(viewer, key, name) == result }
  }

  key = key_ignoring_case(name)
  if @regions.get((viewer.artwork, key)) is some(region) { return region }

  look_alikes = @regions
    .all_with_key(it => it.look_alikes, (viewer.artwork, key_ignoring_look_alikes(key)))
    .keys()
  if look_alikes.size > 1 { return @regions.get(try closest(look_alikes, key)) }

  @regions.get(try look_alikes.first())
}

// Chooses among the keys of several regions that look alike, which only an older build can have
// saved. A stray space mustn't turn the name of one into another's.
fn closest(look_alikes: [(Text, Text)], key: Str) -> (Text, Text)? {
  wanted = key_ignoring_spacing(key)
  look_alikes.first_where(it => key_ignoring_spacing(it.1) == wanted) else look_alikes.first()
}

// A region's name exactly as the artwork has it, which is also how each scope has it.
pub fn State.exact_region_name(self, viewer: Viewer, name: Str) -> Name {
  region = @region_named(viewer, name)
    else fail error.bad_request("Add each region to the artwork first.", code: "unknown_region")
  region.name
}

// Spells each region as the artwork does, so that steps which share one have the same text for it.
fn State.with_known_regions(self, viewer: Viewer, sent: Scope) -> Scope {
  claim succeeds == @knows_regions(viewer, sent)
  claim if succeeds { @is_as_sent(viewer, result, sent) }

  names = sent.regions.map(name => @exact_region_name(viewer, name))

  Scope { ..sent, regions: Set.of(names) }
}

// ## Terms for the claims above

// The artwork's region that's saved under `key`, provided that `name` may stand for it. A name
// stands for the region that's saved under its own key, and only if there's none, for a look-alike.
spec fn State.region_at(self, viewer: Viewer, key: Str, name: Str) -> Region? {
  own_key = unicode.name_key(name)
  is_meant = key == own_key
    or (@regions.row((viewer.artwork, own_key)) is none
      and key_ignoring_look_alikes(key) == key_ignoring_look_alikes(own_key))
  if is_meant { @regions.row((viewer.artwork, key)) } else { none }
}

spec fn State.knows_regions(self, viewer: Viewer, sent: Scope) -> Bool {
  every name in sent.regions {
    any key: Text { @region_at(viewer, key, name) is not none }
  }
}

// Whether `saved` is `sent`, with each region spelled as the artwork spells it.
spec fn State.is_as_sent(self, viewer: Viewer, saved: Scope, sent: Scope) -> Bool {
  saved.method == sent.method
    and saved.materials == sent.materials
    and saved.is_reversible == sent.is_reversible
    and (every name in sent.regions {
      any key: Text {
        @region_at(viewer, key, name) is some(region) and saved.regions.has(region.name)
      }
    })
    and every spelling in saved.regions {
      any name in sent.regions {
        any key: Text { @region_at(viewer, key, name)?.name == spelling }
      }
    }
}
