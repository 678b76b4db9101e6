// Adding a region, and finding the one that a name means.
part of state

// "Sky" and "sky" are one region, or two steps on it wouldn't be seen to overlap.
pub fn State.add_region(edit self, edit tx: Tx, viewer: Viewer, region: Region) {
  claim saved_state.Tx.allow_when_full never called

  if not (viewer.is_owner or viewer.seat.is_conservator) {
    fail error.forbidden("Only the owner or a conservator can do that.", code: "not_conservator")
  }

  if @region_named(viewer, region.name) is not none {
    fail error.conflict("The artwork already has a region of that name.", code: "region_exists")
  }

  @regions.insert((viewer.artwork, unicode.name_key(region.name)), region)
  added = NewRegion { name: region.name }
  @record(edit tx, viewer.artwork, :region_added(added), other_bytes: region.description.size)
}

// The region that's spelled this way, or else one whose name reads the same. If saved data has
// several of those, a stray space doesn't turn the name of one into another's.
fn State.region_named(self, viewer: Viewer, name: Str) -> Region? {
  claim (result is not none) == any key: Text { @region_at(viewer, key, name) is not none }
  claim if result is not none {
    any key: Text { @region_at(viewer, key, name) == result }
  }

  key = unicode.name_key(name)
  if @regions.get((viewer.artwork, key)) is some(region) { return region }

  alike = @regions.all_with_key(it => it.reading, (viewer.artwork, as_read(key))).keys()
  spelling = as_spelled(key)
  @regions.get(try (alike.first_where(it => as_spelled(it.1) == spelling) else alike.first()))
}

// How the artwork spells a region, which is also how each scope that has it does.
pub fn State.spelling_of(self, viewer: Viewer, name: Str) -> Name {
  region = @region_named(viewer, name)
    else fail error.bad_request("Add each region to the artwork first.", code: "unknown_region")
  region.name
}

// Spells each region as the artwork does, so that steps which share one have the same text for it.
fn State.with_known_regions(self, viewer: Viewer, sent: Scope) -> Scope {
  claim succeeds == @knows_regions(viewer, sent)
  claim if succeeds { @is_as_sent(viewer, result, sent) }

  names = sent.regions.map(name => @spelling_of(viewer, name))

  Scope { ..sent, regions: Set.of(names) }
}

// ## Terms for the claims above

// The artwork's region that's saved under `key`, provided that `name` may stand for it. A name
// stands for the region that it spells, and only if there's none, for one that reads the same.
spec fn State.region_at(self, viewer: Viewer, key: Str, name: Str) -> Region? {
  spelled = unicode.name_key(name)
  is_meant = key == spelled
    or (@regions.row((viewer.artwork, spelled)) is none and as_read(key) == as_read(spelled))
  if is_meant { @regions.row((viewer.artwork, key)) } else { none }
}

spec fn State.knows_regions(self, viewer: Viewer, sent: Scope) -> Bool {
  every name in sent.regions {
    any key: Text { @region_at(viewer, key, name) is not none }
  }
}

// Whether `saved` is `sent`, with each region spelled as the artwork spells it.
spec fn State.is_as_sent(self, viewer: Viewer, saved: Scope, sent: Scope) -> Bool {
  saved.method == sent.method
    and saved.materials == sent.materials
    and saved.is_reversible == sent.is_reversible
    and (every name in sent.regions {
      any key: Text {
        @region_at(viewer, key, name) is some(region) and saved.regions.has(region.name)
      }
    })
    and every spelling in saved.regions {
      any name in sent.regions {
        any key: Text { @region_at(viewer, key, name)?.name == spelling }
      }
    }
}
