type Person = cora | carl | dora
type Happening = revision | handover(Person)

fn scope_with(method: Method) -> Scope {
  Scope { method, materials: [], regions: Set.of(["sky"]), is_reversible: false }
}

test "a step knows who wrote it, however it changes hands" (happenings: List<Happening>) {
  var step = Step { proposer: "cora", scope: scope_with("Dust") }
  var holder = Person.cora, authors = Set.of([Person.cora])
  for happening in happenings {
    match happening {
      :revision => {
        step = step.revised_to(scope_with("Dust {step.revision}"))
        authors.add(holder)
      }
      :handover(successor) => {
        step = step.handed_to(successor.name)
        holder = successor
      }
    }

    for person in Person.all {
      expect step.was_written_by(person.name) == authors.has(person)
      expect step.is_independent_of(person.name) == (person != holder and not authors.has(person))
    }
  }
}
