// Which names are one region, and what that means for the steps that use them.
import ./region_names { alike }

// ## Ways to type a name

type Word = sky | upper | cafe | rays | two | red | icon | marys | quoted | hyphenated

table spelling(word: Word, is_other_way: Bool) -> Str {
  :sky        | false => "sky"
  :sky        | true  => "SKY"
  :upper      | false => "upper"
  :upper      | true  => "Upper"
  :cafe       | false => "caf\u{e9}"
  :cafe       | true  => "CAFE\u{301}"
  :rays       | false => "\u{3b1}\u{3ba}\u{3c4}\u{3af}\u{3c2}"
  :rays       | true  => "\u{391}\u{39a}\u{3a4}\u{399}\u{301}\u{3a3}"
  :two        | _     => "2"
  :red        | false => "k\u{131}rm\u{131}z\u{131}"
  :red        | true  => "KIRMIZI"
  :icon       | false => "\u{ed}con"
  :icon       | true  => "I\u{301}CON"
  :marys      | _     => "Mary's"
  :quoted     | _     => `"sky"`
  :hyphenated | _     => "up-per"
}

fn one_like(char: Char, choice: u8) -> Char {
  choices = (alike.first_where(group => group.char_list().has(char)) else return char).char_list()
  choices[Int(choice) % choices.size]
}

// A character that has one of Unicode's properties. `range` and `offset` choose which.
data Pick { range: u8, offset: u8 }

fn Pick.char(self, property: Str) -> Char {
  bounds = unicode.property_ranges(property) else panic("Unicode has that property")
  at = Int(@range) % (bounds.size / 2) * 2
  code = bounds[at] + Int(@offset) % (bounds[at + 1] - bounds[at] + 1)
  Char.of(u32(code)) else panic("it isn't a surrogate")
}

// One way to type a word, with some whitespace before it, and something unseen after each of its
// characters. With no `space`, it's U+2800.
data Typing { is_other_way: Bool, choice: u8, space: Pick?, has_two_spaces: Bool, unseen: Unseen }
type Unseen = nothing | ignorable(Pick) | control(Pick) | format(Pick) | lost_picture

fn Typing.of(self, word: Word) -> Text {
  space = @space.map(pick => pick.char("White_Space")) else '\u{2800}'
  var typed = "{space}".repeat(if @has_two_spaces { 2 } else { 1 })
  for char in spelling(word, @is_other_way).chars {
    typed.push_char(one_like(char, @choice))
    match @unseen {
      :ignorable(pick) => typed.push_char(pick.char("Default_Ignorable_Code_Point"))
      :control(pick) if not pick.char("Cc").is_space() => typed.push_char(pick.char("Cc"))
      :format(pick) => typed.push_char(pick.char("Cf"))
      :lost_picture => typed.push_char('\u{fffc}')
      else => {}
    }
  }

  typed
}

// Cora adds a region, unless the artwork has it, and proposes a reversible step for it. Returns the
// step's id.
fn propose_for(edit state: State, edit tx: Tx, name: Name) -> Text {
  cora = state.writer(tx, "a")
  state.add_region(edit tx, cora, region_named(name)) catch error.Error { status: 409, .. } {}
  state.propose(edit tx, cora, Scope { ..step_by("cora", name).scope, is_reversible: true })
}

test "two steps hold each other up exactly when their regions read the same" (
  words: [Word; 2],
  other_word: Word,
  typings: [[Typing; 2]; 3],
) {
  var state = sample_state(), tx = tx_of("cora")
  phrases = [words, words, [words[0], other_word]]
  ids = List.filled_by(3, i => {
    name = typings[i][0].of(phrases[i][0]) + typings[i][1].of(phrases[i][1])
    propose_for(edit state, edit tx, name)
  })

  expect holds_up(state, ids[0], ids[1]) and holds_up(state, ids[1], ids[0])
  expect holds_up(state, ids[0], ids[2]) == (other_word == words[1])
}

// ## Look-alikes that an older build saved

test "saved look-alikes stay two regions, each found by its own name" {
  (one, other, differ_in_marks): (Name, Name, Bool) = each(
    ("blue robe", "blue robe\u{200b}", false),
    ("blue robe", "blue  robe", false),
    ("blue robe", "blue robe\u{2800}", true),
    ("Mary's robe", "Mary’s robe", true),
    ("Kırmızı robe", "KIRMIZI robe", true),
  )

  var state = sample_state(), tx = tx_of("cora"), owner_tx = tx_of("olga")
  (cora, olga) = (state.writer(tx, "a"), state.writer(owner_tx, "a"))
  names: List<Name> = each([one, other], [other, one])
  for name in names {
    state.regions.insert(("a", unicode.name_key(name)), region_named(name))
  }

  ids = names.map(name => {
    id = propose_for(edit state, edit tx, name)
    state.decide_consent(edit owner_tx, olga, version(id), true)
    id
  })

  for i, name in names {
    step = state.step(cora, ids[i])
    expect step.scope.regions == Set.of([name]) and state.has_all_it_needs(cora, ids[i], step)
    expect state.exact_region_name(cora, name.replace("robe", "ROBE")) == name

    // If spacing isn't what tells the two apart, a slip in it makes no difference.
    if differ_in_marks {
      for typed in [name.replace(" ", "  "), "{name}\u{200b}"] {
        expect state.exact_region_name(cora, typed) == name
      }
    }
  }

  state.revise(edit tx, cora, ids[0], step_by("cora", names[1]).scope)
  expect state.step(cora, ids[0]).scope.regions == Set.of([names[1]])
}
