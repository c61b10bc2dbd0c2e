// What a trip or a stop may be called. Both files and --depot get their stops from `number_stop`.
import unicode
import ./timetable { Stop }

pub type BadName = blank | ditto | lookalike | two_spellings(first: Text, second: Text)

pub spec fn names_stop(stops: [Text], stop: Stop, name: [u8]) -> Bool {
  stop < stops.size and stops[stop] == name
}

// No two of the names read alike.
pub spec fn are_distinct(names: [Text]) -> Bool {
  every later in 0..names.size {
    every earlier in 0..later { appearance(names[earlier]) != appearance(names[later]) }
  }
}

// A ditto mark stands for a different stop in each row, so it can't be the name of one.
pub spec fn has_no_ditto(stops: [Text]) -> Bool {
  every stop in stops {
    stop != "\"" and stop != "\u{201c}" and stop != "\u{201d}" and stop != "\u{3003}"
  }
}

// The names are as they were, but for a new one with this number.
pub spec fn only_adds(before: [Text], after: [Text], number: Size) -> Bool {
  number < after.size
    and after == if before.has(after[number]) { before } else { before + [after[number]] }
}

// Whether capitals are enough to set two names apart.
pub type Capitals = significant | ignored

// Two names read alike if they have the same key.
pub fn Capitals.key(self, name: Str) -> Text {
  match self {
    :significant => appearance(name)
    :ignored => caseless(name)
  }
}

// Numbers names in the order that they're first used. No two read alike, or a trip would seem to be
// run twice, and a bus would seem able to wait or drive where it can't.
pub type Numbering {
  pub readonly capitals: Capitals,
  pub readonly names: List<Text> = [],
  by_name: Map<Text, Size> = Map(),
  by_key: Map<Text, Text> = Map(),
}
  claim every name, number in @by_name { number < @names.size and @names[number] == name }
  claim every name in @names { @by_key.get(@capitals.key(name)) == name }
  claim are_distinct(@names)

pub fn Numbering.new(capitals: Capitals) -> Numbering { Numbering { capitals } }

// Goes on from names that already have their numbers.
pub fn Numbering.of(names: [Text]) -> Numbering {
  proved require are_distinct(names)
  claim result.names == names

  var numbers = Numbering(:significant)
  for name in names {
    _ = numbers.number(name) catch _ { panic("no two of the names read alike") }
  }

  numbers
}

pub fn Numbering.number_stop(edit self, name: Str) -> Stop {
  claim if succeeds {
    only_adds(old @names, @names, result) and @names[result] == name
  }

  claim if succeeds { has_no_ditto([name]) }

  if looks_blank(name) { fail BadName.blank }
  if is_ditto(name) { fail BadName.ditto }
  @number(name)
}

// Fails if a different name reads the same.
pub fn Numbering.number(edit self, name: Str) -> Size {
  claim if succeeds {
    only_adds(old @names, @names, result) and @names[result] == name
  }

  if @by_name.get(name) is some(number) { return number }

  key = @capitals.key(name)
  if @by_key.get(key) is some(first) {
    if appearance(first) == appearance(name) { fail BadName.lookalike }
    fail BadName.two_spellings(first, name)
  }

  @by_key[key] = name
  @by_name[name] = @names.size
  @names.push(name)
  @names.size - 1
}

// A name as the report's tables show it, which is safe to print. The library only does that to a
// table's cells, so this makes a table of one cell and drops its line break.
pub fn as_shown(name: Str) -> Text { unicode.format_table([[name]], []).trim_suffix("\n") }

// What a reader sees of a name in the report's tables. They can't tell one kind of space from
// another, or whether an accent is a character of its own.
pub fn appearance(name: Str) -> Text {
  var visible = ""
  for char in as_shown(name).chars {
    if not unicode.is_default_ignorable(char) { visible.push_char(char) }
  }

  unicode.words(unicode.nfc(visible)).join(" ")
}

pub fn caseless(name: Str) -> Text { unicode.name_key(appearance(name)) }

fn is_unseen(char: Char) -> Bool { char.is_space() or unicode.is_default_ignorable(char) }

pub fn looks_blank(text: Str) -> Bool { text.chars.all(is_unseen) }

fn is_ditto(name: Str) -> Bool {
  claim result or has_no_ditto([name])

  unicode.trim_where(name, is_unseen) is "\"" | "\u{201c}" | "\u{201d}" | "\u{3003}"
}
