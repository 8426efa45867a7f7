// Reads a save, or as much of a damaged one as it can.
import json { Node }
import ./mystery { DealtBus }
import ./progress { Honors, Progress, Route, first_night }
import ./ride { Move, Ride }
import ./timetable { nights }

const titles: List<Text> =
  nights.map(night => night.title) + DealtBus.all.map(bus => Text(bus.title))

// Gives none if the save is cut off, or has neither a night nor an honor that can be read.
pub fn read_save(text: Str) -> Progress? {
  if sound_save(text) is some(sound) { return sound }

  // The parser gets as far as the first slip in the JSON, and honors are also sought past it.
  lenient = json.Options { allow_duplicates: true, keep_deeper_raw: true }
  doc = json.parse_with(try readable_start(text), lenient) catch _ {
    return salvage(none, [], honors_by_title(text))
  }

  salvage(route_in(doc.root()), moves_in(doc.root()), honors_in(doc.root()) + honors_by_title(text))
}

fn sound_save(text: Str) -> Progress? {
  saved = json.decode_strict<Progress>(text) catch _ { return none }
  is_lawful = saved.route.exists() and Ride(saved.route.night()).after(saved.moves) is not none
  if is_lawful { saved } else { none }
}

// The JSON up to its first slip, with whatever is open there closed, or none if it's cut off.
fn readable_start(text: Str) -> Text? {
  slip = json.find_error(text, false)?.offset else return text
  if is_cut_off(text, slip) { return none }
  json.complete_partial(text.first_bytes(slip)) else ""
}

// Nothing closes after the slip in a save that's cut off. The parser also runs out of text in one
// that has lost a quote or a brace, but that one still ends by closing its honors.
fn is_cut_off(text: Str, slip: Size) -> Bool {
  not text.bytes[slip..].has('}') and not text.ends_with("}}}")
}

// These have a stray word, an end that's cut off, and a lost quote.
expect readable_start(`{"moves":[{"chat":0},oops,{"chat":1}]}`) == `{"moves":[{"chat":0}]}`
expect readable_start(`{"moves":[{"chat":0},{"ch`) is none

expect readable_start(`{"moves":[{"chat":0}],"honors":{"Overripe":{"has_arrived:true}}}`)
  == `{"moves":[{"chat":0}],"honors":{"Overripe":{}}}`

fn salvage(route: Route?, moves: [Move], honors: [(Text, Honors)]) -> Progress? {
  earned = honors.filter(((_, found)) => found != Honors {})
  if route is some(known) { return Progress.salvaged(known, moves, earned) }
  if earned.is_empty() { none } else { Progress.salvaged(first_night, [], earned) }
}

// Moves with no route at all are on the first night, unless the route's name may be misspelled.
fn route_in(save: Node) -> Route? {
  node = save.get("route") else {
    save.deny_unknown_names(["moves", "honors"]) catch _ { return none }
    return save.get("moves").map(_ => first_night)
  }

  route = node.decode<Route>() catch _ { return none }
  if route.exists() { route } else { none }
}

fn moves_in(save: Node) -> List<Move> {
  var moves = List<Move>()
  for item in save.at("moves").as_list() else json.no_items {
    moves.push(item.decode<Move>() catch _ { break })
  }

  moves
}

// Each honor is read by itself, so that a damaged one costs no other.
fn honors_in(save: Node) -> List<(Text, Honors)> {
  var found = List<(Text, Honors)>()
  for night in save.at("honors").as_object() else json.no_members {
    honors = Honors {
      has_arrived: night.value.at("has_arrived").as_bool() else false,
      was_silent: night.value.at("was_silent").as_bool() else false,
      biggest_picnic: night.value.at("biggest_picnic").as_int() else 0,
    }

    found.push((night.name, honors))
  }

  found
}

// The honors that can be found with no parser, by looking after each night's title.
fn honors_by_title(text: Str) -> List<(Text, Honors)> {
  titles.filter_map(title => (title, legible_honors(fields_after(try text.cut_text(title).1))))
}

// A parser would give up at the stray word, and never reach this picnic.
expect honors_by_title(`{"moves":[oops],"honors":{"Dominoes":{"biggest_picnic":5}}}`)
  == [("Dominoes", Honors { biggest_picnic: 5 })]

// A night's fields, with no spaces, from the text that follows its title. They start after the
// opening brace, if that's in the first four bytes, and run to the closing one or the next night.
fn fields_after(rest: Str) -> Text {
  packed = rest.words().list().join("")
  fields = if packed.first_bytes(4).has('{') { packed.cut('{').1 else "" } else { packed }
  fields.cut('}').0.cut_text(":\{").0
}

// The first is sound, the second has lost its opening brace, and the third its closing one.
expect fields_after(`": {"was_silent": true}}}`) == `"was_silent":true`
expect fields_after(`":"was_silent":true}}}`) == `":"was_silent":true`

expect fields_after(`":{"was_silent":true,"Overripe":{"has_arrived":true}}}`)
  == `"was_silent":true,"Overripe"`

fn legible_honors(fields: Str) -> Honors {
  picnic = fields.cut_text(`"biggest_picnic":`).1 else ""
  Honors {
    has_arrived: fields.contains(`"has_arrived":true`),
    was_silent: fields.contains(`"was_silent":true`),
    biggest_picnic: picnic.cut(',').0.to_int() else 0,
  }
}
