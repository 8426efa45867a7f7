const chats: List<Move> = [:chat(0), :confide(7, 6), :face_conductor, :drive_on]

const honors: List<(Text, Honors)> = [
  ("The Last Bus Home", Honors { biggest_picnic: 2 }),
  ("Dominoes", Honors { has_arrived: true, was_silent: true, biggest_picnic: 8 }),
  ("Overripe", Honors { has_arrived: true }),
  ("The Whispering Bus", Honors { has_arrived: true, was_silent: true, biggest_picnic: 3 }),
]

const sample = json.encode(Progress.salvaged(:timetabled(4), chats, honors))

test "whatever the page saves is read back as it was, with nothing to report" (
  route: Route,
  moves: List<Move>,
  earned: List<(Text, Honors)>,
) {
  var progress = Progress.salvaged(if route.exists() { route } else { first_night }, moves, earned)
  progress.play(:face_conductor)

  // That's refused at a stop, where Undo changes the ride instead.
  if progress.damage is not none { progress.undo() }
  expect progress.damage is none and read_save(json.encode(progress)) == progress
}

test "a save that's cut off, wherever that is, isn't read" {
  for size in 0..sample.size {
    expect (size, read_save(sample.first_bytes(size))) == (size, none)
  }
}

expect ["", "null", "7", "[]", "fly", `{fly}`, `{"route":"home"}`].all(it => read_save(it) is none)

// Whether a byte of the sample is in some words, or just after them. They're sought after a title.
fn is_in(at: Int, words: Str, title: Str = "") -> Bool {
  from = sample.find_bytes(title) else panic("the sample has no such title")
  start = from + (sample.bytes[from..].find_bytes(words) else panic("the sample has no such words"))
  start <= at <= start + words.size
}

// The last three bytes are left alone, since a save without one of those is cut off.
test "one wrong, extra or missing byte costs no honor that it isn't in, and no earlier move" {
  (stray, width) = each(("", 1), ("x", 1), ("x", 0), (`"`, 0), (`"`, 1), (",", 1), ("]", 1))
  for at in 0..sample.size - 3 {
    text = concat([sample.bytes[..at], stray, sample.bytes[at + width..]]).utf8_lossy()
    read = read_save(text) else panic("nothing was read from {text}")
    for (title, was) in honors {
      if is_in(at, title) { continue }
      now = read.honors_for(title)
      intact = Honors {
        has_arrived: was.has_arrived and not is_in(at, `"has_arrived":true`, title: title),
        was_silent: was.was_silent and not is_in(at, `"was_silent":true`, title: title),
        biggest_picnic: if is_in(at, "\"biggest_picnic\":{was.biggest_picnic}", title: title) {
          0
        } else {
          was.biggest_picnic
        },
      }

      if not now.includes(intact) or not was.includes(now) { panic("{title} is wrong in {text}") }
    }

    earlier = chats.filter(move => sample.first_bytes(at).contains(json.encode(move)))
    expect (text, read.moves.starts_with(earlier), chats.starts_with(read.moves))
      == (text, true, true)
    if not read.moves.is_empty() { expect read.route == :timetabled(4) }
  }
}

test "a misspelled or repeated name is reported, and costs no honor" {
  (name, slip, moves) = each(
    (`"route"`, `"root"`, 0),
    (`"moves"`, `"mves"`, 0),
    (`"honors"`, `"honours"`, 4),
    (`"honors":{`, `"honors":{"Dominoes":{},`, 4),
    (`"moves"`, `"honors":{},"moves"`, 4),
  )
  text = sample.replace(name, slip)
  read = read_save(each(text, text.replace(",", " ,\n").replace(":", " : ")))
    else panic("nothing was read")
  expect read.damage == :partial and read.moves == chats[..moves]
  expect honors.all(((title, was)) => read.honors_for(title) == was)
}

test "a damaged save keeps the honors of a night that this version doesn't have" {
  read = read_save(`{"moves":[{"chat":0},"fly"],"honors":{"Owl":{"biggest_picnic":2}}}`)
  expect read?.moves == [Move.chat(0)] and read?.honors_for("Owl") == Honors { biggest_picnic: 2 }
}

test "a move that's nested too deep to parse costs no earlier one" {
  read = read_save(sample.replace(`"drive_on"`, "[".repeat(200) + "]".repeat(200)))
  expect read?.route == :timetabled(4) and read?.moves == chats[..3]
}

test "any text at all leaves a lawful ride" (before: Text, after: Text, at: u8) {
  read = read_save(before + sample.first_bytes(at) + after) else return
  expect read.route.exists() and Ride(read.route.night()).after(read.moves) is not none
}
