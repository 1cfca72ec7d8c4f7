// Which names are the same, and which are refused.
import json
import random
import server/scenarios { Reply, TestClient }
import ./samples { hose_station, knots_station }
import ./scenes { enroll, log_in, post_station, with_server }
import ./station { Station }

// Sends a station of this name, with two roles of these names.
fn post_with_roles(chief: TestClient, name: Str, first: Str, second: Str) -> Reply {
  overrides: List<(Text, Text)> = [
    ("roles.0.name", json.quote(first)),
    ("roles.1.name", json.quote(second)),
  ]
  post_station(chief, Station { ..hose_station(), name }, overrides)
}

// Adds a trainee and a station of this name, and returns the status that both get.
fn add_both(chief: TestClient, name: Str) -> Int {
  trainee = enroll(chief, name)
  station = post_station(chief, knots_station(), [("name", json.quote(name))])
  expect trainee.status() == station.status()
  for reply in [copy trainee, station] {
    if reply.status() == 201 { expect reply.text_at("name") == name }
    if reply.status() == 409 { expect reply.text_at("error") == "taken" }
  }

  trainee.status()
}

test "a name can't be added again with other spaces, or with an invisible character"
    with scenarios {
  with_server(() => {
    chief = log_in("chief")
    expect add_both(chief, "Ann Lee") == 201
    for name in ["ann  lee", "Ann\u{a0}Lee", "Ann Lee\u{200b}"] {
      expect add_both(chief, name) == 409
    }

    // The last begins with a Cyrillic letter.
    for name in ["AnnLee", "Ann Lée", "Cy  Orr", "\u{410}nn Lee"] {
      expect add_both(chief, name) == 201
    }

    expect add_both(chief, "Cy Orr") == 409
    expect post_with_roles(chief, "Ladder", "tip man", "tip  man").status() == 400
  })
}

test "a name with nothing visible, or with a control character, is refused" with scenarios {
  with_server(() => {
    chief = log_in("chief")
    for name in ["\u{200b}", " \u{200b} ", "Di\nFox", "Di\tFox"] {
      expect add_both(chief, name) == 400
      refused = post_with_roles(chief, "Ladder", "butt", name)
      expect refused.status() == 400 and refused.text_at("field") == "roles[1].name"
    }
  })
}

// Each row has the ways to type one letter.
const letters: List<List<Text>> = [["a", "A"], ["é", "É", "e\u{301}", "E\u{200d}\u{301}"]]

const spaces: List<Text> = [
  " ",
  "\u{a0}",
  "\u{2003}",
  "\u{2009}",
  "\u{202f}",
  "\u{2800}",
  "\u{3000}",
]

const invisibles: List<Text> = [
  "\u{ad}",
  "\u{34f}",
  "\u{200b}",
  "\u{200c}",
  "\u{200e}",
  "\u{202e}",
  "\u{2060}",
  "\u{3164}",
  "\u{fe0f}",
  "\u{feff}",
  "\u{fff9}",
  "\u{13430}",
  "\u{e0041}",
]

const controls: List<Text> = [
  "\u{0}",
  "\t",
  "\n",
  "\u{b}",
  "\r",
  "\u{1b}",
  "\u{7f}",
  "\u{85}",
  "\u{2028}",
  "\u{2029}",
]

fn pick(choices: [Text], edit rng: random.Rng) -> Text { choices[rng.below(choices.size)] }

// `seen` is what a reader sees: each word's letters. It's none if the name has to be refused.
data Spelling { typed: Text, seen: List<List<Int>>? }

// There are few names to draw, so that most come up again in another spelling.
fn random_spelling(edit rng: random.Rng) -> Spelling {
  words = List<List<Int>>.filled_by(Size(rng.below(3)), _ => {
    List<Int>.filled_by(Size(1 + rng.below(2)), _ => rng.below(letters.size))
  })

  var parts = List<Text>.filled_by(Size(rng.below(2)), _ => pick(spaces, edit rng))
  for i, word in words {
    for letter in word { parts.push(pick(letters[letter], edit rng)) }
    for _ in 0..rng.below(2) + if i + 1 < words.size { 1 } else { 0 } {
      parts.push(pick(spaces, edit rng))
    }
  }

  for _ in 0..rng.below(3) {
    parts.insert(rng.below(parts.size + 1), pick(invisibles, edit rng))
  }

  has_control = rng.below(8) == 0
  if has_control {
    parts.insert(rng.below(parts.size + 1), pick(controls, edit rng))
  }

  Spelling {
    typed: parts.join(""),
    seen: if has_control or words.is_empty() { none } else { words },
  }
}

test "however it's typed, a name is a repeat just if it looks like an earlier one" (seed: u64)
    with scenarios {
  set_time_limit(120s)
  with_server(() => {
    chief = log_in("chief")
    var rng = random.new(seed), taken = Set<List<List<Int>>>()
    for _ in 0..30 {
      Spelling { typed, seen } = random_spelling(edit rng)
      status = match seen {
        none => 400
        some(words) => if taken.add(words) { 201 } else { 409 }
      }

      expect add_both(chief, typed) == status
    }
  })
}

test "however they're typed, two roles are allowed just if they look different" (seed: u64)
    with scenarios {
  set_time_limit(120s)
  with_server(() => {
    chief = log_in("chief")
    var rng = random.new(seed)
    for i in 0..30 {
      (first, second) = (random_spelling(edit rng), random_spelling(edit rng))
      differ = first.seen is not none and second.seen is not none and first.seen != second.seen
      reply = post_with_roles(chief, "{i}", first.typed, second.typed)
      expect reply.status() == if differ { 201 } else { 400 }
      if differ { expect reply.text_at("roles.1.name") == second.typed }
    }
  })
}
