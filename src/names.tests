// Names are compared through the checks that use them, as a hub's would be.
import json
import ./hub { Hub, Name, Queue, read_json }
import ./samples
import ./spelling { refuse_repeated_names }

fn with_agents(names: [Name]) -> Hub {
  Hub { queues: [], agents: names.map(name => samples.agent(name, ["nl"])) }
}

fn with_queues(names: [Name]) -> Hub {
  Hub { queues: names.map(name => Queue { ..samples.queue("Air", "nl", 1), name }), agents: [] }
}

test "a name can't be used twice, however it's capitalized" {
  refuse_repeated_names(Hub { ..with_agents(["Anouk"]), queues: with_queues(["air-nl"]).queues })
  expect refuse_repeated_names(with_agents(["Anouk", "ANOUK "])) fails :agent("ANOUK ")
  expect refuse_repeated_names(with_queues(["air-nl", "air-nl"])) fails :queue("air-nl")
}

test "a name that was pasted with an invisible mark is still the same name" {
  twin: Name = "Anouk\u{200e}"
  expect refuse_repeated_names(with_agents(["Anouk", twin])) fails :agent("Anouk\u{200e}")
}

// Says whether two agents with these names are refused, and whether two queues are.
fn is_refused_as_twin(name: Name, other: Name) -> (Bool, Bool) {
  (has_twins(with_agents([name, other])), has_twins(with_queues([name, other])))
}

fn has_twins(hub: Hub) -> Bool {
  refuse_repeated_names(hub) catch _ { return true }
  false
}

fn verdict_on_reading(agent_name: Str) -> Text {
  source = json.encode(with_agents(["Anouk"])).replace(`"Anouk"`, json.quote(agent_name))
  _ = read_json(source) catch e { return "{e}" }
  "accepted"
}

// Direction marks, joiners, a soft hyphen, a byte-order mark, a variation selector and spaces.
const unseen = "\u{200e}\u{200f}\u{61c}\u{202a}\u{2069}\u{200b}\u{200d}\u{2060}\u{ad}\u{feff}"
  + "\u{fe0f} \u{a0}\u{202f}\t"

test "nothing that a reader would overlook makes a second agent or queue, or a name" {
  mark = "{each(unseen.char_list())}"
  twin: Name = each("{mark}Ana Silva", "Ana{mark} Silva", "Ana {mark}Silva", "Ana Silva{mark}")
  expect is_refused_as_twin("Ana Silva", twin) == (true, true)
  expect verdict_on_reading(mark) == `"agents[0].name": can't be blank`
}

test "names that look different may both be used" {
  (name, other) = each(("Ana Maria", "Anamaria"), ("Inês", "Ines"), ("line 1 2", "line 12"))
  expect is_refused_as_twin(name, other) == (false, false)
}

test "no change of case makes another name, by the usual rules or by Turkish ones" {
  for code in unicode.case_pairs() {
    letter = Char.of(u32(code)) else panic("a letter is a character")
    name = "a{letter}b"
    for recased in [
      unicode.upper(name),
      unicode.lower(name),
      unicode.upper(name.replace("i", "İ")),
      unicode.lower(name.replace("I", "ı").replace("İ", "i")),
    ] {
      expect name_key(recased) == name_key(name)
      expect name_key(unicode.nfd(recased)) == name_key(name)
    }
  }
}

// The dot may be a character of its own, as it is once İ has been put in lower case.
const ways_to_type_i: List<Text> = [
  "i",
  "ı",
  "I",
  "İ",
  "I\u{307}",
  "i\u{307}",
  "ı\u{307}",
  "I\u{200d}\u{307}",
]

// No accent, an acute, a circumflex, a dot below and an ogonek.
const accents: List<Text> = ["", "\u{301}", "\u{302}", "\u{323}", "\u{328}"]

test "every i is one letter, and its other accents still count" {
  (accent, other_accent) = (each(accents), each(accents))
  for letter in ways_to_type_i {
    for other in ways_to_type_i {
      is_twin = accent == other_accent
      expect is_refused_as_twin("Al{letter}{accent}n", unicode.nfc("Al{other}{other_accent}n"))
        == (is_twin, is_twin)
    }
  }
}

test "a dot counts on any letter but i, even next to an i" {
  (name, other) = each(("Iża", "Iza"), ("Eglė", "Egle"), ("Iėva", "Ieva"), ("Żi", "Zi"))
  expect is_refused_as_twin(name, other) == (false, false)
}
