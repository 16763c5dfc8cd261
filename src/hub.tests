const source = `
  {"queues": [{"name": "air-nl", "client": "Air", "language": "nl", "training": ["fares", "bags"],
    "promise": {"percent": 80, "within_seconds": 20, "penalty_per_call": 2.5},
    "handling_seconds": 300, "minimum_agents": 1,
    "forecast": {"09:00": {"calls": 4.5},
      "09:30": {"calls": 6, "handling_seconds": 240, "minimum_agents": 0},
      "10:00": {"calls": 0}}}],
  "agents": [{"name": "Anouk", "languages": ["en", "nl"], "training": ["bags", "fares"],
    "dedicated_to": "Air", "shifts": [{"from": "08:00", "to": "10:00"}]}]}
  `

fn at(text: Str) -> HalfHour { Time.read(text) else panic("that's a time") }

fn served_times(changed: Str) -> Text {
  hub = read_json(changed)
  times = day.half_hours().filter(time => hub.agents[0].may_serve(hub.queues[0], time))
  times.map(time => "{time}").join(" ")
}

fn refusal(before: Str, after: Str) -> Text {
  _ = read_json(source.replace(before, after)) catch e { return "{e}" }
  "accepted"
}

test "an agent may serve while the queue is open and they're on shift" {
  expect served_times(source) == "09:00 09:30"
  expect served_times(source.replace("08:00", "09:30")) == "09:30"
  expect served_times(source.replace(`"to": "10:00"`, `"to": "24:00"`)) == "09:00 09:30 10:00"
}

test "an agent needs the language and all of the training" {
  expect served_times(source.replace(`["en", "nl"]`, `["en"]`)) == ""
  expect served_times(source.replace(`["bags", "fares"]`, `["bags"]`)) == ""
}

test "a dedicated agent may only serve their own client" {
  expect served_times(source.replace(`"dedicated_to": "Air"`, `"dedicated_to": "Bank"`)) == ""
  expect served_times(source.replace(`"dedicated_to": "Air",`, "")) == "09:00 09:30"
}

test "a half hour can have its own handling time and minimum" {
  queue = read_json(source).queues[0]
  usual = queue.forecast.get(at("09:00")) else panic("it's open")
  special = queue.forecast.get(at("09:30")) else panic("it's open")
  expect queue.workload(usual) == Workload { calls: 4.5, handling_seconds: 300 }
  expect queue.workload(special) == Workload { calls: 6, handling_seconds: 240 }
  expect queue.minimum(usual) == 1 and queue.minimum(special) == 0
}

test "a field that's misspelled, missing or repeated is refused" {
  expect refusal("dedicated_to", "dedicated").contains("dedicated isn't allowed here")
  expect refusal(`"training": ["fares", "bags"],`, "") == `"queues[0].training": is needed`
  expect refusal(`"dedicated_to": "Air"`, `"dedicated_to": "Air", "dedicated_to": null`)
    == `"agents[0].dedicated_to": appears twice`
  expect refusal("09:30", each("09:00", "9:00")).ends_with("appears twice")
}

test "a value that's out of range is refused" {
  expect refusal("4.5", "-1").ends_with(`calls, line 4": can't be negative`)
  expect refusal("4.5", "4.5555").ends_with("must have at most 3 digits after the point")
  expect refusal("240", "0").ends_with(`handling_seconds, line 5": must be more than 0`)
  expect refusal("80", "100").ends_with("must be more than 0 and less than 100")
  expect refusal("09:30", "09:15").ends_with("on the hour or half hour, such as 09:30")
  expect refusal("09:30", "24:00").ends_with("must start before 24:00")
  expect refusal("08:00", "22:00").contains("must end after it starts")
  expect refusal("Anouk", " ") == `"agents[0].name": can't be blank`
}

test "a promise is judged by the half hour, unless it says by the day" {
  expect read_json(source).queues[0].promise.judged_by == :half_hour
  period = each(Period.all)
  changed = source.replace("2.5", `2.5, "judged_by": ` + json.quote(period.name))
  expect read_json(changed).queues[0].promise.judged_by == period
}

test "a promise can only be judged by the half hour or by the day" {
  value = each(`"month"`, `"Day"`, `""`, "null", "1", "true", `["day"]`, `{"day": []}`)
  expect refusal("2.5", `2.5, "judged_by": ` + value).contains("judged_by")
}

fn pin_refusal(pin: Str) -> Text { refusal(`"shifts"`, `"pins": [` + pin + `], "shifts"`) }

test "pins are optional, and their times are checked like a shift's" {
  pin = `{"queue": "air-nl", "from": "9:00", "to": "24:00"}`
  expect read_json(source).agents[0].pins.is_empty()
  expect pin_refusal("") == "accepted" and pin_refusal(pin) == "accepted"
  expect pin_refusal(pin.replace("24:00", each("09:00", "08:30")))
    == `"agents[0].pins[0]": must end after it starts (split a night pin at 24:00)`
  expect pin_refusal(pin.replace("24:00", each("09:15", "24:30")))
    == `"agents[0].pins[0].to": must be a time on the hour or half hour, such as 09:30`
  expect pin_refusal(pin.replace(`"queue": "air-nl", `, ""))
    == `"agents[0].pins[0].queue": is needed`
}

test "a name can't be used twice, however it's capitalized" {
  hub = read_json(source)
  hub.check_names()
  twin = Agent { ..hub.agents[0], name: "ANOUK " }
  expect Hub { ..hub, agents: hub.agents + [twin] }.check_names() fails :agent("ANOUK ")
  expect Hub { ..hub, queues: hub.queues + hub.queues }.check_names() fails :queue("air-nl")
}

test "a name that was pasted with an invisible mark is still the same name" {
  hub = read_json(source)
  twin = Agent { ..hub.agents[0], name: "Anouk\u{200e}" }
  expect Hub { ..hub, agents: hub.agents + [twin] }.check_names() fails :agent("Anouk\u{200e}")
}

// Says whether two agents with these names are refused, and whether two queues are.
fn is_refused_as_twin(name: Name, other: Name) -> (Bool, Bool) {
  hub = read_json(source)
  agents = [Agent { ..hub.agents[0], name }, Agent { ..hub.agents[0], name: other }]
  queues = [Queue { ..hub.queues[0], name }, Queue { ..hub.queues[0], name: other }]
  (has_twins(Hub { ..hub, agents }), has_twins(Hub { ..hub, queues }))
}

fn has_twins(hub: Hub) -> Bool {
  hub.check_names() catch _ { return true }
  false
}

// Direction marks, joiners, a soft hyphen, a byte-order mark, a variation selector and spaces.
const unseen = "\u{200e}\u{200f}\u{61c}\u{202a}\u{2069}\u{200b}\u{200d}\u{2060}\u{ad}\u{feff}"
  + "\u{fe0f} \u{a0}\u{202f}\t"

test "nothing that a reader would overlook makes a second agent or queue, or a name" {
  mark = "{each(unseen.char_list())}"
  twin: Name = each("{mark}Ana Silva", "Ana{mark} Silva", "Ana {mark}Silva", "Ana Silva{mark}")
  expect is_refused_as_twin("Ana Silva", twin) == (true, true)
  expect refusal("Anouk", json.encode(mark).trim_chars(`"`)) == `"agents[0].name": can't be blank`
}

test "names that look different may both be used" {
  (name, other) = each(("Ana Maria", "Anamaria"), ("Inês", "Ines"), ("line 1 2", "line 12"))
  expect is_refused_as_twin(name, other) == (false, false)
}

test "no change of case makes another name, by the usual rules or by Turkish ones" {
  for code in unicode.case_pairs() {
    letter = Char.of(u32(code)) else panic("a letter is a character")
    name = "a{letter}b"
    for recased in [
      unicode.upper(name),
      unicode.lower(name),
      unicode.upper(name.replace("i", "İ")),
      unicode.lower(name.replace("I", "ı").replace("İ", "i")),
    ] {
      expect name_key(recased) == name_key(name)
      expect name_key(unicode.nfd(recased)) == name_key(name)
    }
  }
}

// The dot may be a character of its own, as it is once İ has been put in lower case.
const ways_to_type_i: List<Text> = [
  "i",
  "ı",
  "I",
  "İ",
  "I\u{307}",
  "i\u{307}",
  "ı\u{307}",
  "I\u{200d}\u{307}",
]

// No accent, an acute, a circumflex, a dot below and an ogonek.
const accents: List<Text> = ["", "\u{301}", "\u{302}", "\u{323}", "\u{328}"]

test "every i is one letter, and its other accents still count" {
  (accent, other_accent) = (each(accents), each(accents))
  for letter in ways_to_type_i {
    for other in ways_to_type_i {
      is_twin = accent == other_accent
      expect is_refused_as_twin("Al{letter}{accent}n", unicode.nfc("Al{other}{other_accent}n"))
        == (is_twin, is_twin)
    }
  }
}

test "a dot counts on any letter but i, even next to an i" {
  (name, other) = each(("Iża", "Iza"), ("Eglė", "Egle"), ("Iėva", "Ieva"), ("Żi", "Zi"))
  expect is_refused_as_twin(name, other) == (false, false)
}
