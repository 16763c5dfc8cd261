import ./hub { Agent, Name, Queue }
import ./samples { agent, daily, queue }

fn short_of_dutch() -> Hub {
  off_today = Agent { ..agent("Bram", ["nl"]), shifts: [] }
  Hub {
    queues: [queue("Air", "nl", 5, minimum: 2), queue("Air", "en", 1), queue("Bank", "nl", 90)],
    agents: [agent("Anouk", ["nl"]), off_today, agent("João", ["en"]), agent("Rui", ["pt"])],
  }
}

test "the text has the roster, and then what's likely to go wrong" {
  expect for_hub(short_of_dutch()).text() == """
    09:00    status      in time  agents
    Air-nl   missed       52.70%  Anouk
    Air-en   kept         90.95%  João
    Bank-nl  overloaded    0.00%  (nobody)
    (spare)                       Rui

    Promises that are likely to be missed
    at     queue    status      in time  promised  has              needs  penalty
    09:00  Air-nl   missed       52.70%    80.00%    1                  2     1.36
    09:00  Bank-nl  overloaded    0.00%    80.00%    0  more than the hub    72.00

    Minimums that can't be filled
    at     queue   has  short by
    09:00  Air-nl    1         1

    Names that match nothing
    kind      name  used by
    language  pt    agent Rui

    Expected penalty: 73.36

    """
}

test "the JSON has the roster and the warnings, with null for a need that's beyond the hub" {
  expected = `
    {"half_hours":[{"at":"09:00","queues":[
    {"queue":"Air-nl","agents":["Anouk"],"status":"missed","answered_in_time":52.70,"penalty":1.36},
    {"queue":"Air-en","agents":["João"],"status":"kept","answered_in_time":90.95,"penalty":0.00},
    {"queue":"Bank-nl","agents":[],"status":"overloaded","answered_in_time":0.00,"penalty":72.00}],
    "spare":["Rui"]}],
    "missed_promises":[
    {"at":"09:00","queue":"Air-nl","status":"missed","promised":80.00,"answered_in_time":52.70,
    "agents":1,"agents_needed":2,"penalty":1.36},
    {"at":"09:00","queue":"Bank-nl","status":"overloaded","promised":80.00,"answered_in_time":0.00,
    "agents":0,"agents_needed":null,"penalty":72.00}],
    "daily_promises":[],
    "unfilled_minimums":[{"at":"09:00","queue":"Air-nl","agents":1,"short_by":1}],
    "unmatched_names":[{"kind":"language","name":"pt","queues":[],"agents":["Rui"]}],
    "penalty":73.36,"possible_saving":0.00}
    `

  expect json.encode(for_hub(short_of_dutch())) == expected.replace("\n", "")
}

test "a day with no trouble says so" {
  expect for_hub(Hub { queues: [], agents: [] }).text()
    == "Every promise is likely to be kept.\n\nExpected penalty: 0.00\n"
}

test "a search that's cut short is owned up to, even for one cent" {
  report = Report { ..for_hub(short_of_dutch()), possible_saving: 0.01 }
  expect report.text()
    .ends_with("73.36\n\nThe search was cut short. More effort could save at most 0.01.\n")
}

test "a promise with no penalty is listed when it's missed" {
  hub = Hub { queues: [queue("Air", "nl", 1, penalty: 0)], agents: [] }
  expect for_hub(hub).missed_promises.map(missed => missed.status) == [:overloaded]
}

test "a missed promise's row has each of its numbers" (missed: MissedPromise) {
  row = missed_text([MissedPromise { ..missed, queue: "Air" }]).lines()[2]
  needed = missed.agents_needed.map(count => "{count}") else "more than the hub"
  expect row.words().list().join(" ")
    == "{missed.at} Air {missed.status.name} {missed.answered_in_time}% "
      + "{missed.promised}% {missed.agents} {needed} {missed.penalty}"
}

test "a name with a comma in it doesn't read as two agents" {
  agents = [agent("Silva, Ana", ["nl"]), agent("Bram", ["nl"]), agent("Costa, Rui", ["pt"])]
  text = for_hub(Hub { queues: [queue("Air", "nl", 6)], agents }).text()
  lines = text.lines()
  expect lines[1].ends_with(`  "Silva, Ana", Bram`)
  expect lines[2].ends_with(`  "Costa, Rui"`)
}

// Reads a list as a person would, for whom a comma inside quotation marks is part of a name.
fn read_names(cell: Str) -> List<Text> {
  if cell == "(nobody)" { return [] }
  var pieces = List<Text>(), is_in_quotes = false
  for piece in cell.split_text(", ") {
    if is_in_quotes { pieces[pieces.size - 1].add(", {piece}") } else { pieces.push(piece) }
    if piece.count(`"`) % 2 == 1 { is_in_quotes = not is_in_quotes }
  }

  pieces.map(piece => {
    if piece.strip_prefix(`"`)?.strip_suffix(`"`) is some(inner) {
      inner.replace(`""`, `"`)
    } else {
      piece
    }
  })
}

const name_parts: List<Text> = ["Ana", ",", ", Rui", `"`, "(nobody)"]

fn awkward_name(drawn: [u8]) -> Text {
  drawn.first_items(3).map(part => name_parts[Int(part) % name_parts.size]).join("")
}

test "a team and the spare agents read back from the text" (drawn: List<List<u8>>) {
  team = drawn.map(parts => awkward_name(parts)).filter(name => not name.is_empty())
  staffing = Staffing {
    queue: "Air",
    agents: team,
    status: :kept,
    answered_in_time: 100,
    penalty: 0,
  }

  text = Roster { at: samples.nine, queues: [staffing], spare: team }.text()
  lines = text.lines()
  expect read_names(lines[1].cut('%').1?.trim() else "") == team
  if not team.is_empty() {
    expect read_names(lines[2].trim_prefix("(spare)").trim()) == team
  }
}

test "a name can't add a line to the text, or control the terminal" {
  hub = Hub { queues: [queue("Air", "nl", 1)], agents: [agent("A\nB\u{1b}[2J", ["nl"])] }
  text = for_hub(hub).text()
  expect not text.contains("\nB") and not text.contains("\u{1b}")
}

fn open_queue(name: Name, client: Name, language: Name, training: List<Name> = []) -> Queue {
  Queue { ..queue(client, language, 1, penalty: 2), name, training }
}

fn closed_queue(name: Name, client: Name, language: Name, training: List<Name> = []) -> Queue {
  Queue { ..open_queue(name, client, language, training), forecast: Map() }
}

test "the text lists the names that match nothing, by kind and then by first use" {
  queues = [
    Queue { ..open_queue("Air Dutch", "Air", "dutch"), minimum_agents: 1 },
    closed_queue("Bank Dutch", "Bank", "dutch", ["fraud"]),
    open_queue("Shop English", "Shop", "en"),
  ]
  agents = [
    agent("Silva, Ana", ["nl", "nl"]),
    agent("Bram", ["en"]),
    agent("Inês", ["en", "nl"], dedicated_to: "Shpo"),
  ]
  expect for_hub(Hub { queues, agents }).text() == """
    09:00         status      in time  agents
    Air Dutch     overloaded    0.00%  (nobody)
    Shop English  kept         90.95%  Bram
    (spare)                            "Silva, Ana", Inês

    Promises that are likely to be missed
    at     queue      status      in time  promised  has  needs  penalty
    09:00  Air Dutch  overloaded    0.00%    80.00%    0      1     1.60

    Minimums that can't be filled
    at     queue      has  short by
    09:00  Air Dutch    0         1

    Names that match nothing
    kind      name   used by
    language  dutch  queue Air Dutch and 1 more
    language  nl     agent "Silva, Ana" and 1 more
    course    fraud  queue Bank Dutch
    client    Shpo   agent Inês

    Expected penalty: 1.60

    """
}

test "a closed queue's names match, and a course has nothing to do with a client" {
  queues = [
    open_queue("Shop Dutch", "Shop", "nl", ["shop"]),
    closed_queue("Bank German", "Bank", "de", ["fraud"]),
    closed_queue("Air Dutch", "Air", "nl"),
  ]
  agents = [
    Agent { ..agent("Anouk", ["nl"]), training: ["shop"] },
    Agent { ..agent("Jonas", ["de"], dedicated_to: "Bank"), training: ["fraud"], shifts: [] },
  ]
  expect for_hub(Hub { queues, agents }).text() == """
    09:00       status  in time  agents
    Shop Dutch  kept     90.95%  Anouk

    Every promise is likely to be kept.

    Expected penalty: 0.00

    """
}

test "the JSON names every user of a name that matches nothing" {
  queues = [open_queue("Shop Dutch", "Shop", "nl"), closed_queue("Shop Swedish", "Shop", "sv")]
  agents = [agent("Anouk", ["nl", "pt"]), agent("Bram", ["pt", "nl", "pt"], dedicated_to: "Shpo")]
  expected = `
    {"half_hours":[{"at":"09:00","queues":[{"queue":"Shop Dutch","agents":["Anouk"],
    "status":"kept","answered_in_time":90.95,"penalty":0.00}],"spare":["Bram"]}],
    "missed_promises":[],"daily_promises":[],"unfilled_minimums":[],"unmatched_names":[
    {"kind":"language","name":"sv","queues":["Shop Swedish"],"agents":[]},
    {"kind":"language","name":"pt","queues":[],"agents":["Anouk","Bram"]},
    {"kind":"client","name":"Shpo","queues":[],"agents":["Bram"]}],
    "penalty":0.00,"possible_saving":0.00}
    `

  expect json.encode(for_hub(Hub { queues, agents })) == expected.replace("\n", "")
}

expect json.encode(for_hub(Hub { queues: [], agents: [] }))
  .contains(`"unfilled_minimums":[],"unmatched_names":[],`)

test "a report that was written before names were listed still reads back" {
  older = `{"half_hours":[],"missed_promises":[],"unfilled_minimums":[],`
    + `"penalty":0.00,"possible_saving":0.00}`
  expect json.decode_strict<Report>(older) == for_hub(Hub { queues: [], agents: [] })
}

fn missing_its_day() -> Hub {
  queues = [
    Queue { ..daily("Air", "nl", [3, 1.5], penalty: 6), minimum_agents: 2 },
    daily("Bank", "nl", []),
    daily("Shop", "nl", [0]),
  ]
  Hub { queues, agents: [agent("Anouk", ["nl"])] }
}

test "the day's promises come before the minimums, and a missed one gets no reassurance" {
  expect for_hub(missing_its_day()).text() == """
    09:00    status  in time  agents
    Air-nl   daily    72.24%  Anouk
    Shop-nl  daily   100.00%  (nobody)

    09:30   status  in time  agents
    Air-nl  daily    86.35%  Anouk

    Promises for the day
    queue    status  in time  promised  penalty
    Air-nl   missed   76.94%    80.00%     0.82
    Shop-nl  kept    100.00%    80.00%     0.00

    Minimums that can't be filled
    at     queue   has  short by
    09:00  Air-nl    1         1
    09:30  Air-nl    1         1

    Expected penalty: 0.82

    """
}

test "in the JSON, the day's promises follow the missed ones" {
  expected = `
    "missed_promises":[],"daily_promises":[
    {"queue":"Air-nl","status":"missed","promised":80.00,"answered_in_time":76.94,"penalty":0.82},
    {"queue":"Shop-nl","status":"kept","promised":80.00,"answered_in_time":100.00,"penalty":0.00}],
    "unfilled_minimums"
    `

  expect json.encode(for_hub(missing_its_day())).contains(expected.replace("\n", ""))
}

test "a daily queue's overloaded half hours are listed, and no others, though its day is kept" {
  var air = daily("Air", "nl", [3, 1, 1, 1, 1])
  air.forecast[clock.Time { half_hours: 23 }] = hub.Forecast {
    calls: 0.1,
    handling_seconds: 18_000,
  }

  report = for_hub(Hub { queues: [air], agents: [agent("Anouk", ["nl"])] })
  expect report.daily_promises.map(promise => promise.status) == [:kept]
  expect report.missed_promises.map(row => ("{row.at}", row.status, row.penalty))
    == [("11:30", :overloaded, 0)]
}
