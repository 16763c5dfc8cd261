const source = `
  {"queues": [{"name": "air-nl", "client": "Air", "language": "nl", "training": ["fares", "bags"],
    "promise": {"percent": 80, "within_seconds": 20, "penalty_per_call": 2.5},
    "handling_seconds": 300, "minimum_agents": 1,
    "forecast": {"09:00": {"calls": 4.5},
      "09:30": {"calls": 6, "handling_seconds": 240, "minimum_agents": 0},
      "10:00": {"calls": 0}}}],
  "agents": [{"name": "Anouk", "languages": ["en", "nl"], "training": ["bags", "fares"],
    "dedicated_to": "Air", "shifts": [{"from": "08:00", "to": "10:00"}]}]}
  `

fn at(text: Str) -> HalfHour { Time.read(text) else panic("that's a time") }

fn served_times(changed: Str) -> Text {
  hub = read_json(changed)
  times = clock.half_hours().filter(time => hub.agents[0].may_serve(hub.queues[0], time))
  times.map(time => "{time}").join(" ")
}

fn refusal(before: Str, after: Str) -> Text {
  _ = read_json(source.replace(before, after)) catch e { return "{e}" }
  "accepted"
}

test "an agent may serve while the queue is open and they're on shift" {
  expect served_times(source) == "09:00 09:30"
  expect served_times(source.replace("08:00", "09:30")) == "09:30"
  expect served_times(source.replace(`"to": "10:00"`, `"to": "24:00"`)) == "09:00 09:30 10:00"
}

test "an agent needs the language and all of the training" {
  expect served_times(source.replace(`["en", "nl"]`, `["en"]`)) == ""
  expect served_times(source.replace(`["bags", "fares"]`, `["bags"]`)) == ""
}

test "a dedicated agent may only serve their own client" {
  expect served_times(source.replace(`"dedicated_to": "Air"`, `"dedicated_to": "Bank"`)) == ""
  expect served_times(source.replace(`"dedicated_to": "Air",`, "")) == "09:00 09:30"
}

test "a half hour can have its own handling time and minimum" {
  queue = read_json(source).queues[0]
  usual = queue.forecast.get(at("09:00")) else panic("it's open")
  special = queue.forecast.get(at("09:30")) else panic("it's open")
  expect queue.workload(usual) == Workload { calls: 4.5, handling_seconds: 300 }
  expect queue.workload(special) == Workload { calls: 6, handling_seconds: 240 }
  expect queue.minimum(usual) == 1 and queue.minimum(special) == 0
}

test "a field that's misspelled, missing or repeated is refused" {
  expect refusal("dedicated_to", "dedicated").contains("dedicated isn't allowed here")
  expect refusal(`"training": ["fares", "bags"],`, "") == `"queues[0].training": is needed`
  expect refusal(`"dedicated_to": "Air"`, `"dedicated_to": "Air", "dedicated_to": null`)
    == `"agents[0].dedicated_to": appears twice`
  expect refusal("09:30", each("09:00", "9:00")).ends_with("appears twice")
}

test "a value that's out of range is refused" {
  expect refusal("4.5", "-1").ends_with(`calls, line 4": can't be negative`)
  expect refusal("4.5", "4.5555").ends_with("must have at most 3 digits after the point")
  expect refusal("240", "0").ends_with(`handling_seconds, line 5": must be more than 0`)
  expect refusal("80", "100").ends_with("must be more than 0 and less than 100")
  expect refusal("09:30", "09:15").ends_with("on the hour or half hour, such as 09:30")
  expect refusal("09:30", "24:00").ends_with("must start before 24:00")
  expect refusal("08:00", "22:00").contains("must end after it starts")
  expect refusal("Anouk", " ") == `"agents[0].name": can't be blank`
}

test "a promise is judged by the half hour, unless it says by the day" {
  expect read_json(source).queues[0].promise.judged_by == :half_hour
  period = each(Period.all)
  changed = source.replace("2.5", `2.5, "judged_by": ` + json.quote(period.name))
  expect read_json(changed).queues[0].promise.judged_by == period
}

test "a promise can only be judged by the half hour or by the day" {
  value = each(`"month"`, `"Day"`, `""`, "null", "1", "true", `["day"]`, `{"day": []}`)
  expect refusal("2.5", `2.5, "judged_by": ` + value).contains("judged_by")
}

fn pin_refusal(pin: Str) -> Text { refusal(`"shifts"`, `"pins": [` + pin + `], "shifts"`) }

test "pins are optional, and their times are checked like a shift's" {
  pin = `{"queue": "air-nl", "from": "9:00", "to": "24:00"}`
  expect read_json(source).agents[0].pins.is_empty()
  expect pin_refusal("") == "accepted" and pin_refusal(pin) == "accepted"
  expect pin_refusal(pin.replace("24:00", each("09:00", "08:30")))
    == `"agents[0].pins[0]": must end after it starts (split a night pin at 24:00)`
  expect pin_refusal(pin.replace("24:00", each("09:15", "24:30")))
    == `"agents[0].pins[0].to": must be a time on the hour or half hour, such as 09:30`
  expect pin_refusal(pin.replace(`"queue": "air-nl", `, ""))
    == `"agents[0].pins[0].queue": is needed`
}
