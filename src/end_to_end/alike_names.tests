// What the command prints for names that are misspelled, or that count as the same.
import server/scenarios
import ../hub
import ./command { check_refusal, check_text, lisbon_with }
import ./inputs { agent, hub_json, queue }

test "a name that's spelled in two ways gets no plan" with scenarios {
  (before, after, spellings) = each(
    (
      `"Bram", "languages": ["nl"`,
      `"Bram", "languages": ["NL"`,
      `language: "nl" (queue Airline Dutch) and "NL" (agent Bram)`,
    ),
    (
      `"dedicated_to": "Shop"`,
      `"dedicated_to": "shop"`,
      `client: "Shop" (queue Shop Dutch) and "shop" (agent Inês)`,
    ),
  )

  options = each("", "--json")
  check_refusal(lisbon_with(before, after), "two spellings of one {spellings}", options)
}

test "a queue that never opens can have the second spelling, with an invisible mark"
    with scenarios {
  queues = [
    queue("Air Dutch", [("09:00", 1)], training: ["fares"]),
    queue("Air German", [], training: ["fares \u{200e}"]),
  ]
  input = hub_json(queues, [agent("Anouk", ["nl"], training: ["fares"])])
  spellings = `"fares" (queue Air Dutch) and "fares \xe2\x80\x8e" (queue Air German)`
  check_refusal(input, "two spellings of one course: {spellings}")
}

test "a course that's misspelled is listed, with the languages that no queue asks for"
    with scenarios {
  input = lisbon_with(`"en"], "training": ["fares"],`, `"en"], "training": ["faers"],`)
  stdout = """
    09:00          status  in time  agents
    Airline Dutch  missed   48.70%  Anouk
    Bank Dutch     kept     84.66%  Carla
    Shop English   kept     88.44%  Bram, Duarte, Inês
    (spare)                         João, Marta

    09:30          status      in time  agents
    Airline Dutch  overloaded    0.00%  (nobody)
    Bank Dutch     kept         91.17%  Anouk, Carla
    Shop Dutch     kept         76.24%  Bram
    Shop English   kept         90.71%  Duarte, Inês, Marta
    (spare)                             João

    Promises that are likely to be missed
    at     queue          status      in time  promised  has  needs  penalty
    09:00  Airline Dutch  missed       48.70%    80.00%    1      2    15.02
    09:30  Airline Dutch  overloaded    0.00%    80.00%    0      3    86.40

    Names that match nothing
    kind      name   used by
    language  pt     agent Carla and 4 more
    language  es     agent Duarte
    language  fr     agent Inês
    language  de     agent Marta
    course    faers  agent Bram

    Expected penalty: 101.42

    """

  check_text(input, stdout)
}

fn turkish_hub(take agents: List<hub.Agent>) -> Text {
  bank = hub.Queue { ..queue("Bank Turkish", [("09:00", 2)], penalty: 10), client: "Yıldız" }
  hub_json([bank, queue("Shop Turkish", [("09:00", 2)], penalty: 10)], agents)
}

test "a Turkish name that's listed again in capitals gets no plan" with scenarios {
  (name, capitals) = each(("Ayşe Yılmaz", "AYŞE YILMAZ"), ("Ali", "ALİ"))
  input = turkish_hub([agent(name, ["tr"]), agent(capitals, ["tr"])])
  check_refusal(input, "two agents are named {capitals}")
}

test "a Turkish client that's also spelled in capitals gets no plan" with scenarios {
  spellings = `"Yıldız" (queue Bank Turkish) and "YILDIZ" (agent Ali)`
  input = turkish_hub([agent("Ali", ["tr"], dedicated_to: "YILDIZ")])
  check_refusal(input, "two spellings of one client: {spellings}")
}

test "a Turkish accent on a letter other than i tells two agents apart" with scenarios {
  input = turkish_hub([agent("Şule", ["tr"]), agent("Sule", ["tr"], dedicated_to: "Shop")])
  stdout = """
    09:00         status  in time  agents
    Bank Turkish  kept     81.70%  Şule
    Shop Turkish  kept     81.70%  Sule

    Every promise is likely to be kept.

    Expected penalty: 0.00

    """

  check_text(input, stdout)
}
