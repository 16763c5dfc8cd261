#!/bin/sh
# Adds the library to another project, which reads a hub, changes it, and has it planned.
set -eu

library=$(cd "$(dirname "$0")/.." && pwd)
work=$(mktemp -d)
trap 'rm -rf "$work"' EXIT
cd "$work"
stet new caller tool empty > /dev/null
cd caller
stet add "$library" lisbon/share_agents

cat > src/main.stet <<'END'
import io
import lisbon/share_agents {
  Agent, BadPin, DailyPromise, Duplicate, Hub, NameUse, Period, Pin, Report, Shift, Time,
}

fn main() {
  var hub: Hub = share_agents.read_json(io.read_stdin())
  plan = share_agents.plan(hub)
  queue = plan.half_hours[0].seats[0] else panic("Anouk is needed")
  Console.print("{hub.agents[0].name}: {hub.queues[queue].name}")
  Console.print("{Report.new(hub, plan).missed_promises.size} missed, {plan.penalty}")
  unmatched: NameUse = Report.new(hub, plan).unmatched_names[0]
  Console.print("{unmatched.kind.name} {unmatched.name}: {unmatched.agents.size} agents")

  all_day = Shift { from: Time { half_hours: 0 }, to: Time { half_hours: 48 } }
  hub.agents.push(Agent { name: "Daan", languages: ["nl"], shifts: [all_day] })
  Console.print("with Daan, {share_agents.report(hub).penalty}")

  var by_day = copy hub
  by_day.queues[0].promise.judged_by = Period.day
  daily: DailyPromise = share_agents.report(by_day).daily_promises[0]
  Console.print("{daily.queue}: {daily.status.name} at {daily.answered_in_time}%, {daily.penalty}")

  var pinned = copy hub
  pinned.agents[0].pins = [Pin { queue: "Shop English", from: all_day.from, to: all_day.to }]
  seat = share_agents.plan(pinned).half_hours[0].seats[0] else panic("Anouk is pinned")
  Console.print("pinned: {hub.queues[seat].name}")
  pinned.agents[0].dedicated_to = "Bank"
  _ = share_agents.plan(pinned) catch BadPin(bad) { Console.print("{bad}") }

  var slipped = copy hub
  slipped.agents[1].languages[0] = "NL"
  _ = share_agents.plan(slipped) catch Duplicate(twice) { Console.print("{twice}") }

  hub.agents.push(hub.agents[0])
  _ = share_agents.plan(hub, effort: 0) catch Duplicate(twice) { return Console.print("{twice}") }
}
END

stet build --dev -o caller
./caller < "$library/examples/lisbon.json" > printed
diff - printed <<'END'
Anouk: Airline Dutch
3 missed, 30.51
language pt: 5 agents
with Daan, 27.36
Airline Dutch: missed at 67.79%, 19.04
pinned: Shop English
Anouk is pinned to "Shop English", but is dedicated to Bank
two spellings of one language: "nl" (queue Airline Dutch) and "NL" (agent Bram)
two agents are named Anouk
END
