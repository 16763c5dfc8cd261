// Divides a support hub's multilingual agents among its clients' language queues. This is all that
// other projects can use.
pub module

import json
import ./src/clock
import ./src/erlang
import ./src/hub as hubs
import ./src/outlook
import ./src/pins
import ./src/planner
import ./src/plans
import ./src/report as reports
import ./src/spelling

// What the planner supplies.
pub type Hub = hubs.Hub
pub type Queue = hubs.Queue
pub type Promise = hubs.Promise
pub type Forecast = hubs.Forecast
pub type Agent = hubs.Agent
pub type Shift = hubs.Shift
pub type Pin = hubs.Pin

// The values that those hold.
pub type Name = hubs.Name
pub type Money = hubs.Money
pub type Rate = hubs.Rate
pub type Percent = hubs.Percent
pub type Target = hubs.Target
pub type Period = hubs.Period
pub type Time = clock.Time
pub type HalfHour = clock.HalfHour
pub type Thousandths = erlang.Thousandths
pub type Calls = erlang.Calls
pub type Seconds = erlang.Seconds
pub type HandlingSeconds = erlang.HandlingSeconds

// A plan knows agents and queues by their positions in the hub's lists.
pub type Plan = plans.Plan
pub type HalfHourPlan = plans.HalfHourPlan
pub type Outlook = outlook.Outlook
pub type Status = outlook.Status
pub type DailyOutlook = outlook.DailyOutlook
pub type DailyStatus = outlook.DailyStatus

// A report knows them by name.
pub type Report = reports.Report
pub type Roster = reports.Roster
pub type Staffing = reports.Staffing
pub type MissedPromise = reports.MissedPromise
pub type DailyPromise = reports.DailyPromise
pub type UnfilledMinimum = reports.UnfilledMinimum

// A language, course or client, and all who use it.
pub type NameUse = spelling.NameUse
pub type NameKind = hubs.NameKind

// Why a hub may get no plan.
pub type Duplicate = spelling.Duplicate
pub type BadPin = pins.BadPin
pub type PinProblem = pins.PinProblem
pub type PenaltyTooLarge = outlook.PenaltyTooLarge

pub const default_effort = planner.default_effort

// Reads a hub, and refuses any field that's unknown or repeated.
pub fn read_json(source: [u8]) -> Hub fails json.Error { hubs.read_json(source) }

// `effort` limits the search in each half hour, and the one across the day. It only affects the
// penalty.
pub fn plan(hub: Hub, effort: Size = default_effort) -> Plan
    fails Duplicate | BadPin | PenaltyTooLarge {
  // So all that's proved of the planner's plans holds for a caller's.
  claim if succeeds { result == planner.plan(hub, effort) }

  planner.plan(hub, effort)
}

// Plans the hub's day, and puts names to the plan.
pub fn report(hub: Hub, effort: Size = default_effort) -> Report
    fails Duplicate | BadPin | PenaltyTooLarge {
  // So all that's proved of the command's reports holds for a caller's.
  claim if succeeds { result == reports.for_hub(hub, effort) }

  reports.for_hub(hub, effort)
}
