// Schedules bursts from many terminals on a few shared satellite carriers.

pub module

import ./src/guarantees
import ./src/ledger
import ./src/network
import ./src/plan
import ./src/report
import ./src/scheduler

pub type ReportAge = network.ReportAge

pub type PlanBytes = network.PlanBytes

pub type SlotCount = network.SlotCount

pub type TerminalCount = network.TerminalCount

pub type SlotBytes = network.SlotBytes

pub type CarrierCount = network.CarrierCount

pub type Network = network.Network
pub type Frame = network.Frame
pub type TerminalId = network.TerminalId

pub type Plan = plan.Plan
pub type Burst = plan.Burst
pub type Grant = plan.Grant
pub type PlanError = plan.PlanError

pub type Report = report.Report
pub type DamagedReport = report.DamagedReport

pub type Scheduler = scheduler.Scheduler
pub type GuaranteeError = guarantees.GuaranteeError
pub type ReportError = ledger.ReportError
