// Schedules bursts from many terminals on a few shared satellite carriers.
//
// The gateway has a Scheduler and a Reassembler, and each village has a Terminal. They do no input
// or output, so the program carries their plans, reports and bursts. examples/first.stet shows how.

pub module

import ./src/framing
import ./src/guarantees
import ./src/ledger
import ./src/network
import ./src/plan
import ./src/reassembler
import ./src/report
import ./src/scheduler
import ./src/terminal
import ./src/urgency

// The settings that everyone shares, and the ranges of their numbers.
pub type Network = network.Network
pub type CarrierCount = network.CarrierCount
pub type SlotCount = network.SlotCount
pub type SlotBytes = network.SlotBytes
pub type TerminalCount = network.TerminalCount
pub type PlanBytes = network.PlanBytes
pub type ReportAge = network.ReportAge
pub type PacketBytes = network.PacketBytes
pub type Frame = network.Frame
pub type TerminalId = network.TerminalId

// The gateway.
pub type Scheduler = scheduler.Scheduler
pub type GuaranteeError = guarantees.GuaranteeError
pub type AllowanceError = urgency.AllowanceError
pub type ReportError = ledger.ReportError
pub type TakeBackError = ledger.TakeBackError
pub type Reassembler = reassembler.Reassembler
pub type BurstError = reassembler.BurstError

// A terminal.
pub type Terminal = terminal.Terminal
pub type QueueError = terminal.QueueError
pub type StalePlan = terminal.StalePlan

// What passes between them.
pub type PacketClass = framing.PacketClass
pub type Plan = plan.Plan
pub type Burst = plan.Burst
pub type Grant = plan.Grant
pub type PlanError = plan.PlanError
pub type Report = report.Report
pub type DamagedReport = report.DamagedReport
pub type Transmission = terminal.Transmission

// Returns how many bytes a packet adds to a backlog. Guaranteed rates are in these bytes too.
pub fn framed_size(packet_size: Size) -> Int { framing.framed_size(packet_size) }
