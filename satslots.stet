// Schedules bursts from many terminals on a few shared satellite carriers.

pub module

import ./src/framing
import ./src/guarantees
import ./src/ledger
import ./src/network
import ./src/plan
import ./src/reassembler
import ./src/report
import ./src/scheduler
import ./src/terminal

pub type PacketBytes = network.PacketBytes

pub type ReportAge = network.ReportAge

pub type PlanBytes = network.PlanBytes

pub type SlotCount = network.SlotCount

pub type TerminalCount = network.TerminalCount

pub type SlotBytes = network.SlotBytes

pub type CarrierCount = network.CarrierCount

pub type Network = network.Network
pub type Frame = network.Frame
pub type TerminalId = network.TerminalId

pub type Plan = plan.Plan
pub type Burst = plan.Burst
pub type Grant = plan.Grant
pub type PlanError = plan.PlanError

pub type Report = report.Report
pub type DamagedReport = report.DamagedReport

pub type Scheduler = scheduler.Scheduler
pub type GuaranteeError = guarantees.GuaranteeError
pub type ReportError = ledger.ReportError

pub type Terminal = terminal.Terminal
pub type Transmission = terminal.Transmission
pub type QueueError = terminal.QueueError
pub type StalePlan = terminal.StalePlan

pub type Reassembler = reassembler.Reassembler
pub type BurstError = reassembler.BurstError

// Returns how many bytes a packet adds to a backlog. Guaranteed rates are in these bytes too.
pub fn framed_size(packet_size: Size) -> Int { framing.framed_size(packet_size) }
