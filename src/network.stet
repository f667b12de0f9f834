// The settings that a gateway and all of its terminals have to agree on.

// Each slot begins with a header of this many bytes, which framing.stet describes.
pub const slot_header_size = 2

// Frames are numbered in 48 bits, which last for 8,900 years at a frame each millisecond.
pub const max_frame = (1 << 48) - 1

pub type Frame = Int where 0 <= it <= max_frame
pub type TerminalId = u16

pub type CarrierCount = Int where 1 <= it <= 255
pub type SlotCount = Int where 1 <= it <= 65_535
pub type SlotBytes = Int where slot_header_size < it <= 32_000
pub type TerminalCount = Int where 1 <= it <= 65_536

// The smallest budget holds a plan of two grants on the largest network.
pub type PlanBytes = Int where it >= 24
pub type ReportAge = Int where it >= 1
pub type PacketBytes = u32 where it >= 1

// Time is divided into frames, and each frame into the same slots on every carrier.
pub data Network {
  carriers: CarrierCount,
  slots_per_frame: SlotCount,

  // What the modem carries in one slot, apart from its own guard time, preamble and coding.
  slot_bytes: SlotBytes,

  // The terminals' ids run from 0 up to, but not including, this number.
  terminals: TerminalCount,

  // No encoded plan is longer than this, which limits how many terminals are served in one frame.
  max_plan_bytes: PlanBytes,

  // A report counts for this many frames after its own, so a terminal that loses power stops being
  // granted slots. It has to cover the round trip plus the longest time between a terminal's
  // reports that arrive. If it doesn't, the terminal gets no slots between one report running out
  // and the next arriving, not even guaranteed ones, and no call fails. For each of these frames,
  // the gateway keeps eight bytes for each terminal.
  max_report_age: ReportAge = 128,

  // The gateway may hold an unfinished packet of this size for each terminal and class. It silently
  // drops a larger one, so a terminal needs the same limit.
  max_packet_bytes: PacketBytes = 65_535,
}

// Returns how many slots a frame has, on all the carriers together.
pub fn Network.total_slots(self) -> Int { @carriers * @slots_per_frame }

// Returns how many bytes of a terminal's backlog fit in one slot.
pub fn Network.payload_bytes(self) -> Int { @slot_bytes - slot_header_size }

// The same number for claims, which mustn't depend on the code that they check.
internal spec fn Network.slot_payload(self) -> Int { @slot_bytes - 2 }

// Returns how many slots it takes to carry a backlog.
pub fn Network.slots_for(self, bytes: u32) -> Int { Int(bytes).ceil_div(@payload_bytes()) }
