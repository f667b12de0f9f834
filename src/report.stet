// A terminal's report of its backlogs. It's sent as 20 bytes, with each number big-endian:
//
//   2 bytes  the terminal
//   6 bytes  the frame
//   4 bytes  the ordinary backlog
//   4 bytes  the urgent backlog
//   4 bytes  a CRC-32C of the bytes above

import crc
import ./network { Frame, TerminalId, max_frame }

const body_size = 16
const report_size = 20

// Says that `backlog` ordinary bytes and `urgent_backlog` urgent ones were still waiting after the
// terminal had filled its bursts of `frame`. It knows nothing of the grants in later frames, which
// may already be on their way.
pub data Report { terminal: TerminalId, frame: Frame, backlog: u32, urgent_backlog: u32 = 0 }

pub data DamagedReport {}

DamagedReport is Shown {
  fn text(self) -> Text { "the report has the wrong size or checksum" }
}

pub fn Report.encode(self) -> List<u8> {
  var encoded = List<u8>()
  encoded.reserve(report_size)
  encoded.put_be64((u64(@terminal) << 48) | u64(@frame))
  encoded.put_be32(@backlog)
  encoded.put_be32(@urgent_backlog)
  encoded.put_be32(crc.crc32c(0, encoded))
  encoded
}

pub fn Report.decode(encoded: [u8]) -> Report fails DamagedReport {
  claim never panics

  if encoded.size != report_size { fail DamagedReport {} }
  if encoded.load_be32(body_size) != crc.crc32c(0, encoded[..body_size]) { fail DamagedReport {} }

  head = encoded.load_be64(0)
  Report {
    terminal: u16(head >> 48),
    frame: Int(head & max_frame),
    backlog: encoded.load_be32(8),
    urgent_backlog: encoded.load_be32(12),
  }
}

pub proof fn a_report_reads_back(report: Report) { claim Report.decode(report.encode()) == report }
