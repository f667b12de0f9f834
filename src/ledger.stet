// Works out how much of each terminal's reported backlog no grant covers yet.
//
// The ledger keeps a running total of each terminal's granted slots, and what the totals were after
// each recent frame. A report of n slots after frame f is covered once the total is n more than it
// was after f. So a report takes constant time however late it is, and it needn't follow the one
// before. If a terminal misses a plan, its next report still has those bytes, and they're granted
// afresh.

import ./network { Frame, Network, TerminalId }
import ./plan { Plan }
import ./report { Report }

pub type ReportError = unknown_terminal | from_the_future | too_old

ReportError is Shown {
  fn text(self) -> Text {
    match self {
      :unknown_terminal => "the report's terminal isn't below Network.terminals"
      :from_the_future => "the report is for a frame that hasn't been planned"
      :too_old => "the report is older than Network.max_report_age, or than the scheduler"
    }
  }
}

// A terminal's newest report, and the total of granted slots that covers it.
type Account { frame: Frame = 0, backlog: u32 = 0, covered_at: Int = 0 }

internal type Ledger {
  pub readonly network: Network,
  pub readonly next_frame: Size,
  accounts: List<Account>,
  totals: List<Int>,

  // The totals after each of the frames just before next_frame, oldest first.
  history: Deque<List<Int>>,
}

internal fn Ledger.new(network: Network, first_frame: Frame) -> Ledger {
  Ledger {
    network,
    next_frame: first_frame,
    accounts: List.filled(network.terminals, Account {}),
    totals: List.filled(network.terminals, 0),
    history: Deque(),
  }
}

// The oldest frame whose reports still count.
fn Ledger.oldest_frame(self) -> Int { @next_frame - @history.size }

// Returns how many more slots the terminal needs for the backlog that it last reported.
internal fn Ledger.uncovered_slots(self, terminal: TerminalId) -> Int {
  account = @accounts[terminal]
  if account.frame < @oldest_frame() { return 0 }
  max(account.covered_at - @totals[terminal], 0)
}

// Returns false, and changes nothing, for a report that's repeated or was overtaken by a newer one.
internal fn Ledger.record_report(edit self, report: Report) -> Bool fails ReportError {
  Report { terminal, frame, backlog } = report
  if terminal >= @network.terminals { fail :unknown_terminal }
  if frame >= @next_frame { fail :from_the_future }
  if frame < @oldest_frame() { fail :too_old }

  // A backlog only grows between two plans, so of two reports for one frame, the larger is newer.
  newest = @accounts[terminal]
  if (frame, backlog) <= (newest.frame, newest.backlog) { return false }

  total_then = @history[frame - @oldest_frame()][terminal]
  covered_at = total_then + @network.slots_for(backlog)
  @accounts[terminal] = Account { frame, backlog, covered_at }
  true
}

// Counts the plan's bursts as outstanding, and moves on to the next frame.
internal fn Ledger.record_plan(edit self, plan: Plan) {
  require plan.frame == @next_frame, plan.network == @network

  for burst in plan.bursts { @totals[burst.terminal] += burst.slots }

  // Once the history is full, its oldest row is reused.
  var row = List<Int>()
  if @history.size >= @network.max_report_age and @history.pop_front() is some(oldest) {
    row = oldest
    row.clear()
  }

  row.extend(@totals)
  @history.push_back(row)
  @next_frame += 1
}
