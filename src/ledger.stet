// Works out how much of each terminal's reported backlog no grant covers yet.
//
// The ledger keeps a running total of each terminal's granted slots, and what the totals were after
// each recent frame. A report of n slots after frame f is covered once the total is n more than it
// was after f. So a report takes constant time however late it is, and it needn't follow the one
// before. If a terminal misses a plan, its next report still has those bytes, and they're granted
// afresh. Urgent slots count as the first of the n, though a terminal may put a few ordinary ones
// among them. Its next report then has the urgent bytes that are left.
//
// A plan that's taken back is struck from every total that counted it, as if it had been empty.

part proofs/accounts

import ./network { Frame, Network, ReportAge, TerminalId, max_frame }
import ./plan { Burst, Plan, slots_of }
import ./report { Report }

pub type ReportError = unknown_terminal | from_the_future | too_old

ReportError is Shown {
  fn text(self) -> Text {
    match self {
      :unknown_terminal => "the report's terminal isn't below Network.terminals"
      :from_the_future => "the report is for a frame that hasn't been planned"
      :too_old => "the report is older than Network.max_report_age, or than the scheduler"
    }
  }
}

pub type TakeBackError = not_planned_yet | too_old

TakeBackError is Shown {
  fn text(self) -> Text {
    match self {
      :not_planned_yet => "the frame hasn't been planned"
      :too_old => "the frame is older than Network.max_report_age, or than the scheduler"
    }
  }
}

type Total = Int where it >= 0

// This comes before every frame, so any report is newer.
const never_reported = -1

type ReportedFrame = Int where never_reported <= it <= max_frame

// A terminal's newest report, and the totals of granted slots that cover its urgent backlog and
// then all of it.
type Account {
  frame: ReportedFrame = never_reported,
  backlog: u32 = 0,
  urgent_backlog: u32 = 0,
  urgent_covered_at: Total = 0,
  covered_at: Total = 0,
}

internal type Ledger {
  pub readonly network: Network,
  pub readonly next_frame: Size,
  accounts: List<Account>,
  totals: List<Total>,

  // The totals after each of the frames just before next_frame, oldest first.
  history: Deque<List<Total>>,
}
  claim @accounts.size == @network.terminals and @totals.size == @network.terminals
  claim every account in @accounts { account.urgent_covered_at <= account.covered_at }
  claim @history.size <= @network.max_report_age and @history.size <= @next_frame
  claim every i in 0..@history.size { @history[i].size == @network.terminals }

  // A total never falls from one frame to the next.
  claim every terminal in 0..@network.terminals {
    every later in 0..@history.size {
      @history[later][terminal] <= @totals[terminal]
        and every earlier in 0..later { @history[earlier][terminal] <= @history[later][terminal] }
    }
  }

  // Nothing has been granted since the newest frame.
  claim if @history.size > 0 {
    every terminal in 0..@network.terminals {
      @history[@history.size - 1][terminal] == @totals[terminal]
    }
  }

  // While a report counts, its slots are measured from the total after its frame.
  claim every terminal, account in @accounts {
    account == Account {}
      or account.frame < @next_frame - @history.size
      or (account.frame < @next_frame
        and account.is_measured_from(
          @history[account.frame - (@next_frame - @history.size)][terminal],
          @network.slot_payload(),
        ))
  }

spec fn Account.is_measured_from(self, total: Int, payload: Int) -> Bool {
  payload > 0
    and @urgent_covered_at == total + Int(@urgent_backlog).ceil_div(payload)
    and @covered_at == @urgent_covered_at + Int(@backlog).ceil_div(payload)
}

// Whether reports for this frame count.
internal spec fn Ledger.remembers(self, frame: Int) -> Bool {
  @next_frame - @history.size <= frame < @next_frame
}

// Whether it counts reports for the frame that `earlier` was to plan next, and for those that
// `earlier` counted, until they're max_report_age frames old.
internal spec fn Ledger.has_aged_a_frame(self, earlier: Ledger) -> Bool {
  every frame: Frame {
    @remembers(frame)
      == ((earlier.remembers(frame) or frame == earlier.next_frame)
        and earlier.next_frame - frame < @network.max_report_age)
  }
}

// What a report says. The defaults are for a terminal that has never reported.
internal spec data Reported { frame: Int = -1, backlog: Int = 0, urgent_backlog: Int = 0 }

internal spec fn Reported.from(report: Report) -> Reported {
  Reported { frame: report.frame, backlog: report.backlog, urgent_backlog: report.urgent_backlog }
}

internal spec fn Reported.is_older_than(self, report: Report) -> Bool {
  (@frame, @backlog, @urgent_backlog) < (report.frame, report.backlog, report.urgent_backlog)
}

// A slot carries one class, so the urgent bytes take up whole slots, however few they are.
spec fn Reported.room_needed(self, payload: Int) -> Int {
  if payload <= 0 { return 0 }
  @urgent_backlog.ceil_div(payload) * payload + @backlog
}

// The newest report that was taken from a terminal.
internal spec fn Ledger.newest_report(self, terminal: Int) -> Reported {
  if terminal < 0 or terminal >= @accounts.size { return Reported {} }
  Account { frame, backlog, urgent_backlog, .. } = @accounts[terminal]
  Reported { frame, backlog, urgent_backlog }
}

internal spec fn Ledger.has_same_reports(self, earlier: Ledger) -> Bool {
  every terminal: TerminalId { @newest_report(terminal) == earlier.newest_report(terminal) }
}

// The slots that a terminal was granted after a frame, which its report for that frame can't know
// of. The claims on record_plan say that this is what the plans add up to.
internal spec fn Ledger.outstanding(self, terminal: Int, frame: Int) -> Int {
  if not (@remembers(frame) and 0 <= terminal < @network.terminals) { return 0 }
  @totals[terminal] - @history[frame - (@next_frame - @history.size)][terminal]
}

// A terminal's slots in one frame, as they're outstanding for a report from the frame before.
internal spec fn Ledger.granted_in(self, terminal: Int, frame: Int) -> Int {
  if not @remembers(frame - 1) { return 0 }
  @outstanding(terminal, frame - 1) - @outstanding(terminal, frame)
}

// Whether the slots that `earlier` had granted in a frame are no longer outstanding for any report,
// and all the others still are.
internal spec fn Ledger.has_freed(self, frame: Int, earlier: Ledger) -> Bool {
  every terminal in 0..@network.terminals {
    every reported: Int {
      was_outstanding = @remembers(reported) and reported < frame
      freed = if was_outstanding { earlier.granted_in(terminal, frame) } else { 0 }
      @outstanding(terminal, reported) == earlier.outstanding(terminal, reported) - freed
    }
  }
}

// Whether a terminal's uncovered slots, and the urgent ones, are the fewest that carry its newest
// report beside the grants that are outstanding. Those cover the urgent backlog first. Nothing is
// uncovered once that report is too old.
internal spec fn Ledger.asks_just_enough(self, terminal: TerminalId) -> Bool {
  if terminal >= @network.terminals { return false }
  newest = @newest_report(terminal)
  if not @remembers(newest.frame) { return @uncovered_slots(terminal) == 0 }

  payload = @network.slot_payload()
  outstanding = @outstanding(terminal, newest.frame)
  urgent_slots = @uncovered_urgent_slots(terminal)
  is_just_enough(@uncovered_slots(terminal), outstanding, newest.room_needed(payload), payload)
    and is_just_enough(urgent_slots, outstanding, newest.urgent_backlog, payload)
}

// Whether `slots` are the fewest that carry a backlog, beside those that are outstanding.
spec fn is_just_enough(slots: Int, outstanding: Int, backlog: Int, payload: Int) -> Bool {
  slots >= 0
    and (outstanding + slots) * payload >= backlog
    and (slots == 0 or (outstanding + slots - 1) * payload < backlog)
}

internal fn Ledger.new(network: Network, first_frame: Frame) -> Ledger {
  claim result.network == network and result.next_frame == first_frame
  claim every terminal: TerminalId {
    if terminal < network.terminals {
      result.uncovered_slots(terminal) == 0 and result.uncovered_urgent_slots(terminal) == 0
    }
  }

  Ledger {
    network,
    next_frame: first_frame,
    accounts: List.filled(network.terminals, Account {}),
    totals: List.filled(network.terminals, Total(0)),
    history: Deque(),
  }
}

// The oldest frame whose reports still count.
fn Ledger.oldest_frame(self) -> Int { @next_frame - @history.size }

// Returns how many more slots the terminal needs for the backlogs that it last reported.
internal fn Ledger.uncovered_slots(self, terminal: TerminalId) -> Int {
  account = @accounts[terminal]
  if account.frame < @oldest_frame() { return 0 }
  max(account.covered_at - @totals[terminal], 0)
}

// Returns how many of those are for urgent bytes.
internal fn Ledger.uncovered_urgent_slots(self, terminal: TerminalId) -> Int {
  claim 0 <= result <= @uncovered_slots(terminal)

  account = @accounts[terminal]
  if account.frame < @oldest_frame() { return 0 }
  max(account.urgent_covered_at - @totals[terminal], 0)
}

// Returns false, and changes nothing, for a report that's repeated or was overtaken by a newer one.
internal fn Ledger.record_report(edit self, report: Report) -> Bool fails ReportError {
  claim succeeds == (report.terminal < @network.terminals and (old self).remembers(report.frame))
  claim if succeeds {
    result == (old self).newest_report(report.terminal).is_older_than(report)
  }

  claim if succeeds and result { @newest_report(report.terminal) == Reported.from(report) }

  // Backlog that an outstanding grant covers isn't counted as new, and all the rest is.
  claim if succeeds and result { @asks_just_enough(report.terminal) }

  claim if fails or not result { identical(self, old self) }
  claim identical(self, Ledger { ..old self, accounts: @accounts })
  claim every other in 0..@network.terminals {
    other == report.terminal or @accounts[other] == (old @accounts)[other]
  }

  Report { terminal, frame, backlog, urgent_backlog } = report
  if terminal >= @network.terminals { fail :unknown_terminal }
  if frame >= @next_frame { fail :from_the_future }
  if frame < @oldest_frame() { fail :too_old }

  // Each backlog only grows between two plans, so of two reports for one frame, the one with more
  // of either is newer.
  newest = @accounts[terminal]
  if (frame, backlog, urgent_backlog) <= (newest.frame, newest.backlog, newest.urgent_backlog) {
    return false
  }

  total_then = @history[frame - @oldest_frame()][terminal]

  // Most reports have nothing urgent, and a division is much of what one costs.
  urgent_slots = if urgent_backlog == 0 { 0 } else { @network.slots_for(urgent_backlog) }
  covered_at =
    total_then.checked_add(urgent_slots + @network.slots_for(backlog)) else total_overflows()
  urgent_covered_at = total_then + urgent_slots
  @accounts[terminal] = Account { frame, backlog, urgent_backlog, urgent_covered_at, covered_at }
  true
}

// Counts the plan's bursts as outstanding, and moves on to the next frame.
internal fn Ledger.record_plan(edit self, plan: Plan) {
  require plan.frame == @next_frame, plan.network == @network
  claim @network == old @network and @next_frame == old @next_frame + 1
  claim @history.size == min(old @history.size + 1, @network.max_report_age)

  // Every slot of the plan is outstanding for reports from before it, and for no others.
  claim every terminal in 0..@network.terminals {
    @outstanding(terminal, plan.frame) == 0 and every frame: Int {
      if @remembers(frame) and frame < plan.frame {
        @outstanding(terminal, frame)
          == (old self).outstanding(terminal, frame) + slots_of(plan.bursts, terminal)
      }
    }
  }

  // What was granted is no longer asked for. The rest still is, until its report is too old.
  claim every terminal: TerminalId {
    if terminal < @network.terminals {
      @uncovered_slots(terminal)
        == if @accounts[terminal].frame < @next_frame - @history.size {
          0
        } else {
          max((old self).uncovered_slots(terminal) - slots_of(plan.bursts, terminal), 0)
        }
    }
  }

  // The urgent slots are the first to be covered.
  claim every terminal: TerminalId {
    if terminal < @network.terminals {
      @uncovered_urgent_slots(terminal)
        == if @accounts[terminal].frame < @next_frame - @history.size {
          0
        } else {
          max((old self).uncovered_urgent_slots(terminal) - slots_of(plan.bursts, terminal), 0)
        }
    }
  }

  add_bursts(edit @totals, plan.bursts)
  remember(edit @history, @totals, @network.max_report_age)
  @next_frame += 1
}

// Stops counting a frame's grants as outstanding. A failure changes nothing.
internal fn Ledger.take_back_plan(edit self, frame: Int) fails TakeBackError {
  claim never panics
  claim succeeds == (old self).remembers(frame)
  claim if frame >= old @next_frame { fails :not_planned_yet } else { succeeds or fails :too_old }
  claim if fails { identical(self, old self) }
  claim @network == old @network and @next_frame == old @next_frame
  claim @history.size == old @history.size
  claim @has_same_reports(old self)
  claim if succeeds { @has_freed(frame, old self) }

  if frame >= @next_frame { fail :not_planned_yet }
  if frame < @oldest_frame() { fail :too_old }

  // A grant is only outstanding for earlier reports, and none from before the oldest frame counts.
  at = frame - @oldest_frame()
  if at == 0 { return }

  // These are all zero if the plan has been taken back already.
  granted = differences(@history[at], @history[at - 1])
  subtract_from_rows(edit @history, first_row: at, slots: granted)
  subtract(edit @totals, granted)
  lower_accounts(edit @accounts, first_frame: frame, slots: granted)
}

fn differences(later: [Total], earlier: [Total]) -> List<Int> {
  proved require earlier.size == later.size
  claim never panics
  claim result.size == later.size
  claim every terminal, slots in result { slots == later[terminal] - earlier[terminal] }

  List.filled_by(later.size, terminal => later[terminal] - earlier[terminal])
}

fn subtract_from_rows(edit history: Deque<List<Total>>, first_row: Size, slots: [Int]) {
  proved require every row in 0..history.size { history[row].size == slots.size }
  proved require every row in first_row..history.size {
    every terminal in 0..slots.size { 0 <= slots[terminal] <= history[row][terminal] }
  }

  claim never panics
  claim history.size == old history.size
  claim every row in 0..history.size {
    history[row].size == slots.size and every terminal in 0..slots.size {
      history[row][terminal]
        == (old history)[row][terminal] - if row >= first_row { slots[terminal] } else { 0 }
    }
  }

  for at in first_row..history.size {
    invariant every row in 0..history.size {
      history[row].size == slots.size and every terminal in 0..slots.size {
        history[row][terminal]
          == (old history)[row][terminal] - if first_row <= row < at { slots[terminal] } else { 0 }
      }
    }

    subtract(edit history[at], slots)
  }
}

// A report for a plan's frame, or a later one, still has the bytes that the plan didn't carry. It
// was measured from a total that has been lowered, and has to need no more than it did.
fn lower_accounts(edit accounts: [Account], first_frame: Int, slots: [Int]) {
  proved require slots.size == accounts.size
  proved require every terminal, account in accounts {
    if account.frame >= first_frame {
      0 <= slots[terminal] <= account.urgent_covered_at <= account.covered_at
    }
  }

  claim never panics
  claim every terminal, account in accounts {
    before = (old accounts)[terminal]
    drop = if before.frame >= first_frame { slots[terminal] } else { 0 }
    account == Account {
      ..before,
      urgent_covered_at: before.urgent_covered_at - drop,
      covered_at: before.covered_at - drop,
    }
  }

  for terminal in 0..accounts.size {
    edit account = accounts[terminal]
    if account.frame >= first_frame {
      account.urgent_covered_at -= slots[terminal]
      account.covered_at -= slots[terminal]
    }
  }
}

fn subtract(edit totals: [Total], slots: [Int]) {
  proved require slots.size == totals.size
  proved require every terminal, total in totals { 0 <= slots[terminal] <= total }
  claim never panics
  claim every terminal, total in totals { total == (old totals)[terminal] - slots[terminal] }

  for terminal in 0..totals.size { totals[terminal] -= slots[terminal] }
}

fn add_bursts(edit totals: [Total], bursts: [Burst]) {
  claim every terminal in 0..totals.size {
    totals[terminal] == (old totals)[terminal] + slots_of(bursts, terminal)
  }

  for burst in bursts {
    totals[burst.terminal] = totals[burst.terminal].checked_add(burst.slots) else total_overflows()
  }
}

// It takes over 2^47 frames, with a whole carrier of the most slots in each.
internal fn total_overflows() -> never { panic("a terminal was granted 2^63 slots") }

// Adds a row to the history. Once that's full, its oldest row is dropped, and the memory reused.
fn remember(edit history: Deque<List<Total>>, totals: [Total], max_rows: ReportAge) {
  spec dropped = if old history.size >= max_rows { 1 } else { 0 }

  claim history.size == old history.size - dropped + 1 and history[history.size - 1] == totals
  claim every i in 0..history.size - 1 { history[i] == (old history)[i + dropped] }

  var row = List<Total>()
  if history.size >= max_rows and history.pop_front() is some(oldest) {
    row = oldest
    row.clear()
  }

  row.extend(totals)
  history.push_back(row)
}
