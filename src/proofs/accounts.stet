// Why a terminal's uncovered slots always match its newest report and the grants since.

part of ledger

internal proof fn always_asks_just_enough(ledger: Ledger, terminal: TerminalId) {
  claim if terminal < ledger.network.terminals { ledger.asks_just_enough(terminal) }

  if terminal < ledger.network.terminals {
    spec account = ledger.accounts[terminal]
    spec payload = ledger.network.slot_payload()
    spec outstanding = ledger.outstanding(terminal, account.frame)
    spec urgent_slots = Int(account.urgent_backlog).ceil_div(payload)
    if ledger.remembers(account.frame) {
      rounding_up_is_just_enough(0, account.urgent_backlog, outstanding, payload)
      rounding_up_is_just_enough(urgent_slots, account.backlog, outstanding, payload)
    }
  }
}

proof fn rounding_up_is_just_enough(whole_slots: Int, bytes: Int, outstanding: Int, payload: Int) {
  require payload > 0 and bytes >= 0
  claim is_just_enough(
    max(whole_slots + bytes.ceil_div(payload) - outstanding, 0),
    outstanding,
    whole_slots * payload + bytes,
    payload,
  )
}
