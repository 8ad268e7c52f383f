// Rule 8, of the state machine: the bars that are shown are never stale.

part of proved

fn stops_the_radio(order: Order?) -> Bool {
  order is some(:set_pins(_) | :send(_, :restart | :radio_off))
}

// Any bars that are shown are the latest report. It came after the keeper last found the network
// lost, turned the radio off or started the modem again. A reply only shows a loss if the keeper
// had a network, which it has once it's told NET UP or goes online.
pub fn the_bars_are_never_stale(code: Code?, audio_timeout: Duration?, history: History) -> Bool {
  claim result

  var session = Session.new(code, audio_timeout), fresh: Bars? = none, had_network = false
  for (now, event) in history {
    invariant session.signal is none or session.signal == fresh
    invariant if had_network or session.status is :online {
      session.has_network or session.status is :switched_off
    }

    invariant session.is_consistent()

    answer = answer_in(session, event)
    radio_went_off = answer == :ok and session.exchange.awaited?.command == :radio_off
    order = apply(edit session, now, event)
    is_lost = event is :notice(:network_down | :booted)
      or radio_went_off
      or (had_network
        and answer is some(:network(:searching | :denied | :off) | :sim(:absent | :locked(_))))

    if is_lost or stops_the_radio(order) { (fresh, had_network) = (none, false) }
    if event is :notice(:signal(bars)) { fresh = bars }
    if session.signal is not none and session.signal != fresh { return false }

    had_network = had_network
      or event is :notice(:network_up)
      or answer == :network(:registered)
      or session.status is :online
  }

  true
}

// A report that follows the loss of the network stands for as long as the search goes on.
pub fn a_report_stands_during_a_search(
  edit session: Session,
  bars: Bars,
  start: MonotonicTime,
  history: History,
) -> Bool {
  claim result

  if session.status is :switched_off { return true }
  session.receive_notice(:network_down, start)
  session.receive_notice(:signal(bars), start)
  for (now, event) in history {
    invariant session.signal == bars and not session.has_network

    if event is not :advance | :reply(_, :sim(:ready) | :network(:searching | :denied)) { break }
    if stops_the_radio(apply(edit session, now, event)) { return true }
  }

  session.signal == bars
}
