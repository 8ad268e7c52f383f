// What the keeper tells its program about the connection.

// Each stage needs the one before.
pub type Stage = modem | sim | network | data | session

// Why the connection is down, and the stage that it has to be restored from.
pub table Trouble | stage: Stage | description: Str {
  modem_silent    | :modem       | "the modem isn't answering"
  modem_error     | :modem       | "the modem has a fault"
  modem_restarted | :modem       | "the modem restarted by itself"
  line_damaged    | :modem       | "bytes were damaged on the serial line"
  no_sim          | :sim         | "there's no SIM"
  code_needed     | :sim         | "the SIM needs its unlock code"
  code_rejected   | :sim         | "the SIM rejected the unlock code"
  sim_blocked     | :sim         | "the SIM is blocked"
  searching       | :network     | "searching for a network"
  denied          | :network     | "the network has refused this SIM"
  attach_failed   | :data        | "couldn't attach to the data service"
  detached        | :data        | "the data service dropped"
  open_failed     | :session     | "couldn't reach the station"
  refused         | :session     | "the station refused the session"
  dropped         | :session     | "the session dropped"
  stalled         | :session     | "the station's audio stopped"
}

pub type Status =
  | starting
  | unlocking
  | attaching
  | opening
  | online
  | hanging_up
  | standing_by
  | switched_off
  | down(Trouble)

Status is Shown {
  fn text(self) -> Text {
    match self {
      :starting => "starting the modem"
      :unlocking => "unlocking the SIM"
      :attaching => "attaching to the data service"
      :opening => "opening the session"
      :online => "online"
      :hanging_up => "hanging up"
      :standing_by => "standing by"
      :switched_off => "switched off"
      :down(trouble) => trouble.description
    }
  }
}
