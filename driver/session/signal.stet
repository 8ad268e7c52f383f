// When the modem's report of the signal stops being true.

part of session

type NetworkNews = up | down | nothing

// Each stage needs the one before, so a reply about any of them may show if there's a network.
table network_news(command: Command, reply: Reply) -> NetworkNews {
  :ask_sim     | :sim(:absent | :locked(_)) => :down
  :ask_network | :network(:registered)      => :up
  :ask_network | :network(_)                => :down
  :ask_data    | :attached(true)            => :up
  :attach      | :ok                        => :up
  :ask_session | :session_open(true)        => :up
  :open        | :ok or :refused            => :up
  _            | _                          => :nothing
}

fn Session.note_network_news(edit self, command: Command, reply: Reply) {
  match network_news(command, reply) {
    :up => @network_is_up()
    :down => if @has_network { @forget_network() }
    :nothing => {}
  }
}

fn Session.network_is_up(edit self) {
  if not @has_network { @network.note_new_network() }
  @has_network = true
}

fn Session.forget_network(edit self) {
  @has_network = false
  @signal = none
}
