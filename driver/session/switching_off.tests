test "a switch-off that's called off leaves no faults standing from the ATTACH that it dropped" {
  var script = online()
  script.session.line_damaged(script.now)
  script.sync_and_find_data_missing(0s)
  script.damage_during(:attach)
  script.answer(:sync, :ok, 1s)
  script.confirm_registered()
  tag = script.expect_command(:ask_data)
  script.session.switch_off(script.now)
  script.session.receive_reply(tag, :attached(false), script.now)
  _ = script.expect_command(:close)

  script.session.call(script.now)
  script.session.line_damaged(script.now)
  _ = script.expect_command(:sync)
}
