test "a held button comes up with either switch of its combination" {
  var pad = Pad()
  expect pad.run(:hold("aim", ["left", "sip"])) == [:down("aim")]
  expect pad.switch_up("puff").is_empty()
  expect pad.switch_up(each("left", "sip")) == [:up("aim")]
}

test "a toggled button stays down until it's toggled again" {
  var pad = Pad()
  expect pad.run(:toggle("run")) == [:down("run")]
  expect pad.switch_up("sip").is_empty()
  expect pad.run(:tap("run")).is_empty()
  expect pad.run(:toggle("run")) == [:up("run")]
  expect pad.run(:tap("run")) == [:tap("run")]
}

test "a button that's down for two reasons comes up with the last" {
  var pad = Pad()
  expect pad.run(:toggle("run")) == [:down("run")]
  expect pad.run(:hold("run", ["sip"])).is_empty()
  expect pad.run(:toggle("run")).is_empty()
  expect pad.switch_up("sip") == [:up("run")]
}

test "releasing everything lets go of each button once, and forgets toggles" {
  var pad = Pad()
  _ = pad.run(:toggle("run"))
  _ = pad.run(:hold("aim", ["left"]))
  _ = pad.run(:hold("run", ["sip"]))
  expect pad.buttons_down() == ["run", "aim"]
  expect pad.run(:release_all) == [:up("run"), :up("aim")]
  expect pad.switch_up("left").is_empty()
  expect pad.run(:toggle("run")) == [:down("run")]
}
