// The ways in which a call on a file system can fail.

pub type Problem =
  | not_found
  | full
  | bad_layout(Text)
  | not_formatted
  | damaged
  | device_failed
  | stopped

pub Problem is Shown {
  fn text(self) -> Text {
    match self {
      :not_found => "no file has that name"
      :full => "the device is full"
      :bad_layout(why) => "can't lay out a file system: {why}"
      :not_formatted => "the device has no file system"
      :damaged => "what the device holds is damaged"
      :device_failed => "the device failed"
      :stopped => "an earlier change failed partway, so the file system has to be mounted again"
    }
  }
}
