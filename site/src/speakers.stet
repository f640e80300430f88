// The way to the device's sound. It's a port so that a test can stand in for a silent device.
import browser

pub port Speakers {
  open() -> AudioContext?
}

pub data BrowserSpeakers {}

pub BrowserSpeakers is Speakers {
  fn open(self) -> AudioContext? {
    if not window.supports("AudioContext") { return none }
    AudioContext() catch _ { none }
  }
}
