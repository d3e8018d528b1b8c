// The exposures and the nights that several scenes share.
import server/scenarios { Peers }
import ../exposures { Frame, Settings }
import ../observatory { Observatory }
import ../samples { frame, hour }

with Peers = Observatory {}

pub fn science(id: Str, at: Int) -> Frame { frame(id, "science", at) }

pub fn flat(id: Str, at: Int) -> Frame { frame(id, "flat", at) }

pub fn bias(id: Str, at: Int) -> Frame { frame(id, "bias", at) }

pub fn five_seconds(frame: Frame) -> Frame { Frame { ..frame, end: frame.start + 5s } }

// An exposure of five seconds, with settings such as "temp=-100 gain=2".
pub fn exposure(id: Str, kind: Str, start: Moment, settings: Str) -> Frame {
  pairs = settings.words().map(word => {
    (name, some(value)) = word.cut('=') else panic("a setting has a value")
    (copy name, copy value)
  })

  Frame { ..frame(id, kind, 0), start, end: start + 5s, settings: samples.settings(pairs) }
}

pub fn image_with(settings: Str) -> Frame { exposure("s", "science", hour(0), settings) }

pub fn dark(id: Str, at: Int, settings: Str) -> Frame { exposure(id, "dark", hour(at), settings) }

// Two images from one night, and all that they need. The flats are from two days before.
pub fn night() -> List<Frame> {
  [
    science("s1", 2),
    science("s2", 3),
    flat("f1", -50),
    flat("f2", -51),
    bias("b1", 0),
    bias("b2", -1),
    bias("b3", -52),
    bias("b4", -53),
  ]
}

// The flat d is from beyond the rule's seven days.
pub fn stock_hazy_night() {
  Peers.frames = [
    science("s", 0),
    flat("a", 1),
    flat("b", 2),
    flat("c", 3 * 24),
    flat("d", 10 * 24),
    frame("g", "flat", 3, filter: "g"),
    Frame { ..bias("x", 4), settings: Settings {} },
    Frame { ..bias("y", 5), settings: Settings {} },
  ].map(each => five_seconds(each))
}

pub fn stock_timed_night() {
  Peers.frames = [
    image_with("exptime=120"),
    exposure("short1", "dark", hour(0) + 10m, "exptime=60"),
    exposure("short2", "dark", hour(0) + 20m, "exptime=60"),
    exposure("own1", "dark", hour(0) + 30m, "exptime=120"),
    dark("long1", 1, "exptime=600"),
    dark("long2", 2, "exptime=600"),
    dark("mid1", 72, "exptime=300.0"),
    dark("mid2", 96, "exptime=300"),
  ]
}
