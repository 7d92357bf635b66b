import bytes
import codec
import json
import stability { Holdout, Report, Stamp, Tracker }

pub fn names(tracker: Tracker<Text>) -> List<Text> { tracker.members().map(member => member.name) }

pub fn described(holdouts: [Holdout]) -> List<Text> {
  holdouts.map(holdout => "{holdout.member} {holdout.reason.name} {holdout.items}")
}

// Makes an operation, and holds its marker.
pub fn delete(edit tracker: Tracker<Text>, marker: Str) -> Stamp {
  stamp = tracker.stamp()
  tracker.hold(stamp, marker)
  stamp
}

pub fn take_in<Item: Owned>(edit tracker: Tracker<Item>, report: Report, has_state: Bool) {
  if has_state { tracker.receive_state(report) } else { tracker.absorb(report) }
}

pub type Format = json | bytes

// What's read back from a tracker's save.
pub fn reopened(tracker: Tracker<Text>, format: Format) -> Tracker<Text> {
  match format {
    :json => json.decode<Tracker<Text>>(json.encode(tracker))
    :bytes => bytes.try_decode<Tracker<Text>>(bytes.encode(tracker)) else panic("unreadable")
  }
}

// What's read back from a report.
pub fn reread(report: Report, format: Format) -> Report {
  match format {
    :json => json.decode<Report>(json.encode(report))
    :bytes => bytes.try_decode<Report>(bytes.encode(report)) else panic("unreadable")
  }
}

pub fn unhex(hex: Str) -> List<u8> { codec.from_hex(hex) else panic("it's hex") }
