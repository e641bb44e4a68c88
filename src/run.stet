// What's stored about one run, apart from its samples.
import bytes { Bytes }
import /share/track { PacketNumber, Plan }
import /share/wire { Window }
import ./progress { Progress }

pub type Run { pub readonly plan: Plan, pub readonly progress: Progress }

pub Run is Bytes

pub fn Run.new(plan: Plan) -> Run { Run { plan, progress: Progress.new() } }

pub fn Run.see_window(edit self, window: Window) { @progress.see_window(window) }

// Call this once for each packet whose samples are stored.
pub fn Run.see_arrival(edit self, number: PacketNumber) { @progress.see_arrival(number) }
