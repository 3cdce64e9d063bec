// What the viewer has done since the last frame. A quick click can begin and end between two, so
// touches wait in a list.
import ./player { Touch }

var waiting: List<Touch> = []

pub fn send(touch: Touch) { @waiting.push(touch) }

pub fn take_all() -> List<Touch> { replace(edit @waiting, []) }
