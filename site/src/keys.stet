// Plays the bench from the keyboard.
import widgets/shortcuts { Command }
import ./coach
import ./rules/grid { Count }
import ./rules/point { Point }
import ./workshop

pub type Action =
  | next_shard
  | left
  | right
  | up
  | down
  | put_back
  | copies
  | solder
  | unsolder
  | more
  | fewer
  | hint
  | cancel

pub const commands: List<Command<Action>> = [
  Command { id: :next_shard, label: "Pick up the next shard", keys: "s" },
  Command { id: :left, label: "Slide left, or swing counterclockwise", keys: "left" },
  Command { id: :right, label: "Slide right, or swing clockwise", keys: "right" },
  Command { id: :up, label: "Slide up", keys: "up" },
  Command { id: :down, label: "Slide down", keys: "down" },
  Command { id: :put_back, label: "Put the shard back", keys: "b" },
  Command { id: :copies, label: "Switch the copies off or on", keys: "c" },
  Command { id: :solder, label: "Solder the shards that fit", keys: "j" },
  Command { id: :unsolder, label: "Unsolder all the shards", keys: "u" },
  Command { id: :more, label: "More repeats", keys: "m" },
  Command { id: :fewer, label: "Fewer repeats", keys: "f" },
  Command { id: :hint, label: "Ask for a hint", keys: "h" },
  Command { id: :cancel, label: "Cancel a drag", keys: "escape" },
]

var listener = shortcuts.Listener()

pub fn press(event: KeyEvent) {
  match @listener.press(event, commands) else return {
    :next_shard => workshop.pick_next()
    :left => workshop.nudge(Point { x: -1.0 })
    :right => workshop.nudge(Point { x: 1.0 })
    :up => workshop.nudge(Point { y: -1.0 })
    :down => workshop.nudge(Point { y: 1.0 })
    :put_back => workshop.put_back()
    :copies => workshop.switch_copies()
    :solder => workshop.solder()
    :unsolder => workshop.unsolder()
    :more => step_count(1)
    :fewer => step_count(-1)
    :hint => coach.ask()
    :cancel => workshop.cancel_drag()
  }
}

fn step_count(step: Int) {
  if Count.of(workshop.bench.count + step) is some(count) { workshop.set_count(count) }
}
