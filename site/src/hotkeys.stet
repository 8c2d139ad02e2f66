// The keyboard's shortcuts.
import widgets/shortcuts { Command }
import ./forecaster
import ./play
import ./tools { Tool }
import ./workshop

pub type Order = choose(Tool) | undo | redo | cancel | pause | hurry | forecast

const for_tools: List<Command<Order>> =
  Tool.all.map(tool => Command { id: Order.choose(tool), label: tool.title, keys: tool.shortcut })

const others: List<Command<Order>> = [
  Command { id: Order.undo, label: "Undo", keys: "mod+z" },
  Command { id: Order.redo, label: "Redo", keys: "mod+shift+z" },
  Command { id: Order.cancel, label: "Drop this stroke", keys: "escape" },
  Command { id: Order.pause, label: "Pause", keys: "p" },
  Command { id: Order.hurry, label: "Hurry", keys: "f" },
  Command { id: Order.forecast, label: "Forecast", keys: "y" },
]

pub const commands = for_tools + others

pub fn obey(order: Order) {
  match order {
    :choose(tool) => workshop.choose(tool)
    :undo => workshop.undo_last()
    :redo => workshop.redo_last()
    :cancel => workshop.cancel()
    :pause => play.toggle(:paused)
    :hurry => play.toggle(:hurried)
    :forecast => forecaster.toggle()
  }
}
