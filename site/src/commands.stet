// The keyboard's shortcuts, which make a Monday's verdicts one key each.
import widgets/shortcuts { Command }
import ./deciding
import ./editing
import ./rules/bill_draft { BillDraft }
import ./rules/choices { choices_for }
import ./screens
import ./state
import ./words { choice_title }

pub type Action = accept | choose(Size) | browse(Int) | add_bill | undo | redo | help

pub var shows_help = false

live choices = state.open_index.map(index => choices_for(state.plan, index)) else []

// Verdicts have keys only while their bill is on the screen.
pub live available: List<Command<Action>> = bill_commands() + [
  Command { id: Action.add_bill, label: "Add a bill", keys: "n" },
  Command { id: Action.undo, label: "Undo", keys: "mod+z" },
  Command { id: Action.redo, label: "Redo", keys: "mod+shift+z" },
  Command { id: Action.help, label: "Show this help", keys: "?" },
]

fn bill_commands() -> List<Command<Action>> {
  if screens.current != :bills { return [] }
  bill = state.books.bills[state.open_index else return []]
  var commands: List<Command<Action>> = [
    Command { id: Action.accept, label: "Take the suggestion", keys: "s" },
  ]
  for place, choice in @choices {
    commands.push(Command {
      id: Action.choose(place),
      label: choice_title(bill, choice.timing, choice.day, state.today),
      keys: "{place + 1}",
    })
  }

  commands + [
    Command { id: Action.browse(1), label: "Next bill", keys: "j" },
    Command { id: Action.browse(-1), label: "Previous bill", keys: "k" },
  ]
}

pub fn run(wanted: Action) {
  match wanted {
    :accept => accept()
    :choose(place) => choose(place)
    :browse(step) => deciding.browse(step)
    :add_bill => editing.open(:bill(BillDraft {}))
    :undo => state.undo_last()
    :redo => state.redo_last()
    :help => @shows_help = true
  }
}

pub fn close_help() { @shows_help = false }

fn accept() {
  slot = state.plan.slots[state.open_index else return]
  if slot.bill.verdict is not none or state.plan.is_later(slot) { return }
  choose(
    @choices.find_where(choice => choice.day == slot.day) else panic("the planned day is a choice")
  )
}

fn choose(place: Size) {
  deciding.choose(state.books.bills[state.open_index else return], @choices[place].verdict())
}
