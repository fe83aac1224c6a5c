// What happens when the founder gives a verdict.
import widgets/dialog
import ./rules/books { Bill, Id, Verdict }
import ./rules/choices { Choice }
import ./rules/plan { Slot }
import ./rules/queue { next_undecided }
import ./rules/verdicts { accept_suggestions, moved_suggestions, set_verdict }
import ./state
import ./words { describe_risk, describe_slot }

// A date that isn't safe can still be chosen, but only on purpose.
pub action choose(bill: Bill, choice: Choice) {
  skip if running

  if choice.risk is some(risk) {
    is_sure = await dialog.confirm(
      "Pay {bill.supplier} anyway?",
      detail: "As things stand: {describe_risk(risk)}. Bills with no verdict will be put off to make room, if they can be.",
      accept: "Pay anyway",
      is_destructive: true,
    )
    if not is_sure { return }
  }

  decide(bill.id, choice.verdict())
}

fn decide(id: Id, verdict: Verdict) {
  before = copy state.plan
  state.change(books => set_verdict(edit books, id, verdict))
  state.open_bill(next_undecided(state.books.bills, state.today, id))
  if state.books == before.books { return }

  slot = state.plan.slots.first_where(slot => slot.bill.id == id) else return
  moved = moved_suggestions(before, state.plan)
  knock_on = if moved.is_empty() { "" } else { " Now suggested: {moved.map(outline).join(", ")}." }
  state.announce("{outline(slot)}.{knock_on}")
}

fn outline(slot: Slot) -> Text { "{slot.bill.supplier} ({describe_slot(slot, state.today)})" }

pub fn reopen(id: Id) {
  state.change(books => set_verdict(edit books, id, none))
  state.open_bill(id)
}

pub fn accept_all() {
  plan = copy state.plan
  count = plan.books.bills.count(bill => bill.verdict is none)
  state.change(books => accept_suggestions(edit books, plan))
  state.open_bill(none)
  state.announce("Took {count.with_noun("suggestion", "suggestions")}.")
}
