// What happens when the founder gives a verdict.
import widgets/dialog
import widgets/toasts
import ./rules/asks { record_agreement, record_refusal }
import ./rules/books { Bill, Id, Verdict }
import ./rules/choices { weigh }
import ./rules/plan { Plan }
import ./rules/queue { next_undecided, queue_order, undecided_count }
import ./rules/verdicts { accept_suggestions, give_verdict, moved_suggestions, set_verdict }
import ./state
import ./words { describe_risk, instruction }

// A date that isn't safe can still be chosen, but only on purpose. It's weighed here, so that no
// caller can pass it off as safe.
pub action choose(bill: Bill, verdict: Verdict) {
  skip if running

  shown = copy state.plan
  index = shown.slots.find_where(slot => slot.bill == bill) else return
  if verdict is :pay_on(day) and weigh(shown, index, :other, day).risk is some(risk) {
    is_sure = await dialog.confirm(
      "Pay {bill.title(state.today)} anyway?",
      detail: "As things stand: {describe_risk(risk, state.today)}. Bills with no verdict will be put off to make room, if they can be.",
      accept: "Pay anyway",
      is_destructive: true,
    )
    if not is_sure { return }
  }

  decide(shown, index, verdict)
}

fn decide(before: Plan, index: Size, verdict: Verdict) {
  (id, today) = (before.slots[index].bill.id, state.today)
  if not state.change_days(books => give_verdict(edit books, today, before, id, verdict)) {
    return say_overtaken()
  }

  state.open_bill(next_undecided(state.plan, id))
  if state.books == before.books { return }

  slot = state.plan.slots.first_where(slot => slot.bill.id == id) else return
  state.announce("{instruction(state.plan, slot)}.{knock_on(before)}")
}

fn say_overtaken() {
  toasts.show("The figures changed while you were deciding, so nothing was decided.", kind: :error)
}

// A sentence on the suggestions that have changed since `before`, if any have.
fn knock_on(before: Plan) -> Text {
  moved = moved_suggestions(before, state.plan)
  if moved.is_empty() { return "" }
  if moved.size > 2 { return " That changes {moved.size} other suggestions." }
  " Now suggested: {moved.map(slot => instruction(state.plan, slot)).join(". ")}."
}

// The open bill's place in the queue, counting from 0.
pub live place = queue_order(state.plan).find_where(index => index == state.open_index)

// Opens the bill that's this many places further on, going round at either end.
pub fn browse(step: Int) {
  order = queue_order(state.plan)
  start = @place else return
  state.open_bill(state.books.bills[order[(start + step).floor_mod(order.size)]].id)
}

pub fn reopen(id: Id) {
  state.change(books => set_verdict(edit books, id, none))
  state.open_bill(id)
}

// How many bills have a suggested day to take.
pub live suggestion_count = state.plan.slots.count(slot => slot.is_recommended())

pub fn accept_all() {
  plan = copy state.plan
  taken = @suggestion_count.with_noun("suggestion", "suggestions")
  if not state.change_days(books => accept_suggestions(edit books, plan)) { return say_overtaken() }
  state.open_bill(none)
  left = undecided_count(state.plan).with_noun("bill", "bills")
  state.announce("Took {taken}, and left {left} undecided.")
}

pub fn agreed(bill: Bill) {
  state.change(books => record_agreement(edit books, bill.id))
  state.announce("The date that {bill.title(state.today)} agreed to is now the due date.")
}

pub fn refused(bill: Bill) {
  before = copy state.plan
  state.change(books => record_refusal(edit books, bill.id))
  state.announce("{bill.title(state.today)} is back in the queue, as critical.{knock_on(before)}")
}
