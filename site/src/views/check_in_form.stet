import ../rules/books { Id }
import ../rules/check_in { Answer, CheckInDraft, Question }
import ../rules/days { short_date }
import ../rules/entry { Problem }
import ../rules/money { Usd, dollars }
import ../rules/settling { Item, cash_after, open_items }
import ../state
import ../words { signed_dollars }
import ./form { Field, FieldRow, FormDialog, close_form, show_problem }

pub view CheckInForm(start: CheckInDraft) {
  var draft = start
  var question: Question? = none
  live items = open_items(state.books, state.today)
  live asked = @items.filter(is_asked_about)
  live expected = @items.filter(item => item.is_expected and not is_asked_about(item))
  live early = @items.filter(item => not item.is_expected and not is_asked_about(item))
  live cash = cash_after(state.books, @draft.ticked, state.today)

  fn is_asked_about(item: Item) -> Bool { @question is some(open) and open.is_about(item) }

  fn save(take answer: Answer? = none) {
    (typed, today) = (copy @draft, state.today)
    state.change(books => typed.save(edit books, today, answer: answer)) catch failure {
      return match failure {
        Problem(problem) => show_problem(problem)
        Question(raised) => ask(raised)
      }
    }

    close_form()
  }

  fn ask(raised: Question) {
    @draft.allow_ticks_for(raised)
    @question = raised
    Window.focus("question")
  }

  <FormDialog title="Check in with the bank" save_label="Save balance" on.save={save()}>
    if not @items.is_empty() {
      <p class="muted">
        "Tick what your bank already shows. It then leaves the forecast, so that it isn't counted twice."
      </p>
      <Ticks items={@expected} ticked={edit @draft.ticked}/>
    }
    if not @early.is_empty() {
      <details>
        <summary>
          if @expected.is_empty() {
            "Did anything happen early?"
          } else {
            "Did anything else happen?"
          }
        </summary>
        <Ticks items={@early} ticked={edit @draft.ticked}/>
      </details>
    }
    <FieldRow>
      <Field
        id="balance"
        label="In the bank now ($)"
        text={edit @draft.balance}
        placeholder={dollars(@cash)}
        hint="Leave it blank if {dollars(@cash)} is right."
        on.input={@question = none}
        autofocus
      />
      <Field
        id="cushion"
        label="Cushion ($)"
        text={edit @draft.cushion}
        inputmode="decimal"
        placeholder="None"
        hint="A suggested payment leaves at least this."
      />
    </FieldRow>
    if @question is some(open) {
      answer = open.answer_needed(@cash)
      <HigherBalance
        excess={answer.excess}
        payments={@asked}
        ticked={edit @draft.ticked}
        on.accept={save(answer: answer)}
      />
    }
  </FormDialog>
}

view HigherBalance(excess: Usd, payments: List<Item>, edit ticked: List<Id>, on.accept) {
  <section id="question" class="question" tabindex="-1" aria-label="Why is the balance higher?">
    <p class="excess" role="alert">
      if excess > 0 {
        "That's {dollars(excess)} higher than the balance that follows from your ticks."
      } else {
        "Your ticks now account for that balance."
      }
    </p>
    if excess > 0 {
      <p>
        "A bill or payroll that you've marked paid or ticked may not have left the bank yet. If so, take it off the balance."
      </p>
    }
    if not payments.is_empty() {
      <p>
        "Has any of these payments come in? If so, tick it and save again, or it will count twice."
      </p>
      <Ticks items={payments} ticked={edit @ticked}/>
    }
    <button
      type="button"
      disabled={payments.any(item => @ticked.has(item.id))}
      on.click={on.accept()}
    >
      if payments.is_empty() { "That balance is right" } else { "None of them has come in" }
    </button>
  </section>
}

view Ticks(items: List<Item>, edit ticked: List<Id>) {
  fn tick(id: Id, is_ticked: Bool) {
    @ticked.retain(other => other != id)
    if is_ticked { @ticked.push(id) }
  }

  for item in items {
    <label class="tick">
      <input
        type="checkbox"
        aria-label="{item.title}, {short_date(item.day, state.today)}"
        checked={@ticked.has(item.id)}
        on.change={tick(item.id, checked)}
      />
      <span>"{item.title} " <small class="muted">{short_date(item.day, state.today)}</small></span>
      <span class.success={item.change > 0}>{signed_dollars(item.change)}</span>
    </label>
  }
}
