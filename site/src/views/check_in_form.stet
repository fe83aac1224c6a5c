import ../rules/books { Id }
import ../rules/check_in { CheckInDraft, Item, cash_after, open_items }
import ../rules/days { short_date }
import ../rules/money { dollars }
import ../state
import ../words { signed_dollars }
import ./form { Field, FieldRow, FormDialog, close_form, show_problem }

pub view CheckInForm(start: CheckInDraft) {
  var draft = start
  live items = open_items(state.books, state.today)
  live expected = @items.filter(item => item.is_expected)
  live early = @items.filter(item => not item.is_expected)
  live cash = cash_after(state.books, @draft.ticked, state.today)

  fn save() {
    (typed, today) = (copy @draft, state.today)
    state.change(books => typed.save(edit books, today)) catch problem {
      return show_problem(problem)
    }

    close_form()
  }

  <FormDialog title="Check in with the bank" save_label="Save balance" on.save={save()}>
    if not @items.is_empty() {
      <p class="muted">
        "Tick what your bank already shows. It then leaves the forecast, so that it isn't counted twice."
      </p>
      <Ticks items={@expected} ticked={edit @draft.ticked}/>
    }
    if not @early.is_empty() {
      <details>
        <summary>
          if @expected.is_empty() {
            "Did anything happen early?"
          } else {
            "Did anything else happen?"
          }
        </summary>
        <Ticks items={@early} ticked={edit @draft.ticked}/>
      </details>
    }
    <FieldRow>
      <Field
        id="balance"
        label="In the bank now ($)"
        text={edit @draft.balance}
        placeholder={dollars(@cash)}
        hint="Leave it blank if {dollars(@cash)} is right."
        autofocus
      />
      <Field
        id="cushion"
        label="Cushion ($)"
        text={edit @draft.cushion}
        inputmode="decimal"
        placeholder="None"
        hint="A suggested payment leaves at least this."
      />
    </FieldRow>
  </FormDialog>
}

view Ticks(items: List<Item>, edit ticked: List<Id>) {
  fn tick(id: Id, is_ticked: Bool) {
    @ticked.retain(other => other != id)
    if is_ticked { @ticked.push(id) }
  }

  for item in items {
    <label class="tick">
      <input
        type="checkbox"
        aria-label="{item.title}, {short_date(item.day)}"
        checked={@ticked.has(item.id)}
        on.change={tick(item.id, checked)}
      />
      <span>"{item.title} " <small class="muted">{short_date(item.day)}</small></span>
      <span class.success={item.change > 0}>{signed_dollars(item.change)}</span>
    </label>
  }
}
