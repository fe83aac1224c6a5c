// The dialog and the fields that every form is made of.
import widgets/dialog
import ../editing
import ../rules/entry { Problem }
import ../rules/runs { Reach, Rhythm }

// Only one form is open at a time, and this is what's wrong with it.
var problem: Problem? = none

pub fn show_problem(found: Problem) {
  @problem = found
  Window.focus(found.field)
}

pub fn close_form() {
  @problem = none
  editing.close()
}

// A click outside does nothing, so that a slip doesn't lose what's been typed.
pub view FormDialog(title: Str, save_label: Str, on.save, children: view()) {
  <dialog.AlertDialog class="form-dialog" aria-label={title} on.close={close_form()}>
    <form novalidate on.submit={on.save()} on.input={@problem = none}>
      <h2>{title}</h2>
      children()
      <footer>
        <button type="button" on.click={close_form()}>"Cancel"</button>
        <button class="primary">{save_label}</button>
      </footer>
    </form>
  </dialog.AlertDialog>
}

pub view Field(id: HtmlName, label: Str, edit text: Text, hint: Str = "", ...input) {
  message = if @problem is some(found) and found.field == "{id}" { found.message } else { "" }

  <div class="field">
    <label for={id}>{label}</label>
    <input
      id={id}
      autocomplete="off"
      value={edit @text}
      aria-invalid={not message.is_empty()}
      aria-describedby="{id}-note"
      ...
    />
    <small id="{id}-note">
      if message.is_empty() { {hint} } else { <span class="danger" role="alert">{message}</span> }
    </small>
  </div>
}

// Fields side by side.
pub view FieldRow(children: view()) { <div class="field-row">children()</div> }

// How a new item repeats. `plural` is what several of them are called.
pub view RepeatFields(plural: Str, edit rhythm: Rhythm, edit count: Text) {
  <FieldRow>
    <label class="select-field">
      "Repeats"
      <select value={edit @rhythm}>
        for choice in Rhythm.all { <option value={choice.name}>{choice.label}</option> }
      </select>
    </label>
    <Field
      id="count"
      label="{plural} in all"
      text={edit @count}
      inputmode="numeric"
      disabled={@rhythm == :once}
    />
  </FieldRow>
}

// How much of a run is to be changed or deleted.
pub view ReachField(legend: Str, edit reach: Reach, hint: Str = "") {
  <fieldset class="reach">
    <legend>{legend}</legend>
    for choice in Reach.all {
      <label>
        <input type="radio" name="reach" checked={@reach == choice} on.change={@reach = choice}/>
        {choice.label}
      </label>
    }
    if @reach == :this_and_later and not hint.is_empty() { <small>{hint}</small> }
  </fieldset>
}
