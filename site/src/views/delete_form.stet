// Asks how much of a run to delete.
import ../editing
import ../rules/deletion { Target }
import ../rules/runs { Reach }
import ../state
import ../words { describe_target }
import ./form { FormDialog, ReachField, close_form }

pub view DeleteForm(target: Target) {
  var reach = Reach.just_this

  fn delete() {
    editing.delete_now(target, @reach)
    close_form()
  }

  <FormDialog
    title="Delete {describe_target(target, state.today)}?"
    save_label="Delete"
    on.save={delete()}
  >
    <ReachField legend="It's one of a run. Delete" reach={edit @reach}/>
  </FormDialog>
}
