import icons { Icon }

// The Edit and Delete buttons at the end of a row. `name` tells a screen reader which row it is.
pub view RowButtons(name: Str, on.revise, on.delete) {
  <span class="row-buttons">
    <button class="ghost icon small" aria-label="Edit {name}" on.click={on.revise()}>
      <Icon name={icons.pencil}/>
    </button>
    <button class="ghost icon small" aria-label="Delete {name}" on.click={on.delete()}>
      <Icon name={icons.trash_2}/>
    </button>
  </span>
}
