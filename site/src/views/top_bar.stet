import icons { Icon }
import widgets/tabs
import ../commands
import ../rules/asks { asks }
import ../rules/queue { undecided_count }
import ../screens { Screen }
import ../state

pub view TopBar() {
  <header class="top-bar">
    <h1><Icon name={icons.hourglass}/>"Pay Now or Wait"</h1>
    <tabs.Tabs
      id="screens"
      class="screens"
      aria-label="Screens"
      items={Screen.all}
      selected={screens.current}
      on.select={screens.show(value)}
    >
      view label(screen) { <ScreenLabel screen={screen}/> }
    </tabs.Tabs>
    <div class="tools">
      <Tool
        label="Undo last change"
        icon={icons.undo_2}
        disabled={not state.can_undo}
        on.click={state.undo_last()}
      />
      <Tool
        label="Redo"
        icon={icons.redo_2}
        disabled={not state.can_redo}
        on.click={state.redo_last()}
      />
      <Tool label="How it works" icon={icons.circle_question_mark} on.click={commands.run(:help)}/>
    </div>
  </header>
}

view Tool(label: Str, icon: icons.Drawing, ...button) {
  <button class="ghost icon" aria-label={label} data-tip={label} ...><Icon name={icon}/></button>
}

view ScreenLabel(screen: Screen) {
  live waiting = match screen {
    :bills => undecided_count(state.plan)
    :asks => asks(state.plan).size
    :calendar | :cash => 0
  }

  {screen.title}
  if @waiting > 0 { <span class="badge">{@waiting}</span> }
}
