import icons { Icon }
import uploads { FileButton }
import widgets/menus { Menu, MenuItem }
import ../rules/templates
import ../state/editor
import ../state/files
import ../state/history
import ./controls { IconButton }
import ./export_dialog { ExportDialog }
import ./help { HelpDialog }
import ./transport { Transport }

pub view TopBar() {
  var is_exporting = false
  var shows_help = false

  <header class="top-bar">
    <h1><Icon name={icons.audio_lines}/>"Music Under Speech"</h1>
    <Transport/>
    <div class="buttons">
      <IconButton
        class="selection-keys"
        icon={icons.undo_2}
        label="Undo"
        disabled={not history.can_undo}
        on.click={editor.undo()}
      />
      <IconButton
        class="selection-keys"
        icon={icons.redo_2}
        label="Redo"
        disabled={not history.can_redo}
        on.click={editor.redo()}
      />
      <IconButton icon={icons.circle_question_mark} label="Help" on.click={@shows_help = true}/>
      <FileButton
        class="ghost"
        accept=".json"
        multiple={false}
        on.files={for file in value { files.open(file) }}
      >
        "Open"
      </FileButton>
      <ProjectMenu/>
      <button on.click={@is_exporting = true}><Icon name={icons.download}/>"Export"</button>
    </div>
  </header>
  if @shows_help { <HelpDialog on.close={@shows_help = false}/> }
  if @is_exporting { <ExportDialog on.close={@is_exporting = false}/> }
}

view ProjectMenu() {
  <Menu class="ghost">
    view label() { "Project"<Icon name={icons.chevron_down}/> }
    <MenuItem on.click={files.download()}>"Save to a file"</MenuItem>
    <MenuItem on.click={files.start_from(templates.blank())}>"Start a blank project"</MenuItem>
    <MenuItem on.click={files.start_from(templates.example())}>"Load the example"</MenuItem>
  </Menu>
}
