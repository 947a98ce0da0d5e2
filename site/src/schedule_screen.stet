// The secretary's table of a show's classes.
import calls
import fields
import icons { Icon }
import extra/data_table
import widgets/dialog
import widgets/menus
import ../../src/classes { ShownClass }
import ./class_forms { EditClassDialog, NewClassDialog }
import ./class_status { CloseAllButton, PublishAllButton, StatusBadge, StatusButton }
import ./show_layout { ShowLayout }

data Line { id: Text, number: Int, title: Text, calls_for: Text, status: Text }

Line is fields.Fields

fn Line.new(class: ShownClass) -> Line {
  Line {
    id: class.id,
    number: class.details.number,
    title: class.details.title,
    calls_for: class.details.requirement.summary(),
    status: class.status.name,
  }
}

view ScheduleScreen(show_id: Text) at "/shows/{show_id}/schedule" in ShowLayout {
  live schedule = await Server.classes.list(show_id)
  live next_number = (@schedule.last()?.details.number else 0) + 1
  var is_adding = false

  <title>"Schedule"</title>
  <header>
    <hgroup><h1>"Schedule"</h1><p>"Growers see a class once you've published it."</p></hgroup>
    <div class="row">
      <PublishAllButton schedule={@schedule}/>
      <CloseAllButton schedule={@schedule}/>
      <button class="primary" on.click={@is_adding = true}>
        <Icon name={icons.plus}/>"Add a class"
      </button>
    </div>
  </header>
  if @schedule.is_empty() {
    <div class="empty">
      <p>"This show has no classes yet. Add your own, or adapt the ones that most shows have."</p>
      <button on.click={await Server.classes.add_usual(show_id)}>"Draft the usual classes"</button>
    </div>
  } else {
    <ScheduleTable schedule={@schedule}/>
  }
  if @is_adding {
    <NewClassDialog show_id={show_id} next_number={@next_number} on.close={@is_adding = false}/>
  }
}

view ScheduleTable(schedule: List<ShownClass>) {
  live columns = [
    data_table.column("title", "Class", sortable: false, cell_class: "wrap"),
    data_table.column("calls_for", "Calls for"),
    data_table.column("status", "Status"),
    data_table.actions_column("Actions", width: 150),
  ]
  live lines = schedule.map(class => Line(class))
  live table = data_table.table(@lines, line => line.id, @columns, is_paged: false)

  // The dialog isn't drawn in its row, which may be scrolled away, and whose styles it would get.
  var edited_id: Text? = none

  <data_table.Table table={@table} label="Classes">
    view cell(line, field) {
      class = schedule.first_where(it => it.id == line.id) else return
      match field {
        "title" => <strong>"{line.number}. {line.title}"</strong>
        "calls_for" => <span class="calls-for">{line.calls_for}</span>
        "status" => <StatusBadge status={class.status}/>
        else => <ClassActions class={class} on.open_editor={@edited_id = class.id}/>
      }
    }
  </data_table.Table>
  if schedule.first_where(class => class.id == @edited_id) is some(class) {
    <EditClassDialog class={class} key={class.id} on.close={@edited_id = none}/>
  }
}

view ClassActions(class: ShownClass, on.open_editor) {
  live number = class.details.number
  live decision = calls.deciding_on(class)

  action remove() {
    skip if running

    detail = "It will go from every grower's ranking too."
    question = "Remove class {@number}?"
    if await dialog.confirm(question, detail, accept: "Remove class", is_destructive: true) {
      await Server.classes.remove(@decision.seen)
    }
  }

  <div class="row class-actions">
    <StatusButton class={class}/>
    <menus.Menu class="ghost icon small" aria-label="More for class {@number}">
      view label() { <Icon name={icons.ellipsis}/> }
      <menus.MenuItem on.click={on.open_editor()}>"Edit"</menus.MenuItem>
      <menus.MenuItem on.click={remove()}>"Remove"</menus.MenuItem>
    </menus.Menu>
  </div>
}
