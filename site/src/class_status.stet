// A class's status, and the secretary's buttons that change it.
import calls
import widgets/dialog
import ../../src/classes { ShownClass, Status }

pub view StatusBadge(status: Status) {
  match status {
    :draft => <span class="badge warning">"Draft"</span>
    :open => <span class="badge success">"Open"</span>
    :closed => <span class="badge">"Closed"</span>
  }
}

table next_step(status: Status) -> (Str, Status) {
  :draft  => ("Publish", :open)
  :open   => ("Close", :closed)
  :closed => ("Reopen", :open)
}

pub view StatusButton(class: ShownClass) {
  live decision = calls.deciding_on([class].list())

  (verb, status) = next_step(class.status)

  <button
    class="small"
    aria-label="{verb} class {class.details.number}"
    on.click={await Server.classes.set_status(@decision.seen, status)}
  >
    {verb}
  </button>
}

pub view PublishAllButton(schedule: List<ShownClass>) {
  live drafts = schedule.filter(class => class.status is :draft)
  live decision = calls.deciding_on(@drafts)

  if not @drafts.is_empty() {
    <button on.click={await Server.classes.set_status(@decision.seen, :open)}>
      "Publish {@drafts.size.with_noun("draft", "drafts")}"
    </button>
  }
}

pub view CloseAllButton(schedule: List<ShownClass>) {
  live open = schedule.filter(class => class.status is :open)
  live decision = calls.deciding_on(@open)

  action close_all() {
    skip if running

    detail = "Nobody can enter or withdraw a vase until you reopen its class."
    accept = "Close {@open.size.with_noun("class", "classes")}"
    if await dialog.confirm("Close every open class?", detail, accept: accept) {
      await Server.classes.set_status(@decision.seen, :closed)
    }
  }

  if not @open.is_empty() { <button on.click={close_all()}>"Close all"</button> }
}
