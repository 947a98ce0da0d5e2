// The secretary's list of entries, by class. It prints as a list for the judges' stewards.
import icons { Icon }
import locale
import ../../share/stem { Stage }
import ../../src/entry_book { BookEntry, BookPage }
import ./bloom { BloomIcon }
import ./class_status { CloseAllButton, StatusBadge, StatusButton }
import ./show_layout { ShowLayout }

view EntriesScreen(show_id: Text) at "/shows/{show_id}/entries" in ShowLayout {
  live pages = await Server.entry_book.by_class(show_id)
  live entries = @pages.flat_map(page => page.entries)

  <title>"Entries"</title>
  <header>
    <hgroup>
      <h1>"Entries"</h1><p class="screen-only">"They appear here as they're made."</p>
    </hgroup>
    <div class="row screen-only">
      <CloseAllButton schedule={@pages.map(page => page.class)}/>
      <button on.click={Window.print()}><Icon name={icons.printer}/>"Print"</button>
    </div>
  </header>
  if @pages.is_empty() {
    <p class="empty">"There can't be any entries until you've published a class."</p>
  } else {
    <dl class="stats">
      <div><dt>"Entries"</dt><dd>"{@entries.size}"</dd></div>
      <div><dt>"Growers"</dt><dd>"{Set.of(@entries.map(entry => entry.grower_id)).size}"</dd></div>
      <div>
        <dt>"Classes open"</dt>
        <dd>"{@pages.count(page => page.class.status is :open)} of {@pages.size}"</dd>
      </div>
    </dl>
  }
  for page in @pages key page.class.id { <ClassEntries page={page}/> }
}

view ClassEntries(page: BookPage) {
  live details = page.class.details

  <article class="card class-entries" data-class={@details.number}>
    <div class="row">
      <hgroup>
        <h2>"{@details.number}. {@details.title}"</h2>
        <p>{@details.requirement.summary()}</p>
      </hgroup>
      <div class="row">
        <span class="count muted">
          if page.entries.is_empty() {
            "No entries"
          } else {
            {page.entries.size.with_noun("entry", "entries")}
          }
        </span>
        <StatusBadge status={page.class.status}/>
        <span class="screen-only"><StatusButton class={page.class}/></span>
      </div>
    </div>
    if not page.entries.is_empty() {
      <ul class="list">
        for entry in page.entries {
          <EntryRow entry={entry} stage={@details.requirement.stage}/>
        }
      </ul>
    }
  </article>
}

view EntryRow(entry: BookEntry, stage: Stage) {
  <li>
    <p class="who">
      <strong class="grower">{entry.grower}</strong>
      <small class="muted">{locale.date_time(entry.entered_at)}</small>
    </p>
    <p class="exhibits">
      for exhibit in entry.exhibits key exhibit.variety {
        <span class="exhibit">
          <BloomIcon stage={stage} color={exhibit.color}/>
          if exhibit.count == 1 { {exhibit.variety} } else { "{exhibit.variety} × {exhibit.count}" }
        </span>
      }
    </p>
  </li>
}
