// The first screen lists the society's shows.
import icons { Icon }
import locale
import ../../src/account
import ../../src/shows { ListedShow }
import ./layout { HomeLayout }
import ./show_forms { EditShowDialog, NewShowDialog }

view ShowsScreen() at "/" in HomeLayout {
  live shows = await Server.shows.list()
  live is_secretary = await Server.account.is_secretary()
  var today = locale.local_date(Clock.now())
  var is_adding = false
  live earlier = @shows.filter(show => @today is some(day) and show.details.date < day)
  live coming = @shows.filter(show => not @earlier.has(show))

  <title>"Shows"</title>
  <header>
    <hgroup><h1>"Shows"</h1><p>"Each show has its own classes, stems and entries."</p></hgroup>
    if @is_secretary {
      <button class="primary" on.click={@is_adding = true}>
        <Icon name={icons.plus}/>"New show"
      </button>
    }
  </header>
  if @coming.is_empty() {
    <p class="empty">"No show is coming up. It will be here once a secretary has added it."</p>
  }
  <ul class="shows coming">
    for show in @coming { <ShowCard show={show} may_edit={@is_secretary}/> }
  </ul>
  if not @earlier.is_empty() {
    <section>
      <h2>"Earlier shows"</h2>
      <ul class="shows earlier">
        for show in @earlier.reversed() { <ShowCard show={show} may_edit={@is_secretary}/> }
      </ul>
    </section>
  }
  if @is_adding { <NewShowDialog on.close={@is_adding = false}/> }
}

view ShowCard(show: ListedShow, may_edit: Bool) {
  live details = show.details
  live first_screen: Href = if may_edit { "/shows/{show.id}/schedule" } else { "/shows/{show.id}" }
  var is_editing = false

  <li class="card show">
    <div class="day" aria-hidden="true">
      <small>{locale.date(@details.date, :short_month)}</small>
      "{@details.date.day}"
    </div>
    <div class="about">
      <h3><a href={@first_screen}>{@details.title}</a></h3>
      <p class="muted">{locale.date(@details.date, :full)}</p>
      <p class="muted">{@details.venue}</p>
    </div>
    if may_edit {
      <button class="ghost icon" aria-label="Edit {@details.title}" on.click={@is_editing = true}>
        <Icon name={icons.pencil}/>
      </button>
    }
    if @is_editing {
      <EditShowDialog show={show} on.close={@is_editing = false}/>
    }
  </li>
}
