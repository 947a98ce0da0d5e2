// The dialogs in which a secretary adds a show, and corrects one.
import editing { Draft }
import router
import widgets/dialog
import ../../src/shows { ListedShow, ShowDetails }
import ./layout { Field }

pub view NewShowDialog(on.close) {
  var draft = Draft<ShowDetails>.blank()

  <dialog.Dialog aria-label="New show" on.close={on.close()}>
    <form
      edits={edit @draft}
      key={1}
      on.submit={
        id = await Server.shows.add(form)
        router.push("/shows/{id}/schedule")
      }
    >
      <h2>"New show"</h2>
      <ShowFields show={edit @draft} on.cancel={on.close()}/>
    </form>
  </dialog.Dialog>
}

pub view EditShowDialog(show: ListedShow, on.close) {
  var draft = Draft.of(show.details)

  <dialog.Dialog aria-label="Edit show" on.close={on.close()}>
    <form
      edits={edit @draft}
      key={show.id}
      on.submit={
        await Server.shows.update(show.id, form)
        await on.close()
      }
    >
      <h2>"Edit show"</h2>
      <ShowFields show={edit @draft} on.cancel={on.close()}/>
    </form>
  </dialog.Dialog>
}

view ShowFields(edit show: Draft<ShowDetails>, on.cancel) {
  <Field label="Title" value={edit @show.title} required autofocus/>
  <Field label="Date" type="date" value={edit @show.date} required/>
  <Field label="Venue" value={edit @show.venue}/>
  <footer>
    <button type="button" on.click={on.cancel()}>"Cancel"</button>
    <button class="primary">"Save show"</button>
  </footer>
}
