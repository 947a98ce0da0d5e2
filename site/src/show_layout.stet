// What one show's screens share.
import icons { Icon }
import locale
import ../../src/account
import ../../src/replanning
import ../../src/shows
import ./layout { Frame, Layout, NavLink }
import ./replan_notice

pub view ShowLayout(show_id: Text, children: view()) at "/shows/{show_id}" in Layout {
  live name = await Server.account.my_name()
  live is_secretary = await Server.account.is_secretary()
  live show = await Server.shows.one(show_id)
  live notice = await Server.replanning.notice(show_id)

  <Frame user_name={@name}>
    view links() {
      <NavLink to="/shows/{show_id}">
        <Icon name={icons.amphora}/>
        "Vases"
        if not replan_notice.is_empty(@notice) {
          <span class="badge warning" title="Replanned">
            if @notice.changes.is_empty() { "!" } else { "{@notice.changes.size}" }
          </span>
        }
      </NavLink>
      <NavLink to="/shows/{show_id}/roses"><Icon name={icons.flower_2}/>"Roses"</NavLink>
      <NavLink to="/shows/{show_id}/classes"><Icon name={icons.list_ordered}/>"Classes"</NavLink>
      if @is_secretary {
        <NavLink to="/shows/{show_id}/schedule">
          <Icon name={icons.clipboard_list}/>"Schedule"
        </NavLink>
        <NavLink to="/shows/{show_id}/entries"><Icon name={icons.award}/>"Entries"</NavLink>
      }
    }
    <p class="breadcrumb muted">
      <a href="/">"Shows"</a>
      " › {@show.title} · {locale.date(@show.date)}"
    </p>
    children()
  </Frame>
}
