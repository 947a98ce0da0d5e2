// A grower picks the classes that she cares about, and drags them into order.
import icons { Icon }
import extra/sortable { Sortable }
import ../../src/classes { ShownClass }
import ../../src/ranking
import ./class_status { StatusBadge }
import ./show_layout { ShowLayout }

view RankingScreen(show_id: Text) at "/shows/{show_id}/classes" in ShowLayout {
  live mine = await Server.ranking.mine(show_id)

  <title>"Classes"</title>
  <header>
    <hgroup>
      <h1>"Classes"</h1>
      <p>"When there aren't enough stems to go round, your higher classes get them."</p>
    </hgroup>
  </header>
  <div class="columns">
    <section class="ranked">
      <h2>"Your ranking"</h2>
      if @mine.ranked.is_empty() {
        <p class="empty">
          "Add the classes that you'd like to enter, and then drag the dearest to the top."
        </p>
      } else {
        <RankedClasses saved={@mine.ranked}/>
      }
    </section>
    <section class="others">
      <h2>"On the schedule"</h2>
      if @mine.others.is_empty() {
        <p class="empty">
          if @mine.ranked.is_empty() {
            "The secretary hasn't published any classes yet."
          } else {
            "You've ranked every class."
          }
        </p>
      }
      <ul class="list">
        for class in @mine.others { <OtherClass class={class}/> }
      </ul>
    </section>
  </div>
}

view RankedClasses(saved: List<ShownClass>) {
  // A row stays where it was dropped while the move is being saved.
  live shown = {
    var order = copy saved
    for call in Server.ranking.move.pending {
      move(edit order, call.args.class_id, call.args.above)
    }

    order
  }

  <Sortable
    items={@shown}
    id={class => class.id}
    name={class => class.details.title}
    label="Your ranking"
    on.move={Server.ranking.move(value.id, value.before)}
  >
    view row(class) {
      <div class="ranked-row">
        <span class="rank">{ordinal((@shown.find(class) else 0) + 1)}</span>
        <ClassText class={class}/>
        if class.status is :closed { <StatusBadge status={class.status}/> }
        <button
          class="ghost icon"
          aria-label="Drop class {class.details.number}"
          on.click={await Server.ranking.remove(class.id)}
        >
          <Icon name={icons.x}/>
        </button>
      </div>
    }
  </Sortable>
}

fn move(edit order: List<ShownClass>, class_id: Str, above: Text?) {
  moved = order.remove(order.find_where(class => class.id == class_id) else return)
  order.insert(order.find_where(class => class.id == above) else order.size, moved)
}

fn ordinal(number: Int) -> Text {
  if 11 <= number % 100 <= 13 { return "{number}th" }
  match number % 10 {
    1 => "{number}st"
    2 => "{number}nd"
    3 => "{number}rd"
    else => "{number}th"
  }
}

view OtherClass(class: ShownClass) {
  <li>
    <ClassText class={class}/>
    if class.status is :closed {
      <StatusBadge status={class.status}/>
    } else {
      <button
        class="small"
        aria-label="Rank class {class.details.number}"
        on.click={await Server.ranking.add(class.id)}
      >
        <Icon name={icons.plus}/>
        "Add"
      </button>
    }
  </li>
}

view ClassText(class: ShownClass) {
  <div class="class-text">
    <strong>"{class.details.number}. {class.details.title}"</strong>
    <small class="muted">{class.details.requirement.summary()}</small>
  </div>
}
