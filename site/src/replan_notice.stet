// Tells a grower which stems to move.
import calls
import icons { Icon }
import locale
import ../../share/notice { in_brief }
import ../../share/stem { Stem }
import ../../src/replanning { Change, Notice }
import ./quality_mark { in_words }

pub fn is_empty(notice: Notice) -> Bool { notice.changes.is_empty() and notice.check is :nothing }

pub view ReplanNotice(show_id: Text, notice: Notice) {
  live decision = calls.deciding_on(in_brief(notice))

  <div class="alert warning replanned" role="status">
    <Icon name={icons.shuffle}/>
    <div class="stack" style.--gap=".5rem">
      <strong>"Your vases have been replanned"</strong>
      if not notice.changes.is_empty() {
        <ul>
          for change in notice.changes key change.class.id {
            <li><b>"Class {change.class.details.number}: "</b>"{instruction(change)}."</li>
          }
        </ul>
      }
      if notice.changes.any(change => change.may_be_begun) {
        <p>"You may have made some of these moves already."</p>
      }
      match notice.check {
        :nothing => {}
        :every_vase => <p>
          "The classes changed more than once, so check every vase against its card."
        </p>
        :reopened(numbers) => for number in numbers {
          <p>
            "Class {number} was closed when you checked your vases, so check it against its card."
          </p>
        }
      }
      <div>
        <button on.click={await Server.replanning.confirm(show_id, @decision.seen)}>
          "I've moved them"
        </button>
      </div>
    </div>
  </div>
}

fn instruction(change: Change) -> Text {
  (take_out, put_in) = ("take out {names(change.take_out)}", "put in {names(change.put_in)}")
  if not change.is_left { return "this can't be filled now, so {take_out}" }
  if change.put_in.is_empty() { return take_out }
  if change.take_out.is_empty() { return put_in }
  "{take_out}, and {put_in}"
}

fn names(stems: [Stem]) -> Text {
  locale.list(stems.map(stem => "{stem.variety} #{stem.number}{in_words(stem.quality)}"))
}
