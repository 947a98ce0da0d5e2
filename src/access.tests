import calls { Edit, Seen }
import server/access_test { Customer }
import server/scenarios { TestClient, anonymous }
import server/two_worlds
import ./account { joined, signed_in }
import ./choosing
import ./classes { ClassDetails, Office }
import ./entries { enter_vase, entering }
import ./main { play }
import ./people { invited }
import ./ranking { rank }
import ./stems { Grower, VarietyDetails }
import ./vases { ann_with_two_vases }
import ./replanning

// This fails if a user can see or change what's another's, or use what's only for staff. It finds
// each export by itself. What the app is meant to share is listed here.
test "each route keeps users apart" with scenarios {
  set_time_limit(5m)
  access_test.run(play, set_up_users, [
    :shared("/_calls/account/join"),
    :shared("/_calls/reset/*"),
    :shared("/_calls/shows/list"),
    :shared("/_calls/shows/one"),

    // Every grower may come to every show, and try for every class.
    :shared_input("/_calls/stems/*", "show_id"),
    :shared_input("/_calls/vases/morning", "show_id"),
    :shared_input("/_calls/replanning/*", "show_id"),
    :shared_input("/_calls/choosing/*", "class_id"),
    :shared_input("/_calls/ranking/mine", "show_id"),
    :shared_input("/_calls/ranking/* except /_calls/ranking/mine", "class_id"),
    :shared_input("/_calls/ranking/move", "above"),
  ])
}

// The test above lets a `:shared` route send anything. Each of these plays a scene twice, changing
// only a secret, and fails if any route then sends an outsider something different.
test "neither a rival nor the secretary can tell what a grower has brought or ranked"
    with scenarios {
  set_time_limit(5m)
  two_worlds.run(play, worlds => {
    office = Office()
    (ann, pair, trio) = ann_with_two_vases(office)
    bo = rival(office, [copy pair, copy trio])
    _ = worlds.secretly(owner: ann.client, outsiders: [bo.client, office.secretary], () => {
      ann.cut(2, "Secret Weapon")
      ann.regrade(1, :blown)
      ann.discard(4)
      ann.client.post_call(Server.ranking.remove(trio))
    })

    use_the_rest(bo, pair)
    was = office.class(trio).details
    _ = office.secretary.send(Server.classes.update(trio, Edit.of(was, ClassDetails {
      ..was,
      title: "Shield",
    })))
  })
}

test "a rival can't tell that a grower has entered" with scenarios {
  set_time_limit(5m)
  two_worlds.run(play, worlds => {
    office = Office()
    (ann, pair, trio) = ann_with_two_vases(office)
    (bo, call) = (rival(office, [copy pair, trio]), entering(ann, pair))
    _ = worlds.secretly(
      owner: ann.client,
      outsiders: [bo.client, anonymous()],
      () => ann.client.post_call(call),
    )
    use_the_rest(bo, pair)
  })
}

fn rival(office: Office, class_ids: [Text]) -> Grower {
  bo = Grower("bo", office)
  bo.cut(3, "Pascali")
  rank(bo, class_ids)
  bo
}

// Makes the calls that only work with what a grower has been shown, which two_worlds can't make up.
fn use_the_rest(bo: Grower, pair: Str) {
  variety = VarietyDetails { name: "Pascali", color: :pink }
  correction = Edit.of(variety, VarietyDetails { name: "Secret weapon", color: :red })
  _ = bo.client.send(Server.stems.correct_variety(bo.show_id, 1, correction))
  bo.client.send(Server.choosing.set_stems(pair, [2, 3]))
  bo.discard(2)
  changes = bo.client.send(Server.replanning.changes(bo.show_id))
  bo.client.send(Server.replanning.confirm(bo.show_id, Seen.of(changes)))
  enter_vase(bo, pair)
  entered = bo.client.send(Server.vases.morning(bo.show_id)).entered
  bo.client.send(Server.entries.withdraw(Seen.of(entered[0])))
}

test "only a secretary can tell what a grower's email address is" with scenarios {
  set_time_limit(5m)
  two_worlds.run(play, worlds => {
    (admin, (bo, _)) = (signed_in("admin"), invited("bo"))
    _ = worlds.secretly_either(
      owner: admin,
      outsiders: [bo, anonymous()],
      () => admin.post_call(Server.people.invite("Ann", "ann@example.com", :grower)),
      () => admin.post_call(Server.people.invite("Ann", "amy@example.com", :grower)),
    )
  })
}

// List what a lower role may use after `except`, so that a route that's added later is refused too.
const only_for_admins = """
  /_calls/people/* except /_calls/people/list /_calls/people/invite /_calls/people/withdraw
  /_calls/people/set_disabled
  """

// This is called for each of two users, on one server. If the test can't make an export work, it
// prints a line to add here, and a release waits for that.
fn set_up_users(name: Str) -> Customer {
  (user, signed_out, admin) = (joined(name), joined("old-{name}"), signed_in("admin"))
  expect signed_out.post("/_calls/sign_out", "").status() == 204
  ((clerk, _), (leaver, leaver_id)) =
    (invited("clerk-{name}", :secretary), invited("left-{name}", :secretary))
  compete(name, user)
  Customer {
    people: [user],
    staff: [copy admin, copy clerk],  // They may see every user's data.
    staff_only: [
      "/_calls/people/*",
      "/_calls/classes/*",
      "/_calls/entry_book/*",
      "/_calls/shows/* except /_calls/shows/list /_calls/shows/one",
    ],
    refused: [(signed_out, "/_calls/account/my_name"), (clerk, only_for_admins)],
    leavers: [(leaver, admin.new_call(Server.people.set_disabled(leaver_id, true)))],
  }
}

// Does one of everything that a grower can do.
fn compete(name: Str, client: TestClient) {
  office = Office()
  grower = Grower { client: copy client, show_id: office.show_id }
  grower.cut(4, "{name} rose")
  grower.regrade(4, :full)
  variety = VarietyDetails { name: "{name} rose", color: :pink }
  correction = Edit.of(variety, VarietyDetails { ..variety, color: :red })
  _ = client.send(Server.stems.correct_variety(office.show_id, 1, correction))
  class_ids = [1, 2, 3].map(number => office.publish(number, 1, :perfect, :matching))
  rank(grower, class_ids)
  grower.cut(1, "{name} climber")
  enter_vase(grower, class_ids[0])
  grower.discard(2)
  changes = client.send(Server.replanning.changes(office.show_id))
  client.send(Server.replanning.confirm(office.show_id, Seen.of(changes)))
  grower.discard(3)
  client.send(Server.choosing.set_stems(class_ids[1], [5]))
}
