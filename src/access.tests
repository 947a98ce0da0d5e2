import calls { Edit }
import server/access_test { Customer }
import server/scenarios { TestClient, anonymous, checkpoint }
import server/two_worlds
import ../share/requirement { Requirement }
import ../share/stem { Stage }
import ./account
import ./choosing
import ./classes { ClassDetails }
import ./main { play }
import ./people
import ./ranking
import ./reset
import ./stems { VarietyDetails }
import ./helpers/accounts { invited, joined, mailed_code, signed_in }
import ./helpers/ann { ann_with_two_vases }
import ./helpers/grower {
  Grower, confirm_notice, enter_vase, entering, keep_vase, let_app_choose, rank, withdraw_vase,
}
import ./helpers/office { Office }

// This fails if a user can see or change what's another's, or use what's only for staff. It finds
// each export by itself. What the app is meant to share is listed here.
test "each route keeps users apart" with scenarios {
  set_time_limit(5m)
  access_test.run(play, set_up_users, [
    :shared("/_calls/account/join"),
    :shared("/_calls/reset/*"),
    :shared("/_calls/shows/list"),
    :shared("/_calls/shows/one"),

    // Every grower may come to every show, and try for every class.
    :shared_input("/_calls/stems/*", "show_id"),
    :shared_input("/_calls/vases/morning", "show_id"),
    :shared_input("/_calls/replanning/*", "show_id"),
    :shared_input("/_calls/choosing/*", "class_id"),
    :shared_input("/_calls/ranking/mine", "show_id"),
    :shared_input("/_calls/ranking/* except /_calls/ranking/mine", "class_id"),
    :shared_input("/_calls/ranking/move", "above"),
  ])
}

// The test above lets a `:shared` route send anything. Each of these plays a scene twice, changing
// only a secret, and fails if any route then sends an outsider something different.
test "neither a rival nor the secretary can tell what a grower has brought or ranked"
    with scenarios {
  set_time_limit(5m)
  two_worlds.run(play, worlds => {
    office = Office()
    (ann, pair, trio) = ann_with_two_vases(office)
    bo = rival(office, [copy pair, copy trio])
    _ = worlds.secretly(owner: ann.client, outsiders: [bo.client, office.secretary], () => {
      ann.cut(2, "Secret Weapon")
      ann.regrade(1, :blown)
      ann.discard(4)
      ann.client.post_call(Server.ranking.remove(trio))
    })

    use_the_rest(bo, pair)
    change_class(office, trio)
  })
}

test "a rival can't tell that a grower has entered" with scenarios {
  set_time_limit(5m)
  two_worlds.run(play, worlds => {
    office = Office()
    (ann, pair, trio) = ann_with_two_vases(office)
    (bo, call) = (rival(office, [copy pair, trio]), entering(ann, pair))
    _ = worlds.secretly(
      owner: ann.client,
      outsiders: [bo.client, anonymous()],
      () => ann.client.post_call(call),
    )
    use_the_rest(bo, pair)
  })
}

test "nobody else can tell a grower's qualities or choices, even from her entries" with scenarios {
  set_time_limit(5m)
  two_worlds.run(play, worlds => {
    office = Office()
    (ann, pair, trio) = ann_with_two_vases(office)
    bo = rival(office, [copy pair, copy trio])
    _ = worlds.secretly(owner: ann.client, outsiders: [bo.client, office.secretary], () => {
      for class_id in [copy pair, copy trio] { keep_vase(ann, class_id) }
      ann.mark(4, :fair)
      ann.client.post_call(Server.stems.set_quality(ann.show_id, 3, :outstanding))
    })

    enter_vase(ann, trio)
    use_the_rest(bo, pair)
    change_class(office, pair)
  })
}

fn rival(office: Office, class_ids: [Text]) -> Grower {
  bo = Grower("bo", office)
  bo.cut(3, "Pascali")
  rank(bo, class_ids)
  bo
}

// Makes the calls that only work with what a grower has been shown, which two_worlds can't make up.
fn use_the_rest(bo: Grower, pair: Str) {
  variety = VarietyDetails { name: "Pascali", color: :pink }
  correction = Edit.of(variety, VarietyDetails { name: "Secret weapon", color: :red })
  _ = bo.client.send(Server.stems.correct_variety(bo.show_id, 1, correction))
  bo.client.send(Server.ranking.move(pair, none))
  bo.client.send(Server.choosing.set_stems(pair, [2, 3]))
  bo.discard(2)
  confirm_notice(bo)
  keep_enter_and_withdraw(bo, pair)

  since = checkpoint()
  bo.client.send(Server.reset.send_link("bo@example.com"))
  bo.client.send(Server.reset.set_password(mailed_code("bo", since), "a-password"))
  bo.client.send(Server.account.sign_in("bo@example.com", "a-password"))
}

fn keep_enter_and_withdraw(grower: Grower, class_id: Str) {
  keep_vase(grower, class_id)
  let_app_choose(grower, class_id)
  enter_vase(grower, class_id)
  withdraw_vase(grower, class_id)
}

fn change_class(office: Office, id: Str, stage: Stage = :perfect) {
  was = office.class(id).details
  requirement = Requirement { stems: 2, stage, mix: :different }
  changed = ClassDetails { ..was, title: "Shield", requirement }
  _ = office.secretary.send(Server.classes.update(id, Edit.of(was, changed)))
}

test "only a secretary can tell what a grower's email address is" with scenarios {
  set_time_limit(5m)
  two_worlds.run(play, worlds => {
    (admin, (bo, _)) = (signed_in("admin"), invited("bo"))
    _ = worlds.secretly_either(
      owner: admin,
      outsiders: [bo, anonymous()],
      () => admin.post_call(Server.people.invite("Ann", "ann@example.com", :grower)),
      () => admin.post_call(Server.people.invite("Ann", "amy@example.com", :grower)),
    )

    office = Office()
    pair = office.publish(1, 1, :bud, :matching)
    change_class(office, pair)
    grower = Grower { client: copy bo, show_id: office.show_id }
    for variety in ["Pascali", "Peace"] { grower.cut(1, variety) }
    rank(grower, [copy pair])
    bo.send(Server.choosing.set_stems(pair, [1, 2]))
    keep_enter_and_withdraw(grower, pair)
  })
}

// List what a lower role may use after `except`, so that a route that's added later is refused too.
const only_for_admins = """
  /_calls/people/* except /_calls/people/list /_calls/people/invite /_calls/people/withdraw
  /_calls/people/set_disabled
  """

// This is called for each of two users, on one server. If the test can't make an export work, it
// prints a line to add here, and a release waits for that.
fn set_up_users(name: Str) -> Customer {
  (user, signed_out, admin) = (joined(name), joined("old-{name}"), signed_in("admin"))
  expect signed_out.post("/_calls/sign_out", "").status() == 204
  ((clerk, _), (leaver, leaver_id)) =
    (invited("clerk-{name}", :secretary), invited("left-{name}", :secretary))
  compete(name, user)
  Customer {
    people: [user],
    staff: [copy admin, copy clerk],  // They may see every user's data.
    staff_only: [
      "/_calls/people/*",
      "/_calls/classes/*",
      "/_calls/entry_book/*",
      "/_calls/shows/* except /_calls/shows/list /_calls/shows/one",
    ],
    refused: [(signed_out, "/_calls/account/my_name"), (clerk, only_for_admins)],
    leavers: [(leaver, admin.new_call(Server.people.set_disabled(leaver_id, true)))],
  }
}

// Does one of everything that a grower can do.
fn compete(name: Str, client: TestClient) {
  office = Office()
  grower = Grower { client: copy client, show_id: office.show_id }
  grower.cut(4, "{name} rose")
  grower.regrade(4, :full)
  grower.mark(4, :outstanding)
  variety = VarietyDetails { name: "{name} rose", color: :pink }
  correction = Edit.of(variety, VarietyDetails { ..variety, color: :red })
  _ = client.send(Server.stems.correct_variety(office.show_id, 1, correction))
  class_ids = [1, 2, 3].map(number => office.publish(number, 1, :perfect, :matching))
  rank(grower, class_ids)
  grower.cut(1, "{name} climber")
  enter_vase(grower, class_ids[0])
  grower.discard(2)
  confirm_notice(grower)
  grower.discard(3)
  client.send(Server.choosing.set_stems(class_ids[1], [5]))
  let_app_choose(grower, class_ids[1])
  keep_vase(grower, class_ids[1])

  pair = office.publish(4, 1, :bud, :matching)
  change_class(office, pair)
  change_class(office, pair, stage: :full)
  grower.cut(1, "{name} shrub", :full)
  rank(grower, [copy pair])
  client.send(Server.choosing.set_stems(pair, [4, 6]))
  office.set_status(class_ids[2], :closed)
}
