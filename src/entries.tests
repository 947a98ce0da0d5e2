import calls { Edit, ExportCall }
import test_tabs { css }
import server/scenarios { becomes_true, kill, start, wait }
import ./choosing
import ./classes { ClassDetails }
import ./main { play }
import ./ranking
import ./stems { VarietyDetails }
import ./helpers/ann { ann_with_two_vases }
import ./helpers/grower { Grower, enter_vase, entering, morning_of, proposed, rank, tags_in }
import ./helpers/office { Office }
import ./helpers/races { each_order, race }

fn entered(grower: Grower) -> List<EnteredVase> { morning_of(grower).entered }

fn entered_numbers(grower: Grower) -> List<List<Int>> {
  entered(grower).map(vase => vase.stems.map(stem => stem.number))
}

test "a grower enters a vase, and withdraws it" with scenarios, test_tabs {
  play(() => {
    tab = ann_with_two_vases(Office()).0.open("")
    tab.click("Enter class 1")
    expect tab.texts(css(".entered h3")) == ["1. Cup 1"] and tags_in(tab, 1) == ["3", "4", "5"]
    expect tab.texts(css(".stats dd")) == ["1", "1", "0", "1"]
    tab.click("Withdraw from class 1")
    tab.click("Withdraw vase")
    expect tab.count(css(".entered")) == 0 and tab.texts(css(".stats dd")) == ["0", "2", "0", "1"]
  })
}

test "a withdrawn vase keeps its stems, and a stale withdrawal doesn't take a newer entry"
    with scenarios {
  play(() => {
    (ann, pair, _) = ann_with_two_vases(Office())
    ann.cut(2, "Pascali")
    ann.client.send(Server.choosing.set_stems(pair, [7, 8]))
    enter_vase(ann, pair)
    ann.discard(6)
    withdrawing = Server.entries.withdraw(Seen.of(entered(ann)[0]))
    ann.client.send(withdrawing)
    expect proposed(ann) == [(2, [7, 8]), (1, [3, 4, 5])]

    wait(1m)
    enter_vase(ann, pair)
    expect ann.client.send(withdrawing) fails e and e.code == "changed_elsewhere"
  })
}

test "replanning leaves an entered vase alone, even for a higher class" with scenarios {
  play(() => {
    (ann, _, trio) = ann_with_two_vases(Office())
    enter_vase(ann, trio)
    ann.regrade(1, :blown)
    expect proposed(ann) == [(2, [])] and entered_numbers(ann) == [[3, 4, 5]]

    ann.client.send(Server.ranking.remove(trio))
    expect proposed(ann) == [(2, [])] and entered_numbers(ann) == [[3, 4, 5]]
  })
}

test "an entered stem can't be regraded, discarded or renamed" with scenarios, test_tabs {
  play(() => {
    (ann, _, trio) = ann_with_two_vases(Office())
    enter_vase(ann, trio)
    tab = ann.open("/roses")
    expect tab.is_disabled("Grade stem 3 blown") and not tab.is_visible("Discard stem 3")
    expect not tab.is_disabled("Grade stem 2 blown")
    (first, second) = ("Entered in class 1", "For class 2")
    expect tab.texts(css(".stem .badge")) == [first, first, "Spare", second, second, first]

    refusal = "Stem 3 is entered in class 1. It can't be changed unless you withdraw that vase."
    expect ann.regrade(3, :blown) fails e and e.message == refusal
    expect tab.is_disabled("Mark stem 3 Fair") and not tab.is_disabled("Mark stem 2 Fair")
    expect ann.mark(3, :fair) fails e and e.message == refusal
    expect ann.discard(3) fails e and e.message == refusal

    // The first would rename stem 3, and the second would respell it.
    change = Edit.of(
      VarietyDetails { name: "Peace", color: :pink },
      VarietyDetails { name: each("War", "PEACE"), color: :pink },
    )
    expect ann.client.send(Server.stems.correct_variety(ann.show_id, 1, change)) fails e
      and e.message == refusal
  })
}

test "an entry that arrives just after its class has closed is refused" with scenarios, test_tabs {
  play(() => {
    office = Office()
    (ann, pair, _) = ann_with_two_vases(office)
    tab = ann.open("")
    tab.set_network(:late_request(2s))
    tab.click("Enter class 2")
    office.set_status(pair, :closed)
    refusal = "The secretary has closed class 2, so your vase wasn't entered."
    expect becomes_true(10s, () => tab.has_text(css("body"), refusal))
    expect entered(ann).is_empty()

    office.set_status(pair, :open)
    enter_vase(ann, pair)
  })
}

test "a vase can't be withdrawn once its class has closed" with scenarios, test_tabs {
  play(() => {
    office = Office()
    (ann, pair, _) = ann_with_two_vases(office)
    enter_vase(ann, pair)
    withdrawing = Server.entries.withdraw(Seen.of(entered(ann)[0]))
    office.set_status(pair, :closed)
    expect ann.client.send(withdrawing) fails e
      and e.message == "The secretary has closed class 2, so your vase stays in it."
    tab = ann.open("")
    expect not tab.is_visible("Withdraw from class 2") and tab.count(css(".missed")) == 0
  })
}

test "only the secretary closes a class, and the show's date passing doesn't" with scenarios {
  play(() => {
    (ann, pair, _) = ann_with_two_vases(Office())
    wait(30h)
    enter_vase(ann, pair)
  })
}

test "a stale, repeated, forged or empty vase is refused" with scenarios {
  play(() => {
    office = Office()
    (ann, pair, trio) = ann_with_two_vases(office)
    stale = entering(ann, pair)
    ann.regrade(1, :full)
    expect ann.client.send(stale) fails e and e.message.contains("has been replanned")
    expect enter_vase(ann, trio) fails e and e.message == "You haven't the stems for class 1."

    bo = Grower("bo", office)
    expect bo.client.send(entering(ann, pair)) fails e and e.message.contains("isn't in your")
    rank(bo, [pair])
    expect bo.client.send(entering(ann, pair)) fails e and e.code == "changed_elsewhere"

    fresh = entering(ann, pair)
    ann.client.send(fresh)
    expect ann.client.send(fresh) fails e and e.message == "You've already entered class 2."
    expect bo.client.send(Server.entries.withdraw(Seen.of(entered(ann)[0]))) fails e
      and e.kind is :not_found
  })
}

test "a class with an entry can be renamed, but not changed or removed" with scenarios {
  play(() => {
    office = Office()
    (ann, pair, trio) = ann_with_two_vases(office)
    enter_vase(ann, pair)
    was = office.class(pair).details
    stricter = ClassDetails { ..was, requirement: office.class(trio).details.requirement }
    expect office.secretary.send(Server.classes.update(pair, Edit.of(was, stricter))) fails e
      and e.message.contains("has entries")
    expect office.remove(pair) fails e and e.message.contains("has entries")

    renamed = ClassDetails { ..was, title: "Shield" }
    _ = office.secretary.send(Server.classes.update(pair, Edit.of(was, renamed)))
    expect entered(ann)[0].class.details.title == "Shield"
  })
}

// Her phone showed stem 1 in the pair, and after a change of ranking, her laptop in the trio.
fn calls_from_two_devices() -> (Grower, List<ExportCall<()>>) {
  (ann, pair, trio) = ann_with_two_vases(Office())
  ann.discard(3)
  on_phone = entering(ann, pair)
  ann.client.send(Server.ranking.move(trio, pair))
  (ann, [on_phone, entering(ann, trio), Server.ranking.move(trio, none)])
}

test "two devices that were each shown a stem in a different vase can't both enter it"
    with scenarios {
  set_time_limit(3m)
  order = each_order(3)
  play(() => {
    (ann, racing) = calls_from_two_devices()
    simulate(only: [], () => {
      replies = race(order, i => ann.client.post_call(racing[i]))
      expect replies.all(reply => reply.status() < 500)
      expect entered(ann).size == replies[..2].count(reply => reply.status() == 200) <= 1
    })
  })
}

test "in every order of those calls, a vase is entered just if it's still the proposed one"
    with scenarios {
  // 0 enters the pair, 1 enters the trio, and 2 ranks the pair first again.
  (order, expected): (List<Int>, List<List<Int>>) = each(
    ([0, 1, 2], [[1, 4, 5]]),
    ([1, 0, 2], [[1, 4, 5]]),
    ([1, 2, 0], [[1, 4, 5]]),
    ([0, 2, 1], []),
    ([2, 0, 1], [[1, 2]]),
    ([2, 1, 0], [[1, 2]]),
  )
  play(() => {
    (ann, racing) = calls_from_two_devices()
    for i in order { expect ann.client.post_call(racing[i]).status() < 500 }
    expect entered_numbers(ann) == expected
  })
}

test "when an entry races a regrade and a discard of its stems, either it or they are refused"
    with scenarios {
  set_time_limit(3m)
  order = each_order(3)
  play(() => {
    (ann, pair, _) = ann_with_two_vases(Office())
    racing = [
      entering(ann, pair),
      Server.stems.regrade(ann.show_id, 1, :blown),
      Server.stems.set_discarded(ann.show_id, 2, true),
    ]

    replies = simulate(only: [], () => race(order, i => ann.client.post_call(racing[i])))
    statuses = replies.map(reply => reply.status())
    grades = ann.stems().filter(stem => stem.number <= 2).map(stem => stem.stage)
    if entered(ann).is_empty() {
      expect statuses == [400, 200, 200] and grades == [:blown]
    } else {
      expect statuses == [200, 400, 400] and grades == [:perfect, :perfect]
      expect entered_numbers(ann) == [[1, 2]]
    }
  })
}

test "an entry is saved once, even if the server crashes or its disk fails" with scenarios {
  play(() => {
    (ann, pair, _) = ann_with_two_vases(Office())
    (same_call, call) = (ann.client.with_header("idempotency-key", "pair"), entering(ann, pair))
    _ = simulate(() => same_call.post_call(call))
    same_call.send(call)
    kill()
    start([])
    expect entered_numbers(ann) == [[1, 2]]
  })
}
