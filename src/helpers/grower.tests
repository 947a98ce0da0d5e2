// What a grower does in a scene, and what she's shown.
import calls { Edit, ExportCall, Seen }
import test_tabs { BrowserTab, css }
import server/scenarios { TestClient }
import ../../share/notice { in_brief }
import ../../share/stem { Color, Quality, Stage, Stem, Variety }
import ../choosing
import ../entries
import ../ranking
import ../replanning { Change, Notice }
import ../stems { VarietyDetails }
import ../vases { Morning, Proposal }
import ./accounts { joined, signed_in }
import ./office { Office }

// Someone who has come to a show to compete.
pub data Grower { client: TestClient, show_id: Text }

pub fn Grower.new(name: Str, office: Office) -> Grower {
  Grower { client: joined(name), show_id: office.show_id }
}

pub fn office_of(grower: Grower) -> Office {
  Office { secretary: signed_in("admin"), show_id: grower.show_id }
}

// ## Her stems and her ranking

pub fn Grower.cut(
  self,
  count: Int,
  variety: Variety,
  stage: Stage = :perfect,
  quality: Quality = :good,
) {
  _ = @client.send(Server.stems.add(@show_id, variety, :pink, stage, count, quality: quality))
}

pub fn Grower.regrade(self, number: Int, stage: Stage) {
  @client.send(Server.stems.regrade(@show_id, number, stage))
}

pub fn Grower.mark(self, number: Int, quality: Quality) {
  @client.send(Server.stems.set_quality(@show_id, number, quality))
}

pub fn Grower.discard(self, number: Int) {
  @client.send(Server.stems.set_discarded(@show_id, number, true))
}

// Returns the variety as it was saved.
pub fn Grower.rename(self, number: Int, name: Variety, color: Color) -> VarietyDetails {
  stem = @stems().first_where(it => it.number == number) else panic("it isn't discarded")
  was = VarietyDetails { name: stem.variety, color: stem.color }
  change = Edit.of(was, VarietyDetails { name, color })
  @client.send(Server.stems.correct_variety(@show_id, number, change))
}

pub fn Grower.stems(self) -> List<Stem> {
  @client.send(Server.stems.mine(@show_id)).kept.map(it => it.stem)
}

pub fn rank(grower: Grower, class_ids: [Text]) {
  for id in class_ids { grower.client.send(Server.ranking.add(id)) }
}

// ## Her vases

pub fn morning_of(grower: Grower) -> Morning {
  grower.client.send(Server.vases.morning(grower.show_id))
}

pub fn cards_for(grower: Grower) -> List<Proposal> { morning_of(grower).proposals }

// Each proposed vase's class number, and its stems' numbers.
pub fn proposed(grower: Grower) -> List<(Int, List<Int>)> {
  cards_for(grower).map(it => (Int(it.class.details.number), it.stems.map(stem => stem.number)))
}

// The numbers of the classes whose vases are her choice.
pub fn choices_of(grower: Grower) -> List<Int> {
  cards_for(grower).filter(card => card.is_her_choice).map(card => Int(card.class.details.number))
}

pub fn seen_card(grower: Grower, class_id: Str) -> Seen<Proposal> {
  Seen.of(cards_for(grower).first_where(it => it.class.id == class_id) else panic("it's ranked"))
}

pub fn choose(grower: Grower, class_id: Str, numbers: [Int]) {
  grower.client.send(Server.choosing.set_stems(class_id, numbers))
}

pub fn keep_vase(grower: Grower, class_id: Str) {
  grower.client.send(Server.choosing.keep(seen_card(grower, class_id)))
}

pub fn let_app_choose(grower: Grower, class_id: Str) {
  grower.client.send(Server.choosing.leave_to_app(seen_card(grower, class_id)))
}

// The call that enters the vase which is proposed for this class now.
pub fn entering(grower: Grower, class_id: Str) -> ExportCall<()> {
  Server.entries.enter(seen_card(grower, class_id))
}

pub fn enter_vase(grower: Grower, class_id: Str) { grower.client.send(entering(grower, class_id)) }

pub fn withdraw_vase(grower: Grower, class_id: Str) {
  entry = morning_of(grower).entered.first_where(it => it.class.id == class_id)
  grower.client.send(Server.entries.withdraw(Seen.of(entry else panic("it's entered"))))
}

// ## Her notice

pub fn notice_sent_to(grower: Grower) -> Notice {
  grower.client.send(Server.replanning.notice(grower.show_id))
}

pub fn changes_for(grower: Grower) -> List<Change> { notice_sent_to(grower).changes }

// Each changed vase's class number, and the numbers of the stems to take out and to put in.
pub fn moves_for(grower: Grower) -> List<(Int, List<Int>, List<Int>)> {
  changes_for(grower).map(
    change => (
      Int(change.class.details.number),
      change.take_out.map(stem => stem.number),
      change.put_in.map(stem => stem.number),
    )
  )
}

pub fn is_warned(grower: Grower) -> Bool { notice_sent_to(grower).check is :every_vase }

// The call that confirms the notice as it is now.
pub fn confirming(grower: Grower) -> ExportCall<()> {
  Server.replanning.confirm(grower.show_id, Seen.of(in_brief(notice_sent_to(grower))))
}

pub fn confirm_notice(grower: Grower) { grower.client.send(confirming(grower)) }

// ## Her screens

pub fn Grower.open(self, screen: Str) -> BrowserTab {
  @client.open_tab("/shows/{@show_id}{screen}")
}

pub fn tags_in(tab: BrowserTab, class_number: Int) -> List<Text> {
  tab.texts(css("[data-class='{class_number}'] .tag"))
}

pub fn asked_of(grower: Grower) -> List<Text> { grower.open("").texts(css(".shortfall")) }

// What a class's card says of her choice, or of a finer vase.
pub fn remarks_on(grower: Grower, class_number: Int) -> List<Text> {
  card = "[data-class='{class_number}']"
  grower.open("").texts(css("{card} .finer, {card} .choice"))
}

// The notice's lines, and any sentence that follows them.
pub fn notice_for(grower: Grower) -> List<Text> {
  grower.open("").texts(css(".replanned li, .replanned p"))
}

pub const caution = "You may have made some of these moves already."
