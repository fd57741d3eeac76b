// A lead ticks, rejects and accepts at random while others change the review queue, on the page and
// on a plain model of NOTES.md. The model calls none of the page's code.
import calls { Edit, Seen }
import random
import test_tabs { BrowserTab, css }
import server/scenarios { TestClient, wait }
import ./explain
import ./explanation { Details }
import ./gaps { ShownExplanation }
import ./helpers/actions { accept, gap_at }
import ./helpers/exchange { Exchange }
import ./helpers/screens { box_of_card, ticks }
import ./helpers/settled_day { backlog_since }
import ./helpers/values { february }
import ./main { play }
import ./review

// There's one for each of the backlog's explanations, in the queue's order. An accepted one isn't
// on the screen.
type Card = plain | ticked | rejecting | accepted

const card_count = 4

table Card.letter(self) -> Str {
  :plain     => "o"
  :ticked    => "x"
  :rejecting => "-"
  :accepted  => ""
}

fn change_all(edit cards: List<Card>, from: Card, to: Card) {
  cards = cards.map(card => if card == from { to } else { card })
}

fn saved(viewer: TestClient, at: Int) -> ShownExplanation {
  copy gap_at(viewer, ["1-1", "2-2"][at % 2], day: february(27 + at / 2)).explanations[0]
}

fn position_of(cards: [Card], at: Int) -> Int { cards[..at].count(it => it is not :accepted) }

fn in_card(position: Int, tag: Str, text: Str? = none) -> Text {
  css(".queue > li:nth-child({position + 1}) {tag}", text: text)
}

// Returns whether it was a batch.
fn make_random_move(
  us: Exchange,
  tab: BrowserTab,
  edit cards: List<Card>,
  edit rng: random.Rng,
) -> Bool {
  at = rng.below(card_count)
  (card, position) = (cards[at], position_of(cards, at))
  match rng.below(16) {
    _ if card is :accepted => {
      us.admin.send(Server.review.reopen(Seen.of(saved(us.admin, at).version)))
      cards[at] = :plain
    }
    0..=3 if card is :rejecting => {
      tab.click(in_card(position, "button", text: "Cancel"))
      cards[at] = :plain
    }
    0 | 1 => {
      tab.click(box_of_card(position))
      cards[at] = if card is :ticked { :plain } else { :ticked }
    }
    2..=4 if card is not :rejecting => {
      tab.click(in_card(position, "button", text: "Reject"))
      tab.type(in_card(position, "textarea"), "Reason {at}")
      cards[at] = :rejecting
    }
    4..=7 if cards.has(:plain) => {
      tab.click("Select all")
      change_all(edit cards, :plain, :ticked)
    }
    8..=11 if cards.has(:ticked) => {
      tab.click("Accept {cards.count(it => it is :ticked)} selected")
      change_all(edit cards, :ticked, :accepted)
      return true
    }
    12 => {
      accept(us.admin, saved(us.admin, at).version)
      cards[at] = :accepted
    }
    13 => {
      tab.click("All")
      tab.click("In review ({position_of(cards, card_count)})")
      change_all(edit cards, :rejecting, :plain)
    }
    14 => {
      tab.click("Overview")
      tab.back()
      for from in [Card.rejecting, Card.ticked] { change_all(edit cards, from, :plain) }
    }
    else => {
      one = saved(us.bo, at)
      change = Edit.of(one.details, Details { ..one.details, note: "{one.details.note} More." })
      _ = us.bo.send(Server.explain.revise(Seen.of(one.version), change))
      if card is :ticked { cards[at] = :plain }
    }
  }

  false
}

test "a batch has just what's ticked, and never what's being rejected" with scenarios, test_tabs {
  set_time_limit(2m)
  var rng = random.new(each(1..=4))
  play(() => {
    us = backlog_since(27)
    tab = us.lena.open_tab("/explanations")
    var cards = List.filled(card_count, Card.plain), batches_beside_forms = 0
    for _ in 0..75 {
      is_batch = make_random_move(us, tab, edit cards, edit rng)
      if is_batch and cards.has(:rejecting) { batches_beside_forms += 1 }
      wait(5s)
      expect ticks(tab) == cards.map(it => it.letter()).join("")
      for at, card in cards {
        expect (saved(us.bo, at).status is :accepted) == (card is :accepted)
        if card is :rejecting {
          expect tab.value(in_card(position_of(cards, at), "textarea")) == "Reason {at}"
        }
      }
    }

    // Otherwise the run would say little about the two together.
    expect batches_beside_forms > 0
  })
}
