// The explanations that are in review, those that were sent back, and a table of them all.
import drafts
import locale
import time { Date }
import widgets/tabs
import ../../share/wording { gap_text }
import ../../src/days
import ../../src/inbox { Item }
import ../../src/period { Length }
import ./explanation_card { ExplanationCard }
import ./explanation_table { ExplanationTable }
import ./layout { Shell }
import ./parts { Meter }
import ./reviewing { reviewing }
import ./ticks { BatchButtons, TickBox, ticks_in }

type Tab = in_review | sent_back | everything

view ExplanationsScreen(
  edit tab: Tab = :in_review,
  edit length: Length = 30,
  edit until: Date? = none,
) at "/explanations" in Shell {
  live today = await Server.days.today()
  live waiting = await Server.inbox.current()
  live reviews = reviewing()
  live ticks = ticks_in(@waiting.in_review, @reviews)

  <title>"Explanations"</title>
  <header>
    <hgroup>
      <h1>"Explanations"</h1>
      <p>
        "An explanation counts once a lead has accepted it. To write one, open a gap on its day."
      </p>
    </hgroup>
  </header>
  <drafts.UnsavedDrafts/>
  <tabs.Tabs
    id="explanations"
    aria-label="Explanations"
    items={Tab.all}
    selected={@tab}
    on.select={@tab = value}
  >
    view label(choice) {
      match choice {
        :in_review => "In review ({@waiting.in_review.size})"
        :sent_back => "Sent back to you ({@waiting.sent_back.size})"
        :everything => "All"
      }
    }
  </tabs.Tabs>
  <tabs.Panel id="explanations" class="stack">
    match @tab {
      :in_review => {
        <BatchButtons ticks={@ticks}/>
        <Queue
          items={@waiting.in_review}
          reviews={@reviews}
          ticks={@ticks}
          empty="Nothing is waiting for a lead."
        />
      }
      :sent_back => <Queue
        items={@waiting.sent_back}
        reviews={@reviews}
        ticks={@ticks}
        empty="None of yours needs rewording."
      />
      :everything => <ExplanationTable length={edit @length} until={edit @until} today={@today}/>
    }
  </tabs.Panel>
}

// What's sent back is the person's own, so none of that gets a tick box.
view Queue(items: List<Item>, reviews: reviewing, ticks: ticks_in, empty: Str) {
  if items.is_empty() { <p class="empty">{empty}</p> }
  <ul class="queue" tabindex="-1">
    for item in items {
      <li>
        <GapContext item={item}/>
        <ExplanationCard one={item.explanation} reviews={reviews}>
          <TickBox ticks={ticks} reviews={reviews} one={item.explanation}/>
        </ExplanationCard>
      </li>
    }
  </ul>
}

view GapContext(item: Item) {
  live day = item.explanation.version.day

  <div class="gap-context">
    <a href="/days/{@day}/gaps/{item.explanation.step_id}">{item.explanation.step_title}</a>
    <span class="muted">{locale.date(@day, :full)}</span>
    if item.gap is some(gap) and gap.size != 0 {
      <Meter gap={gap}/>
      <small>"{gap_text(gap.size)}, {gap.unexplained.abs().with_commas()} unexplained"</small>
    }
  </div>
}
