// The page as it would be if it were fitted all at once. Nothing changes until a plan is accepted.
import calls
import icons { Icon }
import router
import widgets/tabs
import ../../share/columns { Entry }
import ../../share/ordering { Ordering }
import ../../share/page_size { Depth }
import ../../share/plan { Outcome, Plan, Planned }
import ../../src/desk { Desk }
import ../../src/fitting { Plans }
import ./desk_column { fit_text }
import ./edition_name { edition_name }
import ./layout { Shell }
import ./notice_sheet { NoticeSheet }
import ./set_notice { DividerLine, SetNotice }

view PlanScreen(id: Text) at "/editions/{id}/plan" in Shell {
  live plans = await Server.fitting.plans(id)
  live desk = @plans.desk
  var ordering = Ordering.a_to_z
  var open_id: Text? = none

  <title>"Fit the page for {edition_name(@desk.date, @desk.is_sample)}"</title>
  <main class="desk plan" style.--columns={@desk.size.columns}>
    <header>
      <hgroup>
        <h1>"Fit the page"</h1>
        <p>{edition_name(@desk.date, @desk.is_sample)}</p>
      </hgroup>
      <a class="button ghost" href="/editions/{id}"><Icon name={icons.arrow_left}/>"Desk"</a>
    </header>
    <tabs.Tabs
      id="orders"
      aria-label="Order"
      items={Ordering.all}
      selected={@ordering}
      on.select={@ordering = value}
    >
      view label(choice) {
        <b>{choice.title}</b>" "<small>{cost(outcome_of(@plans, choice))}</small>
      }
    </tabs.Tabs>
    <tabs.Panel id="orders">
      <Answer
        desk={@desk}
        ordering={@ordering}
        outcome={outcome_of(@plans, @ordering)}
        key={@ordering}
        on.open={@open_id = value}
      />
    </tabs.Panel>
    if @desk.entries.first_where(entry => entry.id == @open_id) is some(entry) {
      <NoticeSheet desk={@desk} entry={entry} key={entry.id} on.close={@open_id = none}/>
    }
  </main>
}

fn outcome_of(plans: Plans, ordering: Ordering) -> Outcome {
  match ordering {
    :a_to_z => copy plans.a_to_z
    :as_arranged => copy plans.as_arranged
  }
}

fn cost(outcome: Outcome) -> Text {
  match outcome {
    :fits(plan) => "{plan.words_lost().with_noun("word", "words")} lost"
    :unapproved(_) => "no plan"
    :too_long(_, _) => "won't fit"
  }
}

// The decision is on the whole outcome, so that a plan which goes and comes back counts as changed.
view Answer(desk: Desk, ordering: Ordering, outcome: Outcome, on.open: Text) {
  live decision = calls.deciding_on(outcome)

  fn accept() {
    await Server.fitting.accept(desk.id, ordering, @decision.seen)
    router.push("/editions/{desk.id}")
  }

  match outcome {
    :fits(plan) => {
      if plan.notices.is_empty() {
        <p class="nothing">"No notices are on the page or waiting."</p>
      } else {
        <div class="verdict">
          <p role="status">{summary(plan, desk.entries)}</p>
          <button class="primary" on.click={await accept()}>"Accept this plan"</button>
        </div>
        <PlannedPage desk={desk} plan={plan} on.open={on.open(value)}/>
      }
    }
    :unapproved(revised) => {
      <div class="no-plan">
        <p role="status">
          "There's no plan while a revision on the page is unapproved. Please review:"
        </p>
        <Named desk={desk} ids={revised} on.open={on.open(value)}/>
      </div>
    }
    :too_long(least_depth, enough_to_leave_out) => {
      <div class="no-plan">
        <p role="status">{shortfall(desk, least_depth)}</p>
        if enough_to_leave_out.is_empty() {
          <p>"Leaving out just one notice wouldn't be enough."</p>
        } else {
          <p>"It would be enough to leave out any one of these:"</p>
          <Named desk={desk} ids={enough_to_leave_out} on.open={on.open(value)}/>
        }
      </div>
    }
  }
}

fn summary(plan: Plan, entries: [Entry]) -> Text {
  words = plan.words_lost().with_noun("word is", "words are")
  approved = plan.notices.count(planned => planned.version.stage is :waiting)
  effect = if plan.is_in_place(entries) {
    "This plan is already in place, so accepting it changes nothing."
  } else {
    "Accepting approves {approved.with_noun("notice", "notices")}."
  }

  "Every column fits, and {words} lost in all. {effect}"
}

fn shortfall(desk: Desk, least_depth: Depth?) -> Text {
  page = "{desk.size.columns.with_noun("column", "columns")} of {desk.size.depth} lines"
  remedy = if least_depth is some(depth) {
    "They would fit in {depth} lines."
  } else {
    "Even 200 lines aren't enough."
  }

  "In this order, the notices won't fit {page}, even with every permitted cut. {remedy}"
}

fn entry_of(desk: Desk, id: Str) -> Entry {
  desk.entries.first_where(entry => entry.id == id) else panic("a plan comes with its notices")
}

view Named(desk: Desk, ids: List<Text>, on.open: Text) {
  <ul class="named">
    for id in ids {
      <li>
        <button class="link" on.click={on.open(id)}>{entry_of(desk, id).wording.heading}</button>
      </li>
    }
  </ul>
}

view PlannedPage(desk: Desk, plan: Plan, on.open: Text) {
  <div class="board">
    for index in 0..plan.size.columns key index {
      <section class="desk-column" id="column-{index + 1}" aria-label="Column {index + 1}">
        <header>
          <h2 class="label">"Column {index + 1}"</h2>
          <p class="fit">{fit_text(plan.spare(index))}</p>
        </header>
        <div>
          for planned in plan.notices.filter(it => it.spot.column == index) key planned.version.id {
            <PlannedNotice
              entry={entry_of(desk, planned.version.id)}
              planned={planned}
              on.open={on.open(planned.version.id)}
            />
          }
        </div>
      </section>
    }
  </div>
  <p class="key">
    <del class="cut">"Struck"</del>
    " words would be cut. Beside a notice are the lines that it would take, and "
    <span class="cut">"the words that it would lose"</span>
    ". Accepting approves those marked “To approve”."
  </p>
}

// It's drawn in full, whatever cuts it has now, since that's where a plan starts from.
view PlannedNotice(entry: Entry, planned: Planned, on.open) {
  trim = planned.spot.trim

  <article class="desk-notice" on.click={on.open()}>
    <DividerLine divider={planned.spot.divider} title={entry.wording.section.title}/>
    <div class="notice-body">
      if planned.version.stage is :waiting { <span class="note to-approve">"To approve"</span> }
      if planned.is_kept_whole { <span class="note whole">"Keep whole"</span> }
      <button class="plain margin-note" aria-label="Open {entry.wording.heading}">
        <span class="count">{trim.lines}</span>
        if trim.words_lost > 0 { <span class="lost cut">"−{trim.words_lost}"</span> }
      </button>
      <SetNotice wording={entry.wording} cuts={0} proposed={trim.cuts} shows_offers/>
    </div>
  </article>
}
