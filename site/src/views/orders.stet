// What the deckhand has been asked to do, and the way to the other jobs of the same kind.
import icons { Icon }
import locale
import time { Date }

import ../deck
import ../log
import ../rules/gale
import ../rules/jobs { Job }
import ../rules/lessons { Lesson, teaching }
import ../rules/timetable { Sailing }
import ../today
import ./medal { Medal }
import ./tide_table { TideTable }

pub view Orders() {
  // On a phone, the button that leads to the next job is a long way below its orders.
  task show_orders {
    restart on deck.job

    Window.scroll_into_view("orders")
  }

  <section id="orders" class="orders">
    if log.is_unreadable {
      <p class="alert warning" role="alert">
        "Your saved log couldn’t be read, so you’re starting afresh."
      </p>
    }
    match deck.job {
      :lesson(lesson) => <LessonOrders chosen={lesson}/>
      :sailing(day, _) => <SailingOrders day={day}/>
      :practice => {
        <h2>"The practice rope"</h2>
        <p>
          "There’s no tide here, and no locker. Tie any letters that you like, such as your name."
        </p>
      }
    }
    if deck.berth is some(berth) {
      <p class="demand">
        "This tide demands a grip of " <strong>"{berth.demand}"</strong> " from "
        <strong>"{berth.gear.rope_length} letters"</strong> " of rope."
        " The bosun’s best is {berth.best_grip}."
        if berth.gale_adds is some(added) { " The gale adds {added}." }
      </p>
    }
  </section>
}

view LessonOrders(chosen: Lesson) {
  <h2>{chosen.title}</h2>
  <div class="segmented" role="group" aria-label="Lessons">
    for lesson in Lesson.all {
      <JobButton job={:lesson(lesson)} label="{Int(lesson) + 1}"/>
    }
  </div>
  <p>{teaching(chosen)}</p>
}

view SailingOrders(day: Date) {
  var shows_table = false

  <div class="heading">
    <hgroup>
      <h2>{gale.conditions_on(day)}</h2>
      <p>{locale.date(day, :full)}</p>
    </hgroup>
    <button class="small" on.click={@shows_table = true}>
      <Icon name={icons.calendar}/>"Tide table"
    </button>
  </div>
  if @shows_table { <TideTable on.close={@shows_table = false}/> }
  if day != today.date {
    <p>
      "This isn’t today’s tide. "
      <button class="link" on.click={deck.take_up(deck.first_sailing_on(today.date))}>
        "Go to today"
      </button>
    </p>
  }
  <div class="segmented" role="group" aria-label="Sailings">
    for sailing in Sailing.all {
      <JobButton job={:sailing(day, sailing)} label={sailing.title}/>
    }
  </div>
}

view JobButton(job: Job, label: Str) {
  <button aria-pressed={job == deck.job} on.click={deck.take_up(job)}>
    {label}
    <Medal outcome={log.entry_for(job).standing()}/>
  </button>
}
