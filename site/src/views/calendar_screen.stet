// The payment calendar, and what to pay before next week's check-in.
import browser
import icons { Icon }
import ../editing
import ../rules/calendar { Event, calendar_days, events, payments }
import ../rules/days { Day, long_date, short_date, weekday_name }
import ../rules/ical { write_ical }
import ../rules/money { dollars }
import ../screens
import ../state
import ../words { signed_dollars }

pub view CalendarScreen() {
  live all = events(state.plan)
  live days = calendar_days(@all, state.today)
  live decided = payments(state.plan).filter(payment => not payment.is_tentative)

  fn download() {
    Files.download(File([write_ical(@decided, state.today)], "payments.ics"))
  }

  <ComingWeek due={@decided.filter(payment => payment.day < state.today + 7)}/>
  <section class="panel">
    <header>
      <hgroup>
        <h2>"Payment calendar"</h2>
        <p>
          "Each day has its closing balance. A dashed bill is a suggestion that has no verdict yet."
        </p>
      </hgroup>
      <button disabled={@decided.is_empty()} on.click={download()}>
        <Icon name={icons.calendar_arrow_down}/>"Add to my calendar"
      </button>
      <button on.click={Window.print()}><Icon name={icons.printer}/>"Print"</button>
    </header>
    <div class="weekdays" aria-hidden="true">
      for day in @days[..7] { <small>{weekday_name(day)}</small> }
    </div>
    <ol class="days">
      for day in @days {
        <DayCell day={day} events={@all.filter(event => event.day == day)}/>
      }
    </ol>
  </section>
}

view DayCell(day: Day, events: List<Event>) {
  <li
    class="day"
    class.quiet={events.is_empty()}
    class.past={day < state.today}
    class.later={day > state.plan.forecast.last_day() and state.books.plan_ahead != :everything}
    aria-current={if day == state.today { "date" }}
  >
    <header>
      <b><span class="weekday">"{weekday_name(day)}, "</span>{short_date(day, state.today)}</b>
      if state.plan.forecast.covers(day) {
        balance = state.plan.forecast.row_on(day).balance
        <small class="balance" class.danger={balance < 0}>{dollars(balance)}</small>
      }
    </header>
    for event in events { <EventChip entry={event}/> }
  </li>
}

view EventChip(entry: Event) {
  if entry.flow == :bill {
    <button
      class="plain event"
      class.tentative={entry.is_tentative}
      data-flow="bill"
      on.click={screens.show_bill(entry.id)}
    >
      <span>{entry.title}</span><b>{signed_dollars(entry.change)}</b>
    </button>
  } else {
    <p class="event" data-flow={entry.flow}>
      <span>{entry.title}</span><b>{signed_dollars(entry.change)}</b>
    </p>
  }
}

view ComingWeek(due: List<Event>) {
  <section class="panel">
    <header>
      <hgroup>
        <h2>"To pay in the next seven days"</h2>
        <p class="week-total">
          if due.is_empty() {
            "Nothing, by your verdicts so far."
          } else {
            "{dollars(-due.sum(event => event.change))} in all."
          }
        </p>
      </hgroup>
    </header>
    <ul class="entries coming-week">
      for payment in due {
        <li>
          <span class="two-lines">
            <b>{payment.title}</b><small>{long_date(payment.day, state.today)}</small>
          </span>
          <b class="figure">{dollars(-payment.change)}</b>
          <button
            class="small"
            aria-label="Mark {payment.title} paid"
            on.click={editing.mark_paid(payment.id)}
          >
            "Mark paid"
          </button>
        </li>
      }
    </ul>
  </section>
}
