// A dialog that lists the days there are to play.
import time { Date }
import ../days { Day, season_days }
import ../progress { has_gleaners_harvest, medal_of }
import ../today { calendar }
import ./harvest { GleanersMark, MedalMark }
import ./leaflet { Leaflet }
import ./wording { day_text }

pub view Almanac(current: Day, on.close) {
  live dates = calendar()
  live recent_dates =
    List.filled_by(8, days_ago => @dates.today.plus_days(-days_ago)).filter_map(date => date)

  <Leaflet title="Almanac" on.close={on.close()}>
    <h3>"The dry season"</h3>
    <div class="days">
      for day in season_days key day {
        <DayLink
          day={day}
          title={day.chapter().title}
          is_current={day == current}
          on.pick={on.close()}
        />
      }
    </div>
    <h3>"The daily spring"</h3>
    <div class="days">
      for date in @recent_dates key date {
        day = Day.dated(date)
        <DayLink
          day={day}
          title={weekday_text(date, @dates.today)}
          is_current={day == current}
          on.pick={on.close()}
        />
      }
    </div>
  </Leaflet>
}

view DayLink(day: Day, title: Str, is_current: Bool, on.pick) {
  <a class="day" href={day.address()} aria-current={if is_current { "page" }} on.click={on.pick()}>
    <small>{day_text(day)}</small>
    <span class="title">{title}</span>
    <span class="won">
      if medal_of(day) is some(medal) { <MedalMark medal={medal}/> }
      if has_gleaners_harvest(day) { <GleanersMark/> }
    </span>
  </a>
}

const weekdays = ["Monday", "Tuesday", "Wednesday", "Thursday", "Friday", "Saturday", "Sunday"]

fn weekday_text(date: Date, today: Date) -> Text {
  match today.day_number() - date.day_number() {
    0 => "Today"
    7 => "A week ago"
    else => weekdays[date.weekday() - 1]
  }
}
