// The days of the week, as the screens name them and ask for them.
import editing { Draft }
import locale
import ../../share/posting { Weekday }

// As in "Mon".
pub fn short_name(day: Weekday) -> Text { locale.weekday_name(day.number(), short: true) }

pub view WeekdayBoxes(edit chosen: Draft<List<Weekday>>) {
  <fieldset class="weekdays">
    <legend>"On"</legend>
    for day in Weekday.all {
      <label>
        <input type="checkbox" value={day} checked={edit @chosen}/>
        {short_name(day)}
      </label>
    }
  </fieldset>
}
