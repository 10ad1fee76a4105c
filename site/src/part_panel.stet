// The choice of a part of the record.
import ./hour_table { HourTable }
import ./marker
import ./part_words { Scope }
import ./rules/parts { Part }
import ./rules/record { seconds_per_day }
import ./rules/timestamps
import ./session
import ./wording

// From or To, as it's being typed.
data Entry { day: Int = 1, time: Text = "" }

var from = Entry {}
var to = Entry {}
var problem: Text? = none

fn Entry.seconds(self) -> Int? {
  (@day - 1) * seconds_per_day + (try timestamps.parse_minute(@time))
}

fn entry_of(seconds: Int) -> Entry {
  (day, time) = session.sea.record.day_and_time(seconds)
  Entry { day, time: wording.seconds_as_unwrapped_time(time) }
}

// The fields get the whole minutes that would choose this part again.
fn fill_in() {
  (first, past) = session.part.in_minutes()
  (@from, @to) = (entry_of(first), entry_of(past))
  @problem = none
}

task start_over {
  restart on session.changes

  fill_in()
}

fn choose(part: Part) {
  session.set_part(part)
  marker.move_into_part()
  fill_in()
}

fn submit() {
  (some(first), some(past)) = (@from.seconds(), @to.seconds()) else {
    @problem = "Give From and To in hours and whole minutes, such as 8:05, from 0:00 to 24:00."
    return
  }

  part = parts.choose(session.sea.record, first, past) catch refusal {
    @problem = match refusal {
      :not_after if past == 0 => "To has to be after From. The end of the day is 24:00."
      :not_after => "To has to be after From."
      :outside => "That's outside the record, which runs from "
        + "{wording.stretch(session.sea.record, parts.whole(session.sea.record))}."
    }

    return
  }

  choose(part)
}

pub view PartPanel() {
  <section class="panel padded" aria-labelledby="part-title">
    <header>
      <hgroup>
        <h2 id="part-title">"Choose a part " <Scope/></h2>
        <p class="lede">"The habits, the lulls, the sets and the practice all go by it."</p>
      </hgroup>
      <form on.submit={submit()}>
        <Edge name="From" entry={edit @from}/>
        <Edge name="To" entry={edit @to}/>
        <div class="buttons">
          <button>"Show this part"</button>
          <button type="button" on.click={choose(parts.whole(session.sea.record))}>
            "Whole record"
          </button>
        </div>
      </form>
    </header>
    if @problem is some(message) { <p class="alert danger" role="alert">{message}</p> }
    if session.by_hour.size > 1 { <HourTable on.choose={choose(value)}/> }
  </section>
}

// It isn't a field for a time of day, since that may show 0:05 as 12:05 AM, and has no 24:00.
view Edge(name: Str, edit entry: Entry) {
  live days = session.sea.record.day_count()

  <div class="edge-of-part">
    <label>{name} <input autocomplete="off" spellcheck="false" value={edit @entry.time}/></label>
    if @days > 1 {
      <select aria-label="{name} day" value={edit @entry.day}>
        for day in 1..=@days { <option value={day}>"Day {day}"</option> }
      </select>
    }
  </div>
}
