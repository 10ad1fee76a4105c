// How long the lulls last, and how many of them are long enough.
import ./part_words { Scope, no_wave }
import ./session
import ./wording

const seconds_each = 15
const bin_count = 13

pub view Lulls() {
  <section class="panel padded" aria-labelledby="lulls-title">
    <hgroup>
      <h2 id="lulls-title">"The lulls " <Scope/></h2>
      <p class="lede">{summary()}</p>
    </hgroup>
    if not session.part_survey.lulls.is_empty() { <Histogram/> }
  </section>
}

fn summary() -> Text {
  if session.part_waves.is_empty() { return no_wave }
  found = session.part_survey
  longest = found.longest_lull() else return "There are none, since every wave is over your limit."
  need = wording.duration(session.seconds)
  record_lull = "The longest is {wording.length(session.sea.record, longest.length())}."
  spacing =
    found.long_lull_spacing() else return "None lasts the {need} that you need. {record_lull}"
  verb = if found.long_lulls.size == 1 { "lasts" } else { "last" }
  "{found.long_lulls.size.with_commas()} of {found.lulls.size.with_commas()} {verb} the {need} that you need. "
    + "That's one in every {wording.length(session.sea.record, spacing)}, on average. {record_lull}"
}

view Histogram() {
  live bins = session.part_survey.bins(session.sea.record, seconds_each, bin_count)
  live tallest = @bins.map(bin => bin.short + bin.long).max() else 1
  live needed = F64(session.seconds) / F64(seconds_each * bin_count) * 100.0

  <figure>
    <ol class="bins" aria-label="Lulls by length">
      for index, bin in @bins key index {
        is_last = index == bin_count - 1
        span = if is_last {
          "{bin.from} s or more"
        } else {
          "{bin.from} to {bin.from + seconds_each - 1} s"
        }
        <li data-tip="{span}: {(bin.short + bin.long).with_noun("lull", "lulls")}">
          <span class="sr-only">"{span}: "</span>
          <span class="count">{bin.short + bin.long}</span>
          <div class="long" style.height="{share(bin.long, @tallest)}%"></div>
          <div class="short" style.height="{share(bin.short, @tallest)}%"></div>
          if index % 2 == 0 {
            <span class="from" aria-hidden="true">
              "{bin.from}{if is_last { "+" } else { "" }}"
            </span>
          }
        </li>
      }
    </ol>
    <div class="needed" class.late={@needed > 60.0} style.left="{@needed.round_to(2)}%">
      <span>"You need {wording.duration(session.seconds)}"</span>
    </div>
    <figcaption>"Length of lull, in seconds"</figcaption>
  </figure>
}

// The tallest bar leaves room above it for its count and the label of the line.
fn share(count: Int, tallest: Int) -> F64 { (F64(count) / F64(tallest) * 75.0).round_to(2) }
