# Wave Sets and Lulls

A web page for teaching kayakers to wait for a lull before paddling out through surf. It takes hours
of sea surface heights, removes the tide, cuts out the individual waves and groups the big ones into
sets. It runs in the browser, with no server.

It's written in Stet, whose pages are experimental, and has only been tried in Chromium.

    stet run --watch    # serves it at http://127.0.0.1:8080
    stet release        # writes the site to site/dist

## Using it

1. Choose one of four simulated mornings, or **Paste a record** of your own.
2. Set the **manageable height** and the **time to get clear**. These two are kept for the next visit.
3. Click or drag on either chart to drop the launch marker, and see the waves that it meets. On the
   close-up, the arrow keys move it a second, Shift ten, and Page Up and Page Down a minute.
   Each press is rounded up to whole readings, so at some rates an arrow key moves it well over a second.
   **Paddle out** plays the launch.
4. See the sea **hour by hour**, and press an hour, or give **From** and **To**, to teach from that part.
5. Below that, compare six habits of waiting, and see how long the lulls and sets last.
6. **Practise launching** hides the future, lets a client call the moment, and then shows what each
   habit would have done. It keeps to the longest unbroken stretches: if any round has 10 minutes to watch
   with nothing missing, only such rounds are dealt (or else those with 5, 2 or 1), so they may not be typical.

A record has a height on each line, or a time and a height, in metres, centimetres or feet. Times are
seconds, `07:30:12.5` or `2026-07-01 07:30:12.5`. It can have 0.5 to 50 readings a second, and 400,000
in all. Beside a tab or a semicolon, a comma is a decimal mark, and never separates thousands. The record
is forgotten when the page is reloaded. A first column of row numbers is taken for seconds, whatever
**Readings per second** says, so take it out first.

While a message about a file is showing, **Find the waves** tries that file again, with the unit and rate now
chosen. Changing the text or closing the dialog goes back to the text. The line of facts about your own record
names the unit that it was read in.

Times may be rounded or cut short, if **readings are at least 2½ times as far apart as the last digit is
worth**. So tenths will do for up to 4 readings a second, and hundredths for up to 40. Such times give gaps
in the same places as exact ones, and one lost reading is still a gap. The rate is taken to be the plainest that
fits them, such as 4 a second and not 3.9997. Zeros that end every time don't count as digits, and tenths
that are all even count as fifths.

If every step between times is a whole multiple of the shortest, and a dozen are that short, then every
lost reading is a gap, even if most are lost. Where that step is all that the last digit is worth, the dozen
have to be in a row. In any other record, most steps have to be of one reading, or it may be refused or
taken for a slower gauge's.

Times may wobble, but the rate has to be steady. A record is refused if any stretch without a gap would be
shown as longer or shorter than its times say, by more than a second and a hundredth of its length. A
rate that comes out within a thousandth past 0.5 or 50 a second is taken to be that limit, if that keeps time.

**Each row is shown within 5 s of its own time,** counting from the first row. The page's clock counts readings
at one steady rate, so if a row after a jump in the times would be more than a second out, the gap is made
longer or shorter to put it right. A gap also makes room for any drift that follows it. No gap is ever added or
closed, and if that isn't enough, the record is refused as speeding up or slowing down. The clock starts at the
first row's whole second, or at 0:00:00 if the times are in seconds.

Outages of 10 s or more don't get a record refused, however many there are. If the rate from all of the times
doesn't fit, the rate of the longest stretch between outages is tried. Outages do count towards the 400,000
readings. One of 12 hours or more that passes midnight needs dates, since a time of day alone would seem to
have gone back.

Coarser times can't tell rounding from a lost reading, so they have to be exact, as whole seconds are at
one reading a second. A longer step among them is a gap. They're refused as uneven or too coarse if they
slip a dozen times and never keep step for a dozen readings, or if a dozen of them repeat.

## Parts and hours

From and To are whole minutes on the page's clock, such as `8:03`, with a day if the record passes midnight.
`24:00` is the end of a day. The part includes From and leaves out To, and is trimmed to the record. If To
isn't after From, or no reading is between them, the page says why and keeps the part as it was. **Whole
record** goes back, and so does any change of record. A change of setting doesn't. The record is taken to end
no later than the minute of its last reading does, so one whose last reading is at 23:59:59 runs to 24:00.

- The tide, the waves and the arrivals come from the whole record. A wave belongs to the part in which it
  begins, and a try to the part in which it arrives. The try ends as in the whole record, even past To.
- The sets, lulls, rates and histogram are from the part's waves alone, so an edge can shorten a set or a
  lull. If it has no complete wave, they say just that. The habits' table and the advice are from its tries.
  Warnings about gaps go by the whole record.
- Rounds of practice begin within the part, and may run past it.
- The overview dims the rest. Choosing a part moves the marker to its start, if it was outside. The marker
  still goes anywhere, and both charts still show whole sets and lulls.
- The table has a row for each clock hour that the record touches, and is left out if there's only one. Each
  figure is what choosing that hour gives.
- The advice adds that **the sea changes** if just going's percentages differ by 40 points or more, among
  the rows that lie within the part, have advice, and span at least 30 minutes of the record. It names the
  best and the worst, and a tie goes to the earlier hour.

If the record passes midnight, the launch's heading and the sets' table give the day with the time.

## Waiting for a big set

**Wait for a big set** goes behind the first small wave after a big set. A set is big if one of its waves is
higher than the sea's size, and exactly as high isn't enough. Only whole waves since the arrival count
towards the set. The habit has the same arrivals as the others, gives up after the same 10 minutes, and is
unknown for the same reasons.

- **The sea's size** is the average height of the highest third of the waves **that have passed so far**,
  from the record's first wave up to the small one that she would go behind. The third is rounded up to a
  whole number of waves, and the average down to the millimetre. It doesn't start afresh at an arrival, a
  part or a gap.
- It leaves out the waves still to come, since no habit may use them. So it can differ from the whole
  record's figure at the foot of the page. In a record's first minutes it rests on few waves, and it lags
  behind a sea that's building or dying down.
- If the habit ties with an older one in both percentage and wait, as the table shows them, the advice
  names the older one.

## The rules, and what's proved

`stet prove` proves these for every record and setting. They're in site/src/rules. That nothing crashes is
only tested.

Every time and length below is by the page's own clock, which counts readings at one steady rate from the first.

- **In any record that opens, each row is within 5 s of its own time on that clock,** counting from the first
  row. The page then shows the clock in whole seconds, rounded down. (pasted.stet, faithful.stet)
  - At the rate that's tried, the rows are placed whenever any lengths of the gaps would put them all on
    time. (placing.stet)
  - *It's only tested* that outages don't get a steady gauge refused, that a gap keeps its step's length
    unless the clock needs otherwise, and that the clock starts at the first row's time.
- **Each complete wave runs from one upward crossing of the mean level by the steadied water to the next,
  and is counted once.** None is left out, none overlaps another, and none has a missing reading. Its
  height is its highest reading less its lowest, once the tide is gone. A slow gauge can miss the true crest.
  (waves.stet, sea.stet)
  - The steadied water is the mean of the readings within a quarter of a second on each side, itself
    included, to the nearest millimetre. At every rate, a reading up to 0.2525 s away counts as within it.
    Missing readings are left out, and stay missing. If readings are further apart than that, it's just the
    readings. (sea.stet)
  - The mean level is found by averaging the readings within 90 seconds on each side, to the nearest
    millimetre, and then averaging those means in the same way. Missing readings are left out. (tide.stet,
    sea.stet)
  - *It's only tested* that the mean level follows a tide well, and that 3 cm of noise splits no ten-second
    wave of 0.7 to 3 m, from 4 readings a second up, even if the times wobble by a few milliseconds.
    **Stronger or slower noise can still split a big wave into small ones, and noise adds to heights.**
- **A lull contains no wave above the limit and no missing data.** Every wave is in exactly one set or
  lull, each of those is as long as it can be, and taking the tide away never fills a gap. (spells.stet,
  tide.stet)
  - The record ends at the last row that has a height. Up to there, it has every row, in order. The gaps are
    exactly the steps of one and a half readings or more, the rows with no usable height, and any 10 seconds
    or more of the very same reading. (pasted.stet, faithful.stet)
  - So a lull is an unbroken run of the pasted rows. Each has a height, and if they have times, no step
    between them is as much as one and a half readings long. Its length is within a second and a hundredth
    of what those times say. (unbroken.stet, spacing.stet)
  - If the rate is found correctly, times that are rounded within the limit above neither make a gap nor
    hide one. (spacing.stet)
  - In a single column, no line between the first reading and the last is skipped. (rows.stet)
  - A single column of good heights, within the limits above, is always read, and at the rate that's given.
    The page still turns it away if it has no complete wave. (pasted.stet)
  - *It's only tested* that each line's time and height are read correctly, that the words and codes for a
    missing height are recognised, that the right rate is found, and that good times aren't refused.
- **A habit decides using only waves that have already passed.** If two seas have the same waves up to
  some moment, and a habit has gone by then in one, it went at the same time in the other. Each habit
  follows its own rule, and goes at the first moment that the rule allows. (habits.stet)
  - The sea's size, as each wave ends, is the average of the highest third of the record's waves up to that
    one, rounded as above. Only waiting for a big set takes any notice of it. (sea_size.stet, habits.stet)
  - From the same arrival, **Wait for a big set** never goes sooner than **Go after a set**, and never goes
    if that one doesn't. (trial.stet)
  - The mean level may draw on the next three minutes, and no further, and the steadied water on the next
    quarter of a second. No reading more than three minutes ahead can change a decision. (foresight.stet)
  - *The proof leaves out* reading the pasted text, which looks further ahead. It takes up to 10 seconds more
    to tell that a reading was stuck, and the rate is found from all of the times.
- **A launch** is called caught exactly when it meets a complete wave above the limit, and the first such
  wave is the one that's blamed. It's clear exactly when it meets none, and complete waves cover all of its
  time. Any launch that fits inside a lull is clear. A lull is long enough exactly when its length in whole
  seconds is at least the time that's needed. (launch.stet, survey.stet, record.stet)
- **The scores** give every habit the same settings and the same tries. A try is someone arriving, and there's
  one every 10 seconds. Each is counted once, by how it ends: clear, caught, gave up or unknown. The
  percentage and the average wait are out of those that were clear or caught, so 100% means that none is
  known to have been caught. (trial.stet, comparison.stet)
- **The advice** names the habit with the highest whole percentage. (comparison.stet, advice.stet)
  - A habit is passed over unless its clear and caught launches outnumber the times that it gave up, and
    are at least a quarter of its tries. If any such habit scores higher, one of them is mentioned, with the
    true reason. If both reasons hold, the one that's given is that it gives up.
  - A tie goes to the shorter wait, even by a fraction of a second. But waiting for a big set loses to any
    other habit with the same percentage and the same wait in whole seconds.
  - It says to stay ashore exactly when the best habit is under 50%, for the whole record, a part or an
    hour. Otherwise it says to wait if the best habit beats just going, and to just go if it doesn't.
  - So **it never advises going or waiting when more of that habit's launches are caught than clear.** Half
    of them still may be, so such advice doesn't mean that it's safe.
  - *It's only tested* that an hour's row then says "Stay ashore", and that unless the best habit has 0%, the
    full advice goes on to name it, with its percentage and just going's.
  - **There's no advice, not even to stay ashore, exactly when more than a quarter of just going's tries
    are unknown,** or there are no tries. The page then says how many, and the table's figures stay. Tries
    that run off the record's ends count too, so this can happen to a short record with no gap. A part or
    an hour that's just the record's last few seconds may have no tries, but the whole record has some.
  - Each percentage, and the count of unknown tries that goes with it, is that habit's own.
  - *It's only tested* that the page gives that count beside each percentage in the advice whenever the
    record has a gap, and that it then says that the gaps may hide some, if no wave is over the limit.
- **A part** has exactly the readings from From up to To, missing ones included, and is refused exactly when
  there are none. Its waves are exactly the record's waves that begin in it, with their heights unchanged,
  and its tries are those that arrive in it, each ending as it does in the whole record. The whole record has
  every wave and every try. (parts.stet, comparison.stet)
  - What's filled in as From and To is always a whole minute from 0:00 to 24:00 on one of the record's days,
    and chooses the same readings again. *It's only tested* that it's written in the fields and read back
    correctly. (parts.stet)
  - A launch that fits inside one of a part's lulls is clear of all the record's waves. (parts.stet)
  - Every round of practice begins in the part. If there's none, then nobody who arrives in it has a minute
    to watch and the time to get clear, with nothing missing. (rounds.stet)
- **Every wave and every try is in exactly one hour.** The hours' counts of waves add up to the whole
  record's, and so does each count of each habit. The rows are the clock's hours that the record touches,
  in order, and each figure is what choosing that hour gives. (hours.stet, adding_up.stet)
- **The sea is found to change** exactly when just going differs by 40 points or more between two of the
  hours that count, as "Parts and hours" gives them. The best and the worst of them are named, each with its
  own figure, and a tie goes to the earlier. (change.stet)
  - *It's only tested* that the page adds this just when the part has advice.

**These are only tested, too:** the simulator; the count of waves over the limit; the rates, averages and
histogram of the waves, sets and lulls; the game of practice; reading From and To; where the marker goes;
that the page applies the rules with your settings and your part; and all that's drawn or written on it. The
page tests paste a record whose answers were worked out separately, and read the figures and drawings back.

**Checked at run time:** the ranges of the settings, the limits on a record's size and rate, and any index
or sum that the compiler couldn't prove safe.

## Where the brief was silent

- A big wave is one above the manageable height, and one of exactly that height is manageable. A set
  is any unbroken run of big waves, even just one.
- Every crossing by the steadied water counts, so a ripple at the mean level that survives the steadying
  is a wave of its own. **So short chop on a long swell can split a big wave into small ones,** even with a
  perfect gauge.
- A wave counts against a launch if she's out for any part of it, and she's taken to be at the gauge
  throughout.
- The incomplete waves at each end of the record and beside a gap are treated as missing data. A
  launch that runs into them is unknown, unless it also meets a big wave. **An incomplete wave isn't
  counted as big, even if what was read of it is already over the limit.**
- Missing data is a blank, a word such as NaN, a spreadsheet's error such as `#N/A` or `#####`, -999,
  a height of 99 m (or 99 ft) or more, a jump in the times, or 10 seconds of the very same reading,
  which is taken for a stuck gauge. If that leaves nothing, and some height other than -999 was too
  large, the message says to check the unit.
- **A shorter stick, or one whose last digit flickers, isn't caught.** Water so calm that a coarse gauge
  reads the same for 10 seconds is taken for a gap.
- **A gauge that runs out of range isn't noticed,** unless it reads the same for 10 seconds, so crests or
  troughs that are cut off can make big waves look small.
- A line that begins with `#` is a comment above the readings, or among readings that have times. Within
  a single column it's a missing reading, since nothing there shows whether it stands for one.
- If two times in a row each have a zone, such as `-07:00`, a change in it isn't a jump. The page's
  clock stays in the zone of the first reading.
- Each habit is tried from an arrival every 10 seconds. Apart from the sea's size, it sees only whole waves
  since then, and gives up after 10 minutes. Its score is out of the launches whose end is known. When it's
  said to give up at least half the time, that leaves out the unknown tries too.
- An hour's span of the record includes its gaps. Its highest wave is the highest of all that begin in it.
- The figures about waves at the foot of the page are always the whole record's.
- Rounding leans to caution: heights are rounded up, and lulls and scores down.

## The code

site/src/rules has the rules, with no vars or views. session.stet, marker.stet, replay.stet and
game.stet have the state, chart/ has the drawings, and the other files each draw one piece of the page.

It uses Stet's look, data_table, dialog, uploads, tooltips and icons. It leaves out zoomable and
gestures, since they pan and scale a picture both ways, and here a drag places the marker and only
time is zoomed. It leaves out shortcuts, since its only keys belong to the focused marker, and toasts,
since a mistake in a record is shown beside the text. It leaves out range_slider, since From and To are
exact minutes in a record that may last for days. On a phone the hours fold into two lines each, since
data_table's cards would show only two hours at a time.

To check it, run `stet prove --thorough`, and then `stet test --thorough --scripts`.
