# Wave Sets and Lulls

This is a web page for teaching kayakers to wait for a lull before they paddle out through surf. An
instructor gives it a record of the water's height. It removes the tide, cuts out the individual waves, and
groups the big ones into sets. Then it shows how often the lulls between the sets last long enough to
launch, and which habit of waiting would have worked best. It runs in the browser, with no server.

## Running it

    stet run --watch    # serves the page at http://127.0.0.1:8080
    stet release        # writes the site to site/dist

It's written in Stet, whose pages are experimental, and it has only been tried in Chromium.

## An example

The page opens on one of four simulated mornings, so you can try it with no record at all. To see how it
treats a record of your own, make this one. It has ten minutes of ten-second waves, in which seven of 0.7 m
are followed by three of 1.5 m. Each line has a time in seconds and a height in metres.

```sh
python3 - > waves.csv <<'END'
from math import pi, sin
for reading in range(4, 1205):
    t = reading / 2
    height = 0.7 if t % 100 < 70 else 1.5
    print(f"{t},{2 + height / 2 * sin(2 * pi * t / 10):.3f}")
END
```

1. Press **Paste a record**, then **Open a file**, and choose waves.csv. The line above the charts begins
   "10 min of readings, with no gaps".
2. Leave **Manageable height** at 1.00 m, and **Time to get clear** at 45 s. Any wave over that height, your
   limit, is big. Further down, the page says "18 of 59 waves are over your limit, in 6 sets", and of the
   lulls, "6 of 6 last the 45 s that you need".
3. Look at the launch marker, which starts just behind a set with "A clear launch at 0:01:38". Click on either
   chart at about 0:01, and the launch is caught out by a 1.50 m wave. **Paddle out** plays it.
4. Read the advice, under **Which habit of waiting works?** The table below it has the scores of all six habits.

   > “Go after a set” does best here, with 100% of launches clear, against 28% for just going.

5. Move **Time to get clear** to 75 s, which is longer than any of the lulls. The advice becomes "It's a day
   to stay on the beach."

With a longer record, you can see the sea **hour by hour**, and press an hour, or give **From** and **To**, to
teach from just that part. **Practise launching** hides the future, lets a client call the moment, and then
shows what each habit would have done.

## When a rough sea can look calm

**Read these before you trust a record.** The page doesn't warn of any of them.

- **A slow gauge can miss the true crest,** so that a wave seems lower than it was.
- **Noise can split a big wave into small ones,** if it's stronger or slower than the 3 cm that's tested. Noise
  also adds to heights.
- **Short chop on a long swell can do the same,** even with a perfect gauge. Every ripple that takes the
  steadied water across the mean level counts as a wave of its own.
- **A stuck gauge isn't caught** if it sticks for under 10 seconds, or if its last digit flickers.
- **A gauge that runs out of range isn't noticed,** unless it seems to be stuck. Crests or troughs that are cut
  off make big waves look small.
- **An incomplete wave isn't counted as big,** even if what was read of it is already over the limit.
- **The wrong unit can shrink every wave.** The unit stays from one record to the next, a heading such as
  `height (m)` doesn't change it, and a file opens as soon as it's chosen. The line above the charts names the
  unit that your record was read in.
- **A first column of row numbers is taken for seconds,** whatever **Readings per second** says. That can make
  the lulls seem several times as long, so take the column out first.
- **Practice may not be typical of a record with gaps.** It keeps to the longest unbroken stretches, which may
  be the calm ones.

## What is proved, and what is only tested

`stet prove` proves these for every record and every setting. The files that are named are in site/src/rules.

- **Each complete wave runs from one upward crossing of the mean level by the steadied water to the next, and
  is counted once.** None is left out, none overlaps another, and none has a missing reading. (waves.stet,
  sea.stet)
- **A lull contains no wave above the limit and no missing data.** (spells.stet)
- **A habit decides using only waves that have already passed.** If two seas have the same waves up to some
  moment, and a habit has gone by then in one, it went at the same time in the other. (habits.stet)
- **A launch is called clear exactly when it meets no complete wave above the limit,** and complete waves cover
  all of its time. (launch.stet)
- **The advice is never to go or to wait when more of that habit's launches are caught than clear.** Half of
  them still may be, so such advice doesn't mean that it's safe. (advice.stet)
- **In any record that opens, each row is within 5 s of its own time on the page's clock,** counting from the
  first row. (pasted.stet, rate.stet, faithful.stet)

More is proved under "The rules" below, where each proved rule names its files in the same way. A rule that
names none isn't proved. In particular, these are only tested:

- It's only tested that each line's time and height are read correctly, that missing heights are recognised,
  that the right rate is found, and that good times aren't refused.
- It's only tested that the mean level follows a tide well. So is the fact that 3 cm of noise splits no
  ten-second wave of 0.7 to 3 m, from 4 readings a second up, even if the times wobble by a few milliseconds.
- The simulator, the game of practice and the marker's moves are only tested. So are the count of waves over
  the limit, and the rates, averages and histogram of the waves, sets and lulls.
- It's only tested that the page applies the rules with your settings and your part, and that nothing crashes.
  The same goes for all that's drawn or written on it, including the words of the advice. The page's tests open
  records whose answers were worked out separately, and read the figures and drawings back.

The ranges of the settings, and the limits on a record's size and rate, are checked as the page runs. So is any
index or sum that the compiler couldn't prove safe.

## The rules

### Opening a record

- A record has a height on each line, or a time and a height, in metres, centimetres or feet. Times are
  written as seconds, as `07:30:12.5` or as `2026-07-01 07:30:12.5`. Beside a tab or a semicolon, a comma is a
  decimal mark, and never separates thousands.
- It can have 0.5 to 50 readings a second, and 400,000 in all, counting its gaps and outages. A file can be up
  to 40 MB.
- A single column of good heights within those limits is always read, at the rate that's given, and no line
  between its first reading and its last is skipped. (pasted.stet, rows.stet)
- Every record is then checked for a complete wave, and is turned away if it has none. (opening.stet)
- A line that begins with `#` is a comment above the readings, or among readings that have times. Within a
  single column it's a missing reading, since nothing there shows whether it stands for one.
- A file in UTF-16, or a record whose every line begins with a word, gets the message "There are no readings
  here".
- While a message about a file is showing, **Find the waves** tries that file again, with the unit and rate now
  chosen. Changing the text or closing the dialog goes back to the text.
- Open a long record as a file. Pasting a day at four readings a second freezes the page for many seconds, and
  so does each later opening of the dialog, until the text is cleared.
- The record is forgotten when the page is reloaded, but the manageable height and the time to get clear are
  kept for the next visit.

### Missing data

- A height is missing if it's a blank, a word such as NaN, a spreadsheet's error such as `#N/A` or `#####`,
  -999, or 99 m (or 99 ft) or more. If that leaves nothing, and some height other than -999 was too large, the
  message says to check the unit.
- The record ends at the last row that has a height, and up to there it has every row, in order. Its gaps are
  exactly the missing heights, the steps in time of one and a half readings or more, and any 10 seconds or more
  of the very same reading, which is taken for a stuck gauge. (pasted.stet, stuck_gauge.stet, faithful.stet)
- So missing heights at the very end aren't mentioned, and water so calm that a coarse gauge reads the same for
  10 seconds is taken for a gap.
- The incomplete waves at each end of the record and beside a gap are treated as missing data too.

### Waves, sets and lulls

- Every time and length is by the page's own clock, which counts readings at one steady rate from the first.
  Rounding leans to caution, so heights are rounded up, and lulls and scores down.
- The mean level is found by averaging the readings within 90 seconds on each side, to the nearest millimetre,
  and then averaging those means in the same way. Missing readings are left out, and taking the tide away never
  fills a gap. (tide.stet, sea.stet)
- The steadied water is the mean of the readings within a quarter of a second on each side, itself included, to
  the nearest millimetre. At every rate, a reading up to 0.2525 s away counts as within it, and if readings are
  further apart than that, nothing is steadied. Missing readings are left out, and stay missing. (sea.stet)
- A wave's height is its highest reading less its lowest, once the tide is gone. (waves.stet, sea.stet)
- A wave of exactly the manageable height is manageable. A set is any unbroken run of big waves, even just one.
  Every wave is in exactly one set or lull, and each of those is as long as it can be. (spells.stet)
- A lull is a run of the pasted rows with no gap among them, and its length is within a second and a hundredth of
  what their times say. (unbroken.stet, steadiness.stet)
- A lull is long exactly when its length in whole seconds is at least the time to get clear. (survey.stet,
  record.stet)
- At some rates, such as three readings a second, a lull of exactly that time comes out a second short, and so
  doesn't count.

### Launches

- A wave counts against a launch if the paddler is out for any part of it, and she's taken to be at the gauge
  throughout.
- A launch is called caught exactly when it meets a complete wave above the limit, and the first such wave is
  the one that's blamed. One that's neither caught nor clear has run into missing data, and is unknown. Any
  launch that fits inside a lull is clear. (launch.stet)
- Clicking or dragging on either chart moves the marker. On the close-up, the arrow keys move it a second, Shift
  ten, and Page Up and Page Down a minute. Each press is rounded up to whole readings, so at some rates an arrow
  key moves it well over a second.
- If the record passes midnight, the launch's heading and the sets' table give the day with the time.

### Habits and their scores

- A try is someone arriving, and there's one every 10 seconds. Every habit has the same tries and the same
  settings, and gives up after 10 minutes. (comparison.stet, trial.stet)
- Each habit follows the rule that's under its name on the page, and goes at the first moment that the rule
  allows. Apart from the sea's size, it sees only whole waves since the arrival. (habits.stet)
- Each try is counted once, as clear, caught, gave up or unknown. The percentage and the average wait are out of
  those that were clear or caught, so 100% means that none is known to have been caught. (trial.stet,
  comparison.stet)
- The mean level may draw on the next three minutes, and the steadied water on the next quarter of a second. No
  reading more than three minutes ahead can change a decision. (foresight.stet)
- That proof leaves out reading the pasted text, which looks further ahead. It takes up to 10 seconds more to
  tell that a reading was stuck, and the rate is found from all of the times.
- **Wait for a big set** goes behind the first small wave after a set with a wave that's higher than the sea's
  size. Exactly as high isn't enough, and no other habit takes any notice of the size. From the same arrival, it
  never goes sooner than **Go after a set**, and never goes if that one doesn't. (habits.stet, trial.stet)
- **The sea's size** is the average height of the highest third of the waves so far, from the record's first
  wave up to the small one that she would go behind. The third is rounded up to a whole number of waves, and the
  average down to the millimetre. It doesn't start afresh at an arrival, a part or a gap. (sea_size.stet)
- So the size can differ from the whole record's figure at the foot of the page. In a record's first minutes it
  rests on few waves, and it lags behind a sea that's building or dying down. After a storm, the habit may give
  up every time.

### The advice

All of these are proved, in advice.stet and comparison.stet.

- It names the habit with the highest whole percentage. A tie goes to the shorter wait, even by a fraction of a
  second. But **Wait for a big set** loses to any other habit with the same percentage and the same wait in whole
  seconds, as the table shows them.
- A habit is passed over unless its clear and caught launches outnumber the times that it gave up, and are at
  least a quarter of its tries. If any such habit scores higher, one of them is mentioned, with the true reason.
  If both reasons hold, the one that's given is that it gives up at least half the time, which leaves out its
  unknown tries.
- It says to stay ashore exactly when the best habit is under 50%, for the whole record, a part or an hour.
  Otherwise it says to wait if the best habit beats just going, and to just go if it doesn't.
- **There's no advice, not even to stay ashore, exactly when more than a quarter of just going's tries are
  unknown,** or there are no tries. Tries that run off the record's ends count too, so this can happen to a short
  record with no gap. A part or an hour that's just the record's last few seconds may have no tries, but the
  whole record has some.
- Each percentage, and the count of unknown tries that goes with it, is that habit's own.

How the page words it is only tested.

- When it says to stay ashore, an hour's row says just that. Unless the best habit has 0%, the full advice goes
  on to name it, with its percentage and just going's.
- When there's no advice, the page says how many tries are unknown, and the table's figures stay.
- If the whole record has a gap anywhere, each percentage in the advice has its count of unknown tries beside
  it. If no wave is over the limit, the page then says that the gaps may hide some.

### Parts and hours

- From and To are whole minutes on the page's clock, such as `8:03`, with a day if the record passes midnight.
  The end of a day is `24:00`. The record is taken to end no later than the minute of its last reading does, so
  one whose last reading is at 23:59:59 runs to 24:00.
- A part includes From, leaves out To, and is trimmed to the record. It has exactly the readings between them,
  missing ones included, and is refused exactly when there are none, as when To isn't after From. (parts.stet)
- When it's refused, the page says why, and keeps the part as it was. **Whole record** goes back, and so does
  any change of record, but a change of setting doesn't.
- What's filled in as From and To is always a whole minute from 0:00 to 24:00 on one of the record's days, and
  chooses the same readings again. (parts.stet) Writing it in the fields and reading it back is only tested.
- The tide, the waves and the arrivals come from the whole record, which has every wave and every try. A part
  has exactly the waves that begin in it, with their heights unchanged, and the tries that arrive in it. Each
  try ends as it does in the whole record, even past To. (parts.stet, comparison.stet)
- The habits' table and the advice are from the part's tries. The sets, lulls, rates and histogram are from its
  waves alone, so an edge can shorten a set or a lull, and if it has no complete wave, they say just that. The
  figures at the foot of the page, and warnings about gaps, always go by the whole record.
- A launch that fits inside one of a part's lulls is clear of all the record's waves. (parts.stet)
- The overview dims the rest of the record. Choosing a part moves the marker to its start, if it was outside.
  The marker still goes anywhere, and both charts still show whole sets and lulls.
- The hours are those of the clock that the record touches, in order, and each figure is what choosing that hour
  gives. Every wave and every try is in exactly one, so the hours' counts of waves add up to the whole record's,
  and so does each count of each habit. (hours.stet, adding_up.stet)
- An hour's highest wave is the highest of all that begin in it. The table is left out if there's only one hour.
- **The sea is found to change** exactly when just going differs by 40 points or more between two hours that lie
  within the part, have advice, and span at least 30 minutes of the record, gaps included. The best and the
  worst such hours are named, each with its own figure, and a tie goes to the earlier. (change.stet) It's only
  tested that the page adds this to the advice just when the part has some.

### Practice

- Every round begins in the part, and may run past it. If there's no round, then nobody who arrives in the part
  has a minute to watch and the time to get clear, with nothing missing. (rounds.stet)
- If any round has 10 minutes to watch with nothing missing, only such rounds are dealt, or else those with 5, 2
  or 1.

### Rounded and uneven times

A record whose times are exact and evenly spaced needs none of these rules.

- Times may be rounded or cut short, if **readings are at least 2½ times as far apart as the last digit is
  worth**. So tenths will do for up to 4 readings a second, and hundredths for up to 40. Zeros that end every
  time don't count as digits, and tenths that are all even count as fifths.
- If the rate is found correctly, such rounding neither makes a gap nor hides one, even of one reading.
  (coarse_times.stet)
- Coarser times can't tell rounding from a lost reading, so they have to be exact, as whole seconds are at one
  reading a second. A longer step among them is a gap. They're refused as uneven or too coarse if they slip a
  dozen times and never keep step for a dozen readings, or if a dozen of them repeat.
- The rate is taken to be the plainest that fits the times, such as 4 a second and not 3.9997. One that comes out
  within a thousandth past 0.5 or 50 a second is taken to be that limit, if that keeps time.
- If every step between times is a whole multiple of the shortest, and a dozen are that short, then every lost
  reading is a gap, even if most are lost. Where that step is all that the last digit is worth, the dozen have to
  be in a row. In any other record, most steps have to be of one reading, or it may be refused or taken for a
  slower gauge's.
- Times may wobble, but the rate has to be steady. A record is refused if any stretch without a gap would be
  shown as longer or shorter than its times say, by more than a second and a hundredth of its length.
  (steadiness.stet, rate.stet)
- Outages of 10 s or more don't get a steady gauge refused, however many there are. If the rate from all of the
  times doesn't fit, that of the longest stretch between outages is tried. There are two exceptions. Outages can
  take a record past the most readings that it can have. And one of 12 hours or more that passes midnight needs
  dates, since a time of day alone would seem to have gone back.

### The page's clock

- The clock starts at the first row's whole second, or at 0:00:00 if the times are in seconds. The page shows it
  in whole seconds, rounded down.
- If two times in a row each have a zone, such as `-07:00`, a change in it isn't a jump. The clock stays in the
  zone of the first reading.
- A gap is as long as its step says, unless the row after it would be more than a second out. Then it's made
  longer or shorter to put that right. A gap also makes room for any drift that follows it.
- No gap is ever added or closed to keep time. At the rate that's tried, the rows are placed whenever any lengths
  of the gaps would put them all on time. (placing.stet)
- If they can't be placed, the record is refused as speeding up or slowing down.

## The code

Everything is in site/src, and a file's tests are beside it.

- rules/ has the rules, with no vars or views. A record's text becomes waves in opening.stet, by way of rows.stet,
  pasted.stet and sea.stet. rate.stet chooses the rate from among those in rate_guesses.stet, and problem.stet
  has the words of every refusal.
- session.stet, marker.stet, replay.stet and game.stet have the state. open_record.stet opens what's given in the
  form in record_form.stet.
- advice_words.stet, habit_words.stet, part_words.stet and wording.stet have the shared words. chart/ has the
  drawings, and the other files each draw one piece of the page.
- The page's tests take their records from samples.tests, and work the page through helpers.tests. The tests of
  reading a record write theirs with rules/gauges.tests.

To check it, run `stet prove --thorough`, and then `stet test --thorough --scripts`.

It uses Stet's look, data_table, dialog, uploads, tooltips and icons. It leaves out zoomable and gestures, since
they pan and scale a picture both ways, and here a drag places the marker and only time is zoomed. It leaves out
shortcuts, since its only keys belong to the focused marker, and toasts, since a mistake in a record is shown
beside the text. It leaves out range_slider, since From and To are exact minutes in a record that may last for
days. On a phone the hours fold into two lines each, since data_table's cards would show only two hours at a time.
