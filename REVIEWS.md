# Reviews

## 2027-01-09, at 605017c

**Tried,** on the built page in Chromium:
- 30 random seas against a separate model, at 0.5 to 8 readings a second, with tides, gaps, parts, midnights
  and each style of time. The counts of big waves, and all six habits' counts, agreed.
- Wobbling times, outages, changes of rate, and text that's cut short, doubled, quoted or has decimal commas.
- Records of 400,000 readings, which open from a file in under 2 s, and one of 5 readings.
- Dragging off the chart, sorting and scrolling the tables, practice, a phone's width, damaged settings, and
  going back to her own record. Nothing panicked.

Below, the limit is 1 m and the time to get clear is 45 s, unless it says otherwise. "Waves of H" means a
height of 2 + (H / 2) × sin(2πt / 10) metres at t seconds, to the millimetre.

### Bugs, worst first

**1. At 4 readings a second, a few milliseconds' wobble in the times can hide every big wave.**
- *Input.* A limit of 0.6 m, and these lines. They're 0.7 m waves with 3 cm of flicker, and the last time is 7 ms late.

      from math import pi, sin
      for i in range(8, 2409):
          t = i / 4 + (0.007 if i == 2408 else 0)
          h = 2 + 0.35 * sin(2 * pi * (i / 4 + 0.125) / 10) + (-0.03 if i % 2 else 0.03)
          print(f"{t:.3f},{h:.3f}")

- *Right answer.* 59 of 59 waves are over the limit, and it's a day to stay on the beach. The page says so if
  the last time is 602.000. README.md allows times to wobble, and promised that 3 cm of noise splits no such
  wave from 4 readings a second up.
- *What it did.* "No wave is over your limit", and "Just going is clear 100% of the time", with no warning. It
  did the same with a clock that's 10 parts in a million out, and in 11 of 20 records whose times all wobble at
  random by up to 10 ms. At the usual 1 m, a 16-second swell with sets of 1.1 m went from 21 big waves to 2.

**2. After gaps, the page's clock drifts from the pasted times, so a part or an hour has the wrong waves.**
- *Input A.* Clock times in hundredths, two a second from 7:00 to 8:00, 1.28 a second to 9:00, and two a second
  to 10:00. Waves of 0.7 m, but of 2 m from 9:30:00 to 9:30:30.
- *Input B.* Clock times every 2 s from 7:00:00 to 18:59:59, except that every 271st step is an outage of 61 s.
  Waves of 0.7 m, but of 2 m from 18:05:00 to 18:05:30.
- *Right answer.* The set is listed at the time that its rows give, and a part that covers that time has it.
  Refusing A would do too, since README.md says that the rate has to be steady.
- *What it did.* A opens as 3 h 16 min long, with a row for 10:00 and the set at 9:46:48. From 9:25 to 9:35, it
  says "Just going is clear 100% of the time (0 of 60 tries unknown)". B lists the set at 18:06:08, and from 18:05
  to 18:06 "No recorded wave is over your limit". Both mention gaps, but not that the clock is out.

**3. The page can fill in To as 24:01, and then refuse it.**
- *Input.* Clock times every 2 s from 22:00:01 to 23:59:59. Change From to 23:00, and press **Show this part**.
- *Right answer.* To is 24:00, which README.md calls the end of a day, and the part is 23:00 to 24:00.
- *What it did.* To is "24:01", and the page says "Give From and To in hours and whole minutes … from 0:00 to
  24:00". It also happened at 1.28 readings a second. Typing over To gets round it.

### For the owner to decide

The rules allow each of these, and each could mislead someone.

1. **Should an hour say "Just go" when 99% of launches are caught?** With waves of 1.5 m, and of 0.7 m for just
   the first 90 s of 8:00, that row's advice is "Just go", beside 1%. "Stay ashore" takes 0%. Likewise, "Local
   wind chop" at a limit of 0.6 m has "Wait for a flat one" doing best, with 1%.
2. **Should the page warn of noise, or of a stuck gauge that it can't catch?** You've accepted these limits, but
   only README.md gives them.
   - At two readings a second, 6 cm of flicker turns a 16-second swell with sets of 1.1 m into "no wave is over
     your limit", and 100% clear.
   - A gauge that sticks for 9.5 s hides a lone 1.5 m wave, with no gap shown.
   - One that sticks at the mean level through a set, with a 1 mm flicker, joins two lulls of 70 s into one of
     2 min 50 s. "Wait for a flat one" then does best, with 100%.
3. **Should it warn that a slow gauge misses crests?** Six-second waves of 1.1 m that are read every 2 s come out
   as 0.96 m, and just going is 100% clear.
4. **Should the sea's size forget an earlier storm?** This is README.md's open question. Give Record C of the
   ticket "Add a habit that waits for a big set" waves of 3 m before 8:00. From 8:00 to 9:00, that habit then goes
   from 360 of 360 clear to giving up 360 times.
5. **Should the clock follow the pasted times more closely,** even with no gaps?
   - It drops the first time's fraction. In a record from 07:00:00.5, a set that begins at 8:00:00.0 is listed at
     7:59:59, and the calm 7:00 row gains a 1.49 m wave.
   - Times in seconds start from 0:00:00, whatever the first one is.
   - Four hours of steps of 0.504 s and then four of 0.5 s are steady enough to open, and 11:00:00 shows as 10:59:02.
6. **Should a lull of exactly the time needed count at every rate?** With 60 s to get clear, lulls of 60 s count at
   two readings a second. At three, "None lasts the 60 s that you need. The longest is 59 s."
7. **Should missing rows at the end be mentioned?** An hour whose second half is all NaN is "30 min of readings,
   with no gaps".

Pasting a day at four readings a second freezes the page for 13 s, and so does each later opening of the dialog,
until the text is cleared.

## 2027-01-09, a second look, at c4d3c6d

The code hasn't changed, so the bugs and questions above still stand, and the numbers here carry on from them.

**Tried,** on the built page in Chromium, where the first review didn't look:
- The dialog: files after pasted text, changes of unit, dropped files, and mistyped rates.
- 1,791 records with rounded times and lost readings, at 27 rates from 0.5 to 40 a second, some with a clock that's
  slightly out. Each had the right number of gaps.
- Dates from the year 1 to 9999, Unix and negative times, a change of zone, and other encodings and line endings.
- 1,240 random actions across records, parts, settings, tables and practice. After every 40, the figures matched
  those of a fresh page. Nothing panicked.
- Two tabs, Back, storage that's full or blocked, two fingers, and a held Enter key in practice.
- The sliders and practice on the longest records, up to 222 hours. No change of setting took more than 1.2 s.

The settings and "waves of H" are as above. Record A has a time and a height on each line, two a second from 2 s to
602 s. Its waves are of 0.7 m when t mod 100 is under 70, and otherwise of 1.5 m.

### Bugs, worst first

**4. Correcting the unit for a refused file opens the earlier text instead, and calls a rough sea calm.**
- *Input.* Press **Paste a record**, **Try an example** and **Find the waves**. Any earlier paste in metres will do.
  Then open cm.csv, which is Record A in centimetres. The page says "cm.csv: These heights are too large for metres.
  Check the unit". Choose centimetres, and press **Find the waves**, with that message still just above it.
- *Right answer.* cm.csv opens, with 18 of 59 waves over the limit and just going at 28%, since she has done what the
  message about that file asked. Telling her to choose the file again would do too.
- *What it did.* It opened the old text as centimetres, and said "no wave is over your limit" and "Just going is
  clear 100% of the time", with no warning. That's true of neither record. The old text is in the box, and the
  record is named "Pasted record", but she could take both for her file. If the box is empty, the same steps give
  "There are no readings here". Choosing the file a second time gets round it.

**5. Minor: at some rates, an arrow key moves the marker well over a second.**
- *Input.* Ten minutes of waves in a single column, at 3 readings a second. On the close-up, press Home, and then
  the right arrow 60 times.
- *Right answer.* 0:01:00, since README.md says that the arrow keys move it a second, which is just three readings.
  It gets there at 2, 4 and 6 a second.
- *What it did.* 0:01:19. At 1.28 a second it's 0:01:33, and at 12 it's 0:01:04. The verdict is for the time shown.

### For the owner to decide

8. **Should the page say which unit it used?** The unit stays from one record to the next, and a file opens as soon
   as it's chosen. After a file in feet, Record A in metres has "no wave is over your limit" and is 100% clear, even
   with the heading `time,height (m)`. Once the dialog closes, nothing says "feet".
9. **Should it warn of a gauge that runs out of range?** Take an hour of Record A's waves, and cap the heights at
   2.2 m, or floor them at 1.8 m as if the gauge dried out. There's no gap, no wave is over the limit, and just going
   goes from 29% to 100%. README.md's limits on a stuck gauge don't mention this.
10. **Should real chop be able to hide a swell?** This is question 2, but with a perfect gauge. An hour of a 1.1 m,
    16-second swell with 0.2 m of 2-second chop on it, at four readings a second, has just 12 of 434 waves over the
    limit. Just going is 92% clear, though the swell alone is over the limit throughout.
11. **Should practice draw on the whole part?** If any round has 10 unbroken minutes to watch, only such rounds are
    dealt. Take three hours of Record A's waves with one reading lost every 5 minutes, but with the first 15 minutes
    calm and unbroken. Twelve rounds all began in the first 4 minutes, and going at once scored "12 of 12 clear",
    where the table gives just going 34%.
12. **Should an incomplete wave count, if it's already over the limit?** Ten minutes of 0.7 m waves that end 9 s into
    one of 3 m have "no gaps", and "no wave is over your limit". In mid-record, one lost reading in a 3 m wave
    likewise leaves just going at 100%, though the page then warns of the gap.
13. **Should row numbers be taken for seconds?** Many tools export a column with its rows numbered 0, 1, 2 and so on.
    Record A's waves at four a second, written so, open as 40 minutes long, even with 4 as **Readings per second**.
    Lulls of 70 s become 4 min 41 s, and just going goes from 28% to 56%.
14. **Should "There are no readings here" be kept for empty text?** It's also the answer to a full record in UTF-16,
    or one whose lines begin with a word, as in `Tofino,2.0,2.333` or `Jul 1 2026 07:00:02.0,2.333`.
