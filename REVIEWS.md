# Reviews

## 2027-01-09, at 605017c

**Tried,** on the built page in Chromium:
- 30 random seas against a separate model, at 0.5 to 8 readings a second, with tides, gaps, parts, midnights
  and each style of time. The counts of big waves, and all six habits' counts, agreed.
- Wobbling times, outages, changes of rate, and text that's cut short, doubled, quoted or has decimal commas.
- Records of 400,000 readings, which open from a file in under 2 s, and one of 5 readings.
- Dragging off the chart, sorting and scrolling the tables, practice, a phone's width, damaged settings, and
  going back to her own record. Nothing panicked.

Below, the limit is 1 m and the time to get clear is 45 s, unless it says otherwise. "Waves of H" means a
height of 2 + (H / 2) × sin(2πt / 10) metres at t seconds, to the millimetre.

### Bugs, worst first

**1. At 4 readings a second, a few milliseconds' wobble in the times can hide every big wave.**
- *Input.* A limit of 0.6 m, and these lines. They're 0.7 m waves with 3 cm of flicker, and the last time is 7 ms late.

      from math import pi, sin
      for i in range(8, 2409):
          t = i / 4 + (0.007 if i == 2408 else 0)
          h = 2 + 0.35 * sin(2 * pi * (i / 4 + 0.125) / 10) + (-0.03 if i % 2 else 0.03)
          print(f"{t:.3f},{h:.3f}")

- *Right answer.* 59 of 59 waves are over the limit, and it's a day to stay on the beach. The page says so if
  the last time is 602.000. README.md allows times to wobble, and promised that 3 cm of noise splits no such
  wave from 4 readings a second up.
- *What it did.* "No wave is over your limit", and "Just going is clear 100% of the time", with no warning. It
  did the same with a clock that's 10 parts in a million out, and in 11 of 20 records whose times all wobble at
  random by up to 10 ms. At the usual 1 m, a 16-second swell with sets of 1.1 m went from 21 big waves to 2.

**2. After gaps, the page's clock drifts from the pasted times, so a part or an hour has the wrong waves.**
- *Input A.* Clock times in hundredths, two a second from 7:00 to 8:00, 1.28 a second to 9:00, and two a second
  to 10:00. Waves of 0.7 m, but of 2 m from 9:30:00 to 9:30:30.
- *Input B.* Clock times every 2 s from 7:00:00 to 18:59:59, except that every 271st step is an outage of 61 s.
  Waves of 0.7 m, but of 2 m from 18:05:00 to 18:05:30.
- *Right answer.* The set is listed at the time that its rows give, and a part that covers that time has it.
  Refusing A would do too, since README.md says that the rate has to be steady.
- *What it did.* A opens as 3 h 16 min long, with a row for 10:00 and the set at 9:46:48. From 9:25 to 9:35, it
  says "Just going is clear 100% of the time (0 of 60 tries unknown)". B lists the set at 18:06:08, and from 18:05
  to 18:06 "No recorded wave is over your limit". Both mention gaps, but not that the clock is out.

**3. The page can fill in To as 24:01, and then refuse it.**
- *Input.* Clock times every 2 s from 22:00:01 to 23:59:59. Change From to 23:00, and press **Show this part**.
- *Right answer.* To is 24:00, which README.md calls the end of a day, and the part is 23:00 to 24:00.
- *What it did.* To is "24:01", and the page says "Give From and To in hours and whole minutes … from 0:00 to
  24:00". It also happened at 1.28 readings a second. Typing over To gets round it.

### For the owner to decide

The rules allow each of these, and each could mislead someone.

1. **Should an hour say "Just go" when 99% of launches are caught?** With waves of 1.5 m, and of 0.7 m for just
   the first 90 s of 8:00, that row's advice is "Just go", beside 1%. "Stay ashore" takes 0%. Likewise, "Local
   wind chop" at a limit of 0.6 m has "Wait for a flat one" doing best, with 1%.
2. **Should the page warn of noise, or of a stuck gauge that it can't catch?** You've accepted these limits, but
   only README.md gives them.
   - At two readings a second, 6 cm of flicker turns a 16-second swell with sets of 1.1 m into "no wave is over
     your limit", and 100% clear.
   - A gauge that sticks for 9.5 s hides a lone 1.5 m wave, with no gap shown.
   - One that sticks at the mean level through a set, with a 1 mm flicker, joins two lulls of 70 s into one of
     2 min 50 s. "Wait for a flat one" then does best, with 100%.
3. **Should it warn that a slow gauge misses crests?** Six-second waves of 1.1 m that are read every 2 s come out
   as 0.96 m, and just going is 100% clear.
4. **Should the sea's size forget an earlier storm?** This is README.md's open question. Give Record C of the
   ticket "Add a habit that waits for a big set" waves of 3 m before 8:00. From 8:00 to 9:00, that habit then goes
   from 360 of 360 clear to giving up 360 times.
5. **Should the clock follow the pasted times more closely,** even with no gaps?
   - It drops the first time's fraction. In a record from 07:00:00.5, a set that begins at 8:00:00.0 is listed at
     7:59:59, and the calm 7:00 row gains a 1.49 m wave.
   - Times in seconds start from 0:00:00, whatever the first one is.
   - Four hours of steps of 0.504 s and then four of 0.5 s are steady enough to open, and 11:00:00 shows as 10:59:02.
6. **Should a lull of exactly the time needed count at every rate?** With 60 s to get clear, lulls of 60 s count at
   two readings a second. At three, "None lasts the 60 s that you need. The longest is 59 s."
7. **Should missing rows at the end be mentioned?** An hour whose second half is all NaN is "30 min of readings,
   with no gaps".

Pasting a day at four readings a second freezes the page for 13 s, and so does each later opening of the dialog,
until the text is cleared.
