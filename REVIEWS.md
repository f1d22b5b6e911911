# Reviews

## 2027-01-09, at 8a32f37

**Tried,** on the built page in Chromium, with real clicks and keys: the shift's limits; typing and then going straight to another control; every grip dragged off the chart; Undo, playing, two tabs and damaged storage; about fifty pasted tables and files; the download pasted back in; and one to ten years of weather. No year took more than a few seconds to read or sort.

The proved rules held. A separate model, in floating point, priced 2,000 hours under 40 random plants and shifts. All but eight agreed within 3% and 30 cents. In those eight the air was at an edge, where rounding decides, or the page's plan was finer than the model's.

### Bugs, worst first

Settings are the defaults. In an input, ⏎ is a line break.

1. **Download all gives the year from before the setting that was just typed.** With Hot desert, open Hour by hour, type 3 in Shift the weather by, and click Download all without pressing Enter.
   - Right: the shifted hours, as TICKET.md and README.md say. The first is 10.59 °C, outside air does 6,797, and they cost $48,090.
   - Seen: the unshifted year (7.59 °C, 7,174 hours, $36,463), while the page goes on to say "3.0 °C warmer". Nothing warns of it, on the page or in the file. It happened on every click of up to 0.3 seconds, however long after the typing. Typing an Electricity price of 0.24 does the same: the file adds up to $36,463, and the page to $68,521.

2. **A column that isn't relative humidity is read as if it were.** Paste `Temp (C),Abs. humidity (g/m3),Rel. humidity (%)⏎26,17.0,70`.
   - Right: 26 °C and 70%, which is Predry + mix at $29.81. The headings say which column is the percentage.
   - Seen: 17%, and Outside air alone at $0. Adding that column to the Humid tropics takes the headline from 7 hours to 8,751. The dialog names the column, but doesn't warn.
   - Also read as a percentage: `Humidifier output (%)` to the left of `RH (%)`, `Humidity (gr/lb)`, and the 14.8 in `Temp,Humidity⏎°C,g/kg⏎26,14.8`. And `Dew point depression (C)` is read as the dew point.

3. **A hall's or a unit's letter overrules the temperature's stated unit.** Paste `Hall F temp (°C),RH (%)⏎26,70`.
   - Right: 26 °C, as the heading says, and Predry + mix.
   - Seen: −3.3 °C, and Mix at $0. The Humid tropics under that heading get 8,760 hours in place of 7.
   - The other way round, `AHU-C temp,RH⏎°F,%⏎41,50` is 41 °C and not 5 °C, though the dialog says "Line 2 was read as units". Choosing °F in the dialog is overruled too. With `AHU-B` that choice holds.

4. **The indoor columns are sorted in place of ones that say outside.** Paste `Indoor temp,Indoor RH,Birmingham outside temp,Birmingham outside RH⏎22,45,26,70`.
   - Right: 26 °C and 70%, since README.md has "outside" read first and "indoor" last. With Leeds for Birmingham, that's what it gives.
   - Seen: 22 °C and 45%, so 1 of 1 hour in place of 0. `Outside temp (60 min avg)` likewise loses to a `Supply temp (C)` on its left.

5. **A wet bulb is read as the temperature.** Paste `OAWB Temp,OADB Temp,OA RH⏎18,25,50`, or the same under `W.B. Temp,D.B. Temp,RH` or `Twb temp,Tdb temp,RH`.
   - Right: 25 °C. README.md says that a wet bulb or a dew point is never the temperature.
   - Seen: 18 °C. `DPT Temp,Air Temp,RH⏎14,25,50` gives 14 °C.

6. **A second table that can't be used is read by the first one's headings.** Paste `Time,Temp (C),RH⏎13:00,26,70⏎Time,Dry bulb (F),Wet bulb (F)⏎14:00,50,45⏎15:00,52,46`.
   - Right: one hour, with the other lines reported. README.md says that a later table is read by its own headings.
   - Seen: three hours, two of them at 50 and 52 °C, with the wet bulb as their humidity. Only line 3 is reported.

7. **Lines that aren't weather are counted as hours,** though SPEC.md has the counts total the hours supplied.
   - `Time,Temp,RH⏎13:00,26,70⏎14:00,30,70⏎Average,28,70` should be 2 hours and $60.59. It's 3 hours and $91.37, with no line reported. Minimum and Maximum rows count too.
   - Two EPW files of two hours each, pasted one after the other, should be 4 hours, and are 6. The second's `LOCATION,Chicago Ohare Intl Ap,IL,USA,TMY3,725300,41.98,-87.92,-6.0,201.0` is billed as an hour at 41.98 °C, and its `GROUND TEMPERATURES,3,.5,,,,-1.89,-3.06,…` is one at −1.89 °C.

8. **Searching the hours for a date finds other days.** With Hot desert, in Hour by hour, search for `4 Jul`.
   - Right: rows that show what was typed.
   - Seen: 683 of July's 744 hours, starting with "1 Jul, 00:00", a row with no 4 anywhere in it. `2 Apr` gives all of April.

### Known gaps that could hurt, for the owner to decide

- **Whole percentages of return air can cost far more than README.md's example of 22 hours.** With Far north and Warmest at 23 °C, raising Coolest from 18 to 22 takes the headline from 8,584 hours to 7,910. The 674 go to the heater, though a damper set between two percentages would do. The page doesn't mention it.
- **Readings that aren't hourly are each counted as an hour, with no warning.** Two hours of half-hourly readings under `Year,Month,Day,Hour,Minute` are 4 hours. So is one hour of readings at 13:00, 13:15, 13:30 and 13:45, if there's a rising `Fan runtime (h)` column. Three readings that are three hours apart are 3 hours.
- **The same dated rows, pasted twice, count twice,** and so do their water and cost, with no warning.
- **One stray humidity turns a table of fractions into percentages.** `Temp,RH⏎26,0.7⏎30,0.7⏎28,99` has its two muggy hours at 0.7%, and counts them in the headline.
- **A paste that's too large to keep gives way to the paste before it, under the same name.** Paste four hours, and then seven years. The page says that changes couldn't be saved. After a reload, "Pasted weather" is the four hours again, with no notice. Six years were kept.
- **The download doesn't say that it's shifted,** so a shifted file can be passed on as the real year's.
