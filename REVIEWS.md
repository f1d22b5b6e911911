# Reviews

## 2027-01-09, at 8a32f37

**Tried,** on the built page in Chromium, with real clicks and keys: the shift's limits; typing and then going straight to another control; every grip dragged off the chart; Undo, playing, two tabs and damaged storage; about fifty pasted tables and files; the download pasted back in; and one to ten years of weather. No year took more than a few seconds to read or sort.

The proved rules held. A separate model, in floating point, priced 2,000 hours under 40 random plants and shifts. All but eight agreed within 3% and 30 cents. In those eight the air was at an edge, where rounding decides, or the page's plan was finer than the model's.

### Bugs, worst first

Settings are the defaults. In an input, ⏎ is a line break.

1. **Download all gives the year from before the setting that was just typed.** With Hot desert, open Hour by hour, type 3 in Shift the weather by, and click Download all without pressing Enter.
   - Right: the shifted hours, as TICKET.md and README.md say. The first is 10.59 °C, outside air does 6,797, and they cost $48,090.
   - Seen: the unshifted year (7.59 °C, 7,174 hours, $36,463), while the page goes on to say "3.0 °C warmer". Nothing warns of it, on the page or in the file. It happened on every click of up to 0.3 seconds, however long after the typing. Typing an Electricity price of 0.24 does the same: the file adds up to $36,463, and the page to $68,521.

2. **A column that isn't relative humidity is read as if it were.** Paste `Temp (C),Abs. humidity (g/m3),Rel. humidity (%)⏎26,17.0,70`.
   - Right: 26 °C and 70%, which is Predry + mix at $29.81. The headings say which column is the percentage.
   - Seen: 17%, and Outside air alone at $0. Adding that column to the Humid tropics takes the headline from 7 hours to 8,751. The dialog names the column, but doesn't warn.
   - Also read as a percentage: `Humidifier output (%)` to the left of `RH (%)`, `Humidity (gr/lb)`, and the 14.8 in `Temp,Humidity⏎°C,g/kg⏎26,14.8`. And `Dew point depression (C)` is read as the dew point.

3. **A hall's or a unit's letter overrules the temperature's stated unit.** Paste `Hall F temp (°C),RH (%)⏎26,70`.
   - Right: 26 °C, as the heading says, and Predry + mix.
   - Seen: −3.3 °C, and Mix at $0. The Humid tropics under that heading get 8,760 hours in place of 7.
   - The other way round, `AHU-C temp,RH⏎°F,%⏎41,50` is 41 °C and not 5 °C, though the dialog says "Line 2 was read as units". Choosing °F in the dialog is overruled too. With `AHU-B` that choice holds.

4. **The indoor columns are sorted in place of ones that say outside.** Paste `Indoor temp,Indoor RH,Birmingham outside temp,Birmingham outside RH⏎22,45,26,70`.
   - Right: 26 °C and 70%, since README.md has "outside" read first and "indoor" last. With Leeds for Birmingham, that's what it gives.
   - Seen: 22 °C and 45%, so 1 of 1 hour in place of 0. `Outside temp (60 min avg)` likewise loses to a `Supply temp (C)` on its left.

5. **A wet bulb is read as the temperature.** Paste `OAWB Temp,OADB Temp,OA RH⏎18,25,50`, or the same under `W.B. Temp,D.B. Temp,RH` or `Twb temp,Tdb temp,RH`.
   - Right: 25 °C. README.md says that a wet bulb or a dew point is never the temperature.
   - Seen: 18 °C. `DPT Temp,Air Temp,RH⏎14,25,50` gives 14 °C.

6. **A second table that can't be used is read by the first one's headings.** Paste `Time,Temp (C),RH⏎13:00,26,70⏎Time,Dry bulb (F),Wet bulb (F)⏎14:00,50,45⏎15:00,52,46`.
   - Right: one hour, with the other lines reported. README.md says that a later table is read by its own headings.
   - Seen: three hours, two of them at 50 and 52 °C, with the wet bulb as their humidity. Only line 3 is reported.

7. **Lines that aren't weather are counted as hours,** though SPEC.md has the counts total the hours supplied.
   - `Time,Temp,RH⏎13:00,26,70⏎14:00,30,70⏎Average,28,70` should be 2 hours and $60.59. It's 3 hours and $91.37, with no line reported. Minimum and Maximum rows count too.
   - Two EPW files of two hours each, pasted one after the other, should be 4 hours, and are 6. The second's `LOCATION,Chicago Ohare Intl Ap,IL,USA,TMY3,725300,41.98,-87.92,-6.0,201.0` is billed as an hour at 41.98 °C, and its `GROUND TEMPERATURES,3,.5,,,,-1.89,-3.06,…` is one at −1.89 °C.

8. **Searching the hours for a date finds other days.** With Hot desert, in Hour by hour, search for `4 Jul`.
   - Right: rows that show what was typed.
   - Seen: 683 of July's 744 hours, starting with "1 Jul, 00:00", a row with no 4 anywhere in it. `2 Apr` gives all of April.

### Known gaps that could hurt, for the owner to decide

- **Whole percentages of return air can cost far more than README.md's example of 22 hours.** With Far north and Warmest at 23 °C, raising Coolest from 18 to 22 takes the headline from 8,584 hours to 7,910. The 674 go to the heater, though a damper set between two percentages would do. The page doesn't mention it.
- **Readings that aren't hourly are each counted as an hour, with no warning.** Two hours of half-hourly readings under `Year,Month,Day,Hour,Minute` are 4 hours. So is one hour of readings at 13:00, 13:15, 13:30 and 13:45, if there's a rising `Fan runtime (h)` column. Three readings that are three hours apart are 3 hours.
- **The same dated rows, pasted twice, count twice,** and so do their water and cost, with no warning.
- **One stray humidity turns a table of fractions into percentages.** `Temp,RH⏎26,0.7⏎30,0.7⏎28,99` has its two muggy hours at 0.7%, and counts them in the headline.
- **A paste that's too large to keep gives way to the paste before it, under the same name.** Paste four hours, and then seven years. The page says that changes couldn't be saved. After a reload, "Pasted weather" is the four hours again, with no notice. Six years were kept.
- **The download doesn't say that it's shifted,** so a shifted file can be passed on as the real year's.

## 2027-01-09, at dc35542

The code is as it was for the review above, whose bugs aren't repeated here.

**Tried,** on the built page in Chromium: whether a plan's water adds up once its air goes round again; 450 random drags, slides, switches and undos, with reloads; about 900 years under odd plants, of which the slowest took about two seconds; ten years at the limits of every price and flow; sorting and paging the hourly table; a phone's width and touch; typing while the hours play; no storage, worker or Wasm; and about seventy more pastes and files, among them ones laid out like NOAA's, NASA's, Environment Canada's and TMY3. A UTF-16 file, and an EPW file that's copied out of a spreadsheet with tabs, are refused, and the dialog says so.

### Bugs, worst first

Settings are the defaults unless they're given. In an input, ⏎ is a line break.

1. **Air that goes round again drains water that never came in.** Switch the make-up unit off, and set Least outside air to 1, Highest humidity to 40 and Chiller performance to 9. Paste `28,80`, and trace that hour.
   - Right: 69 L drained at the very most. The plan takes in 1 kg/s of air at 19.1 g/kg, and its pad is idle. The footer says that servers add no water, and that sending air round again can't dry or dampen the room.
   - Seen: Chill + reheat drains 989 L, on the chart and in the download, and the chiller is billed for condensing it. The air goes to the servers at 6.2 g/kg, and comes back at 8.9. The Humid tropics drain 9,335 m³ with these settings, and 2,683 m³ with a performance of 8.
   - It happens by hand at the defaults too. Choose Cheapest, which takes 100% return air, and slide Chill to its end and Reheat to 20 °C. With no outside air and no pad, it drains 1,597 L/h and is "Fit for the servers", with no warning. README.md says that a journey set by hand is warned of whenever the room wouldn't stay as it is.

2. **In °F, the usual mark for a missing dew point is counted as dry air.** Paste `Temp (F),Dew point (F)⏎86,75⏎86,-99⏎86,-99.9`.
   - Right: one hour, which needs the chiller, and two lines reported. That's what `Temp (C),Dew point (C)⏎30,24⏎30,-99⏎30,-99.9` gives. No air at 86 °F has such a dew point.
   - Seen: three hours, and no line reported. Each missing reading is 0% humidity, and joins the headline as Mix + evaporate, with 581 L of water.

3. **A date that's joined to its hour by a colon loses 23 hours of each day.** Paste `datetime,temp,rh⏎2026-07-01:00,16,50⏎2026-07-01:01,16,50⏎2026-07-01:15,35,50`.
   - Right: three hours. README.md only leaves out a reading whose time differs in its minutes or seconds, and SPEC.md has the counts total the hours supplied.
   - Seen: one hour. The Hot desert, written that way, is just its midnights: 330 of 365 hours and $747, in place of 7,170 of 8,760 and $36,488. The dialog says that the rest are left out "since each hour counts once", and the page then says nothing of them.

4. **A failed reading can become the headings, and turn the rest of a table from °F to °C.** Paste `Time,Temp (F),RH (%)⏎13:00,50,70⏎14:00,Temp error,RH error⏎15:00,50,70⏎16:00,77,40`.
   - Right: three hours, at 10, 10 and 25 °C, with line 3 reported. It has its own time, so it's no table's headings. With `error,error` on that line, 15:00 stays at 10 °C.
   - Seen: 15:00 is 50 °C, and Mix + chill at $30.78 in place of Mix at $0. 16:00 is refused as out of range. The dialog adds that it read from "Temp error" and "RH error".

5. **A column that's no temperature is read as one, ahead of the one that is.** Paste `Time,Dry cooler fan (%),Temp (C),RH (%)⏎13:00,15,26,70`.
   - Right: 26 °C, which is Predry + mix at $29.81. Only one heading names a temperature, and the fan's says that it's a percentage.
   - Seen: 15 °C, which counts in the headline. The dialog names the column, but doesn't warn. Columns headed `Attempts`, `Laundry kWh` and `Temp quality` are read as the temperature too.

6. **In a table that's split by spaces, a unit in a heading can move the columns.** Paste `Date Hour Temp (C) RH⏎4 Jul 13 26 70`.
   - Right: 26 °C, or else the line reported, as it is without the `(C)`.
   - Seen: the hour of the day is the temperature, so it's 13 °C and Mix at $0. The dialog says that it read from "Temp" and "RH".

### Known gaps that could hurt, for the owner to decide

- **Twelve monthly tables, pasted one after another, slide down the calendar.** Each repeated line of headings takes up an hour, so by December the row marked "12 h" holds 01:00, and the afternoon's chilling is drawn at night. The counts are right, but the headline says "11 lines couldn't be read" of a whole year.
- **A building's own log can be read from the wrong sensor.** `Time,OAT (F),SA Temp (F),OA RH (%)⏎13:00,86,55,50` pairs the supply air's 55 °F with the outside humidity. `Temp setpoint` and `RH setpoint` win over a `Temp` and an `RH` on their right. With Indoor and Outdoor on a line above `Temp,RH,Temp,RH`, the indoor pair is read. Each puts an hour that needs the chiller in the headline.
- **"It can't last" is said of journeys that would.** With 35 °C and 20% outside, choose Cheapest, and slide Mix to 1% and Evaporate to 9 °C. The page says that the room would get damper with each pass. With 99% outside air, it would settle about 0.04 g/kg damper.
