# Air path through cooling

This page tells a data center's cooling team how many hours a year outside air can cool its servers. You drag air's journey across a chart of temperature against moisture, into an outline of what the servers accept, and see the cooling, water and outside air that each leg demands. The page also sorts a year of weather by the cheapest treatment for each hour.

It runs in the browser, with no server, and has only been tried in Chromium.

## Sort your own weather

1. With Stet installed, run `stet run` in this folder, and open http://127.0.0.1:8080. The page opens on one of five made-up years.
2. Click **Paste weather**, and paste these lines:

   ```
   Time,Temp (C),RH (%)
   09:00,16,50
   10:00,25,40
   11:00,35,20
   12:00,26,70
   ```

3. Click **Sort 4 hours**.

At the default settings, the headline says "Outside air does the job for 3 of 4 hours", and **Hour by hour** shows why:

| Hour | Treatment | Cost |
|-|-|-|
| 09:00 | Mix | $0 |
| 10:00 | Outside air alone | $0 |
| 11:00 | Evaporate | $2.88 |
| 12:00 | Predry + mix | $29.81 |

Your own weather needs a line for each hour, with a temperature in °C or °F, and a humidity or a dew point. Spreadsheet columns, CSV and EPW files work. The dialog names the two columns that it read, and gives their ranges. Check those, since its guesses have [limits](#limits).

From there, you can drag the points and the outline's edges, or use the arrow keys, sliders and fields. Choose **Cheapest**, and the legs set themselves. Click a dot or the calendar to trace an hour, or play the hours in turn. Change a limit or a price, or switch a stage off, and the year is sorted again.

## What's proved, and what's only tested

`stet prove` proves these for every input:

- **The air.** No point holds more moisture than saturated air. All the water that enters a journey reaches the servers or is drained, to the milligram for each kilogram of air. Water only drains from saturated air, and a leg that drains any lists it.
- **The legs.** Each follows [its physical path](#the-air-and-its-legs), and the make-up unit keeps to its limits.
- **Each hour's plan.** It uses a listed treatment, keeps to the plant's limits, and ends inside the outline. Its [return air](#return-air) has only the heat that the servers gave. It drains no more water than its outside air and its pad leave behind, but for 0.05 g/kg. With Cheapest chosen, the chart is given that plan's journey.
- **The cheapest.** No listed treatment reaches the outline for less, apart from [two small exceptions](#which-plan-is-cheapest), and a tie goes to the earlier one. An hour is only unreachable if none reaches it. Both rules cover whole percentages of return air and hundredths of a degree, in a room that stays steady.
- **The headline.** It counts every hour that needs nothing or only mixing, whatever the prices, and none that runs the chiller, the heater or the make-up unit.
- **The make-up unit.** Switching it on never makes an hour dearer or unreachable. Only the last three treatments use it, and never while it's off.
- **The bill and the counts.** Each hour gets its own plan's treatment, electricity, water and drained water, and [costs what its electricity and water come to](#which-plan-is-cheapest). Each treatment's figures, and the year's, are their hours' added up. With the unreachable, the counts total the hours that were read, and the headline is the sum of the first four.
- **The shift.** It changes each hour's air [as described below](#shifting-the-weather), and keeps the hours' number, order and times.
- **Pasted lines.** None goes missing, unless the whole text is refused. Apart from blank lines and the first table's headings, each becomes an hour, a line of units, a further reading in an hour that's counted, or a line that's reported.

The search is also proved never to panic. The other proofs are about calls that return. Saved settings and weather are checked as they're read back, to be in range and not above saturation.

These are only tested, by `stet test`, which needs Chromium:

- What the proofs take as given. That's the formulas for saturation, humidity and enthalpy, how moist the return air is, which journeys keep a room steady, which air the last three treatments are for, and how far predrying goes.
- That pasted hours are the right ones: their lines, headings, columns, units, numbers, fractions, times and places in the calendar.
- That a skipped token amount would have saved little, and that a year's figures with the make-up unit off match recorded ones.
- The warnings on a journey that's set by hand, and turning a kilogram's figures into kilowatts, liters and dollars.
- That the year on show and in the download is for the chosen weather and settings, and is shifted from the weather as it was supplied.
- Everything else that's drawn, dragged or saved.

## Limits

- Columns are guessed from their names, so `OAWB Temp`, `Temp quality`, a setpoint or `Humidifier output (%)` can be read as the weather. So can an indoor sensor: `Birmingham outside temp` contains "min", and loses to `Indoor temp` on its left.
- A later table that can't be used, a failed row that sounds like headings, or a unit in a heading that's split by spaces can be misread.
- A °F dew point of -99 is counted, and times like `2026-07-01:15` lose hours.
- Rows that are pasted twice count twice. Readings that aren't hourly each count as an hour, unless a time like 13:15 puts them in the same one.
- One stray humidity turns a table of fractions into percentages.
- A summary is counted as an hour if it's unlabeled, is in another language, starts with a year or has a time. The hours of a station called Max Planck are left out, unless they have times like 13:00.
- Each repeated line of headings takes up an hour of the calendar, so monthly tables slide down it.
- Searching for a date finds other days.
- After a reload, a paste that was too large to keep gives way to the one before it.
- The download doesn't say that it's shifted. A finger's tap on the calendar, straight after a shift is typed, puts the hour's air on the chart without that shift.
- Whole percentages of return air can step over a narrow outline. With one from 22 to 23 °C, 674 of the Far north's hours go to the heater for want of a damper set between two.
- "It can't last" is also said of some journeys with little return air, which would soon settle.

## The rules

### The air and its legs

The air is at sea level, from −60 to 60 °C, and saturates over liquid water. The outline's presets follow ASHRAE's classes, without their floor of 8% humidity.

- **Pretreat** is a make-up unit, which treats the outside air before it's mixed. It chills as far as the coil goes while the chiller is on, or heats to at most 60 °C while the heater is on, which keeps the moisture. With 100% return air it's idle.
- **Mix** gives a temperature between those of its two airs, and their enthalpy to within 17 J/kg. A mixture that fogs is at the first hundredth of a degree at which saturated air has that enthalpy.
- **Evaporate** keeps the enthalpy to within 3 J/kg, and goes no further toward the wet bulb than the pad's efficiency.
- **Chill** dries all of the air by taking it to its dew point, with no bypass. **Reheat** keeps the moisture. The load on each is the air's change in enthalpy.

### Return air

Return air is as warm as the intake plus "Servers warm it by", up to 60 °C. It's as moist as the air that leaves Pretreat, held within the outline and never past saturation. A plan that mixes has to leave the intake within 0.05 g/kg of that moisture, so that the room stays steady. An hour that can't stay warm enough gets the heater, or is unreachable.

By hand, return air stays where the cheapest plan had it, or else comes from the outline's warmest edge. It's never reckoned from an intake beyond the coolest or the warmest edge. If some is mixed in, the page warns when it's more than 0.1 °C from the intake plus the rise. It also warns when the intake is over 0.05 g/kg drier than it, or is inside the outline and that much damper.

### The treatments

The listed treatments are the twelve in the page's table, less those that need a stage that's switched off. Reheat and Chill + reheat may also mix. The last three use the make-up unit:

- **Predry + mix** is for outside air that's damper than any in the outline. Pretreat chills it just far enough to be no damper. It's mixed with 1 to 99% return air, and may be chilled.
- **Predry + reheat** is the same, but reheats the mixture in place of chilling it.
- **Preheat + evaporate** is for outside air that's drier than the lowest dew point. Pretreat heats it, it may be mixed, and the pad wets it.

The headline counts the hours whose cheapest treatment needs no chiller or heater, and not all those that outside air could do. So water at $25/m³ takes the Hot desert from 7,174 hours to about 5,325.

### Which plan is cheapest

An hour costs its electricity and water at the page's prices. Fans, pumps, the pad's bleed and the chiller's own water are left out. The chiller's electricity is its load over its performance. The make-up unit's electricity and drained water count for just the outside air's share. Electricity is rounded up to a joule.

Of two plans for one treatment that cost the same, an hour gets the one with more return air. With Cheapest chosen, unreachable air is drawn untreated. There are two exceptions to taking the cheapest, since rounding can look like a saving:

- **Preheating.** An hour that would otherwise be in the headline is only preheated if that saves more than 5 mg/kg of water. This is proved. It only matters when electricity is nearly free, and costs at most 1.8 L an hour at 100 kg/s.
- **Token amounts.** The first of two paid stages isn't run by less than a tenth of a degree, unless that's all that the air needs or can take. That forgoes under 30 J/kg of electricity, and for preheating that much water besides.

### Shifting the weather

"Shift the weather by" makes every hour warmer or cooler by up to 10 °C, in tenths, stopping at −60 and 60 °C. An hour keeps its moisture in g/kg. If it's cooled below its dew point it's saturated, and what it loses isn't counted as drained. The supplied weather is never altered, so a shift of 0 gives exactly the first figures.

The headline names any shift. It and the dots, calendar, totals, tables, download, tracing and playing all give the shifted hours. The shift doesn't affect air that's typed or dragged, or the paste dialog's preview. Changing it doesn't move the journey, but lets go of a traced hour and stops any playing, as choosing other weather does. It stays when other weather is chosen or pasted.

### Reading pasted weather

- **Headings** are the first line, of the top thirty, that names the columns and has hours under it. Any line above them is reported. A later table that names its columns is read by its own headings, though that line is reported. With no headings, a line has to be two numbers, perhaps after a date and a time.
- **Columns** that say outside, outdoor or OA are preferred, and those that say indoor, supply, max or the like come last. Otherwise the leftmost is read, and a humidity before a dew point. A name that says wet or dew, or has WB or DP as a word or run into "temp", isn't taken for the temperature.
- **Units** come from the heading, then from a line with no numbers directly under it, then from a lone C or F after the name, and last from the dialog. So the F counts in `temp_f`, but not in `Hall F temp`. A dew point with no unit has the temperature's. A line of units is reported if it gives no degrees and rules out no column, or is split by spaces and hasn't a word for each heading.
- **Other units** rule a column out, if they're common ones such as g/kg, g/m³, gr/lb, ppm, kJ/kg, hPa, kW and K. An unknown one counts as none. A temperature or a dew point has to be in °C or °F, and a humidity in %. A humidity that's called absolute, specific or a ratio is only read if it's stated in %, and there's no other. If no column is left, or a later heading puts such a unit over one, each line below is reported with the reason.
- **Humidities** are taken as fractions when every counted hour of a table has 1.05 or less, with no % sign, and the dialog says so. Up to 105%, or a dew point a degree too high, is taken as saturated.
- **A further reading** is left out, and the dialog counts it, when its time differs from the last counted hour's only in the minutes or seconds after a colon. A time that repeats exactly is another hour. The time is what's under headings that say time or date. If that has no minutes, the first clock time ahead of the temperature is added.
- **A summary** is reported. That's a line with no time like 13:00, and one of these words before its first digit: average, averages, avg, mean, median, minimum, min, maximum, max, total, totals or sum.
- **An EPW file's opening lines** are known by their first cell, such as LOCATION, and aren't hours. They're reported unless they open the text.
- **The calendar** takes the other lines as one hour each from midnight, whatever their times say. A line that can't be read leaves a gap, unless another has its hour. Summaries and EPW opening lines leave none.

### Dragging, saving and downloading

Pretreat chills to the left and heats to the right, and keeps its setting while 100% return air idles it. Grips and labels make way for each other: a leg's grip swings round its point, an edge's slides along its line, and one that's being dragged stays under the pointer. Outside air's stays on its point, where it can cover the chart's printing.

Escape calls off a drag, and Ctrl+Z undoes one. Undo covers the journey and the settings, but not the choice of weather. A paste replaces the last one, and Undo doesn't bring that back. A change in another tab calls off a drag, stops the playing and clears Undo.

The settings and the pasted weather are kept in the browser. Ten years can be sorted but are too much to keep, and the page says so. The page starts with the make-up unit on and no shift, and Reset restores both. Saved settings that don't mention the shift open with none, and those from before there was a make-up unit open with it off.

Download all, under Hour by hour, gives one file with every hour, for the weather and settings at the click. That includes a field that's just been typed in, so the file may wait for the year to be sorted.

## The code

The page is written in Stet, whose pages are experimental. `stet run --watch` follows your edits, and `stet release` writes the site to site/dist. The code is in site/src:

| Folder | What's there |
|-|-|
| rules/ | The physics, the search and the tallies, in whole numbers. Start with search.stet. |
| weather/ | Reading weather, from reading.stet, and making it up. |
| promises/ | The promises that take a proof of their own. The others are claims on their functions and types. |
| proofs/ | The lemmas behind them. Start with any_settings.stet. |
| chart/ | The chart's geometry. |
| state/, views/ | The page's vars and views. Read state/latest.stet before you add a control. |

The page uses Stet's look, icons, data table, tabs, dialog, tooltips, shortcuts, uploads and undo. It leaves extra/zoomable, since a drag on the chart moves a point and the scales fit the weather by themselves. It leaves extra/sortable, since that has a finger rest before it lifts anything.
