# Air path through cooling

How many hours a year can outside air cool a data center? This page draws air's journey across a chart of temperature against moisture, shows the cooling, water and outside air that each leg demands, and sorts a year of weather by the treatment that each hour needs. It runs in the browser, with no server. It's written in Stet, whose pages are experimental, and has only been tried in Chromium.

    stet run --watch    # serves it at http://127.0.0.1:8080
    stet test           # the tests, of which the page's need Chromium
    stet prove          # the proofs
    stet release        # writes the site to site/dist

## What the figures rest on

The owner has settled these. The figures are for the sample years, at the default settings unless they say otherwise.

- **Return air follows the intake.** In each hour's plan, and on the chart with Cheapest chosen, it's the intake plus "Servers warm it by". An hour that can't stay warm enough gets the heater, or is unreachable. Return air stops at 60 °C, so an intake of 40 °C with a rise of 25 °C is billed as 20.
- **A make-up unit treats the outside air before it's mixed.** Its leg, Pretreat, either chills, as far as the coil goes and while the chiller is on, or heats, up to 60 °C and while the heater is on. It's billed for just the outside air, and is idle with 100% return air.
- **The main coil dries all of the air.** It chills it to the dew point, with no bypass, and a heater warms it back. So with Least outside air at 1%, the Humid tropics cost $252,000 with the make-up unit, and $1,359,000 without it.
- **The headline counts the hours when outside air is cheapest,** and not all those that it could do. Water at $25/m³, or electricity at a cent, takes the Hot desert from 7,174 hours to about 5,325.
- **There are twelve treatments.** Only the last three use the make-up unit, and they don't count in the headline.
  - **Predry + mix** is for outside air that's damper than any in the outline. Pretreat chills it just far enough to be no damper. It's mixed with 1 to 99% return air, and may be chilled.
  - **Predry + reheat** is the same, but reheats the mixture in place of chilling it.
  - **Preheat + evaporate** is for outside air that's drier than the lowest dew point. Pretreat heats it, it may be mixed, and the pad wets it.
- **The make-up unit starts switched on,** and Reset switches it on. Settings that were saved before there was one open with it off, so their figures stay.
- **The presets have no floor of 8% humidity,** though ASHRAE's classes do.
- **Shift the weather by** makes every hour of the chosen weather warmer or cooler, from −10 to 10 °C in tenths, with the same moisture in g/kg, so its humidity in percent changes. (For air that can't exist, see A shifted hour, below.)
  - The headline, dots, calendar, totals, both tables and the download give the shifted hours, and so does tracing or playing one. While the shift isn't 0, the headline's panel says so.
  - It does nothing to outside air that's typed or dragged, or to the paste dialog's preview, and changing it doesn't move the journey.
  - The weather that was supplied is never altered, so going back to 0 gives exactly the first figures.
  - It's saved, undone and reset with the other settings, and stays when other weather is chosen or pasted. It starts at 0, as do settings that were saved before there was one.
- **A paste replaces the last one,** and Undo doesn't bring it back.

## Using it

- **Drag the points** for outside air, return air, pretreating, mixing, evaporating, chilling and reheating, or the five edges of the intake outline. The arrow keys, the sliders and the fields do the same. Pretreat chills to the left and heats to the right. Escape calls off a drag, and Ctrl+Z undoes one.
- **Choose Cheapest,** and the legs set themselves as you move the outside air.
- **Paste weather:** a line for each hour, with a temperature and a humidity or dew point, in °C or °F. Spreadsheet columns, CSV and EPW files work. Until then, there are five made-up years.
- **Click a dot or the calendar** to trace that hour, or play the hours in turn.
- **Download all,** under Hour by hour, gives one file for the weather and settings that are chosen at the click. That includes a field that's just been typed in, and the file then comes once that year has been sorted.
- **Switch a stage off,** or change a limit or a price, and the year is sorted again.

The settings and the pasted weather are kept in the browser. Ten years of weather can be sorted, but are too much to keep, and the page says so. Undo covers the journey and the settings, but not the choice of weather. A change in another tab calls off a drag, stops the playing and clears Undo.

## The rules, and how they're checked

The rules in these five lists are proved for every input, apart from what a line says is only tested.

**The air and its legs**

- No point holds more moisture than saturated air.
- All the water that enters a journey reaches the servers or is drained, to the milligram for each kilogram of air. Water only drains from saturated air, and a leg that drains any lists it among its demands.
- The mixed point's temperature lies between the return air's and that of the outside air as it leaves Pretreat. The mixture has the enthalpy of its parts, to within 17 J/kg. If it fogs, it's at the first hundredth of a degree at which saturated air has that enthalpy.
- Evaporation keeps the air's enthalpy, to within 3 J/kg, and goes no further toward the wet bulb than the pad's efficiency. Reheating keeps its moisture. The chiller's and the heater's loads are the air's change in enthalpy.
- The make-up unit only chills with the chiller on, and no colder than the coil. It only heats with the heater on, and that keeps the moisture. With 100% return air it's idle.

**Each hour's plan**

- It uses a listed treatment, keeps to the plant's limits, and ends inside the outline. With Cheapest chosen, the journey for the chart is that plan's.
- It never counts on heat that the servers didn't give. Its return air is as warm as its intake plus their rise, up to 60 °C.
- It never drains more water than its outside air and its pad leave behind, but for 0.05 g/kg.
- An hour is marked unreachable only if no listed treatment can reach the outline.
- No listed treatment can reach the outline for less, and a tie goes to the earlier one. This leaves out running the first of two paid stages by less than a tenth of a degree (see Token amounts, below). And an hour may stay in the headline though preheating would cost less, by no more than the price of 5 mg/kg of water.
- An hour that's in the headline with the make-up unit off is only preheated if that saves more than 5 mg/kg of water.
- An hour that needs nothing, or that mixing alone can do, is always in the headline, whatever the prices. No hour in the headline runs the chiller, the heater or the make-up unit.
- Switching the make-up unit on never makes an hour dearer or unreachable. Only the last three treatments use it, and they're never given while it's off.

Those rules compare the plan with every way of running a listed treatment in whole percentages of return air and hundredths of a degree. To count, a way has to hold the room at a steady temperature, and not make it damper or drier with each pass. **So they say nothing of a damper that's set between two percentages,** which matters when the outline is narrow. With an outline from 22 to 23 °C, 674 of the Far north's hours go to the heater for want of one.

**The bill and the counts**

- The chiller's electricity is its load over its performance, rounded up to a joule. An hour's cost is its electricity and water at the page's prices.
- An hour is charged for just the outside air's share of the make-up unit's electricity, rounded up to a joule, and of its drained water.
- Sorting gives each hour its own plan's treatment, electricity, water, drained water and cost. Each treatment's figures are its hours' added up, and the year's are all the hours'.
- Each count is the number of hours that got that treatment. With the unreachable, the counts total the hours that were read. The headline's number is the sum of the first four.

**The shift**

- It moves every hour's temperature by just that much, stopping at −60 and 60 °C, and keeps the hours' number, order and times.
- It never adds moisture, and only takes any from an hour that it has cooled to saturation.
- A shift of 0 gives exactly the weather that was supplied. That the page always shifts from that weather is only tested.

**Pasted weather**

- No line goes missing, unless the whole text is refused. Each one that isn't blank or a heading becomes an hour, or is set aside as a line of units, a line that can't be read, or a further reading in an hour that's already counted. A heading is the one line that names the columns, or one of an EPW file's opening lines at the top of the text.
- That the hours are the right ones is only tested. That covers splitting the text into lines, choosing the headings, columns and units, knowing the lines that aren't weather, reading the numbers, knowing a table of fractions, telling which times are in the same hour and counting it once, and placing hours in the calendar. So check the columns and the ranges that the dialog shows.

The search for a plan is also proved never to panic. The other proofs are about calls that return.

**Checked as the page runs:** that saved settings and weather are in range, and not above saturation, when they're read back.

**Only tested:**

- What the proofs take as given: that the saturation, humidity and enthalpy formulas match the handbook, how moist the return air is, which journeys would make the room damper or drier, which air the last three treatments are for, and how far predrying goes.
- That with the make-up unit off, the figures are what they were before there was one.
- That a journey set by hand is warned of whenever the room wouldn't stay as it is.
- Turning figures for a kilogram of air into kilowatts, liters and dollars.
- That the year on show, and the one that's downloaded, is the one for the weather and settings that are chosen, and everything else that's drawn, dragged or saved.

## Where the brief was silent

- **Cheapest** means the least cost of electricity and water, at the page's prices, with one exception. If Preheat + evaporate would be cheapest, the next cheapest treatment is in the headline, and preheating saves 5 mg/kg of water or less, the hour gets that treatment. That only comes up when electricity is free, or nearly, and costs at most 1.8 L an hour at 100 kg/s. Fans, pumps, the pad's bleed and the chiller's own water are left out.
- **Token amounts.** The search doesn't try the first of two paid stages at less than a tenth of a degree, unless that's all that the air needs or can take. Rounding makes such a touch look like a saving, and would file plain Chill, Reheat or Evaporate hours under two stages. That it would never save as much as 30 J/kg of electricity, and for preheating 5 mg/kg of water besides, is only tested. Larger amounts are priced as they round.
- **Return air is mixed in whole percentages,** which can step over a narrow corner of the outline. With the humidity edge at 40%, that sends about 22 of the Cool coast's hours to the chiller or the heater.
- **The listed treatments** are the twelve in the page's table, less those that need a stage that's switched off. Reheat, Chill + reheat and Preheat + evaporate may also mix.
- **Outside air does the job** in the hours whose cheapest treatment needs no chiller or heater.
- **Return air** is as moist as the air that leaves Pretreat, held within the outline, and never past saturation. A plan that mixes has to leave the intake within 0.05 g/kg of that moisture, or the room would get damper or drier with each pass. Return air of a fixed moisture would dry the room for free, and overstate the answer.
- **Of two plans for one treatment that cost the same,** an hour gets the one with more return air. With Cheapest chosen, unreachable air is drawn untreated.
- **By hand,** return air stays where the cheapest plan had it, or else comes from the outline's warmest edge, so that one leg doesn't move the points before it. It's never reckoned from an intake beyond the coolest or the warmest edge. If some is mixed in, and it's more than 0.1 °C from the intake plus the rise, the page says that the room wouldn't stay at that temperature. If it's more than 0.05 g/kg damper than the intake, the page says that the room would get drier, even when the intake is outside the outline. It says that the room would get damper only of an intake that's inside.
- **Pretreat keeps its setting** while 100% return air idles it, and takes it up again when outside air comes in.
- **Grips and labels make way for each other.** A leg's grip swings round its point, an edge's slides along its line, and the one that's being dragged stays under the pointer. Outside air's stays on its point, where it can cover the printing on the chart.
- **The air** is at sea level, from −60 to 60 °C, and saturates over liquid water. Evaporation follows constant enthalpy, which is close to constant wet bulb.
- **A shifted hour** is still air that can exist. One that's cooled below its dew point is saturated at its new temperature, since no point may hold more. What it loses is dew outdoors, which never enters the plant, so it isn't counted as drained. One that would pass −60 or 60 °C stops there.
- **Changing the shift lets go of a traced hour,** as choosing other weather does. The air stays on the chart but is no longer that hour's, so the journey loses the hour's name, and any playing stops.
- **The headings** are the first line, of the top thirty, that names the columns and has hours under it. A later table is read by its own headings, though that line is reported as unread. A table with no headings has to be two numbers to a line, perhaps after a date and a time.
- **Units** come from a column's heading, or else from a line with no numbers directly under the headings, or else from a lone C or F after the column's name, as in `temp_f`, or else from the dialog. So the F in `Hall F temp` is never a unit, and the one in `Temp hall F` only if none is stated. A dew point with none of its own has the temperature's. A line that gives no degrees for those columns, and doesn't rule one out, is reported as unread, and so is one that's split by spaces and hasn't a word for each heading.
- **A column in another kind of unit is never read.** A temperature or a dew point can only be in °C or °F, and a humidity in %. One that's called absolute, specific or a ratio is only read if it's stated to be in %, and there's no other. If that leaves a table no column, each of its lines is reported with the reason. So are the lines under any later heading that puts such a unit over a column that's being read. Brackets hold other things than units, so only the common ones are known, such as g/kg, g/m³, gr/lb, ppm, kJ/kg, hPa, kW and K. A unit that isn't known counts as none.
- **A wet bulb or a dew point is never the temperature,** whether it's spelled out or written as WB or DP.
- **Humidities are taken as fractions** when every hour of a table has 1.05 or less, and none of those cells has a % sign. The dialog says so. Lines that are left out have no say.
- **Of several temperature or humidity columns,** one that says outside, outdoor or OA is read first, and one that says indoor, supply, max or the like is read last. Otherwise it's the leftmost, and a humidity before a dew point. The dialog names the two that it read.
- **An hour is counted once.** A reading is left out when its time differs from the last counted hour's only in its minutes or seconds, and the dialog says how many were. A time that repeats exactly is another hour. This only works for a time that's written with a colon, so 0015, a column of minutes, and an EPW file's minutes aren't noticed. The time is what's under the headings that say time or date, and if that has no minutes, the first clock time ahead of the temperature too.
- **An EPW file's opening lines are never hours.** They're known by their first cell, such as LOCATION or DATA PERIODS. Those that don't open the text are reported, and leave no gap in the calendar.
- **A summary is reported and left out,** and leaves no gap either. That's a line with no time like 13:00, which has one of these words before its first digit: average, averages, avg, mean, median, minimum, min, maximum, max, total, totals or sum. So one that's unlabeled, is in another language, starts with a year or has a time is still counted as an hour. And the hours of a station called Max Planck are left out, unless they have such times.
- **The other lines are taken as one hour each,** starting at midnight, whatever their times say. A line that can't be read leaves a gap in the calendar, unless another line has its hour. It's reported and counted apart, and so is any line above the headings, since a station's latitude and longitude can't be told from an hour. A reading just past saturation, up to 105% or a degree of dew point, is taken as saturated.

## The code

It's all in site/src. rules/ has the physics, the search and the tallies, in whole numbers, and proofs/ has the longer proofs: start with cheapest_plan, switching and sorted_year. weather/ reads and makes up weather, and chart/ has the geometry. None of those has vars or views, which are in state/ and views/.

The page uses Stet's look, icons, data table, tabs, dialog, tooltips, shortcuts, uploads and undo. It leaves extra/zoomable, since a drag on the chart moves a point and the scales fit the weather by themselves. It leaves extra/sortable's dragging, since that has a finger rest before it lifts anything.
