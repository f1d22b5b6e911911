# Air path through cooling

How many hours a year can outside air cool a data center? This page draws air's journey across a chart of temperature against moisture, shows the cooling, water and outside air that each leg demands, and sorts a year of weather by the treatment that each hour needs. It runs in the browser, with no server. It's written in Stet, whose pages are experimental, and has only been tried in Chromium.

    stet run --watch    # serves it at http://127.0.0.1:8080
    stet test           # the tests, some of which need Chromium
    stet prove          # the proofs
    stet release        # writes the site to site/dist

## Questions for the owner

The brief doesn't settle these, and each can change the answer. The figures are for the sample years, at the default settings unless they say otherwise.

1. **Should return air follow the intake?** It's always the outline's warmest air plus the servers' heat, even when the intake is cooler. With Least outside air at 50%, air at 0 °C mixes to 18.5 °C and is counted, though the room would settle at 10 °C. So the headline is too high by about 3,100 of 8,624 hours in the Far north at 30%, and 2,700 of 8,561 on the Cool coast at 50%. At 10% or less, the three cool samples lose none. The alternative is to work out where the room settles, which gives each hour's plan its own return point. Return air also stops at 60 °C, so under A3 a rise of 25 °C is billed as 20.
2. **Should a line's time be read?** Each line counts as an hour, so readings every 15 minutes give four times the hours, energy and cost, with no warning. The alternative is to read the times, and then warn or average.
3. **Should the coil be able to dry just part of the air?** It chills all of it to the dew point, and a heater warms it back. So raising Least outside air from 0 to 1% takes the Humid tropics from $269,000 to $1,434,000. The alternative is a bypass round the coil.
4. **Should the headline count the hours that outside air could do?** It counts those where that's cheapest. Water at $25/m³, or electricity at a cent, takes the Hot desert from 7,174 hours to about 5,325.
5. **Should a treatment both heat and wet the air?** None does, so with the dampers off, 3,041 hours in the Far north are unreachable for being too dry.
6. **Should the presets have ASHRAE's floor of 8% humidity?** Under A2, 4,131 of the Far north's plans end below it.
7. **Should humidities that are all 1 or less be taken as fractions?** 0.89 is read as 0.89%, and only the range in the dialog gives it away.
8. **Should a paste keep the one before?** It replaces it for good, and Undo doesn't bring it back.

## Using it

- **Drag the points** for outside air, return air, mixing, evaporating, chilling and reheating, or the five edges of the intake outline. The arrow keys, the sliders and the fields do the same. Escape calls off a drag, and Ctrl+Z undoes one.
- **Choose Cheapest,** and the legs set themselves as you move the outside air.
- **Paste weather:** a line for each hour, with a temperature and a humidity or dew point, in °C or °F. Spreadsheet columns, CSV and EPW files work. Until then, there are five made-up years.
- **Click a dot or the calendar** to trace that hour, or play the hours in turn.
- **Switch a stage off,** or change a limit or a price, and the year is sorted again.

The settings and the pasted weather are kept in the browser. Ten years of weather can be sorted, but are too much to keep, and the page says so. Undo covers the journey and the settings, but not the choice of weather. A change in another tab calls off a drag, stops the playing and clears Undo.

## The rules, and how they're checked

Proved, for every input:

- No point holds more moisture than saturated air.
- All the water that enters a journey reaches the servers or is drained, to the milligram for each kilogram of air. Water only drains from saturated air, and a leg that drains any lists it among its demands.
- The mixed point's temperature lies between the outside air's and the return air's, where the mixture has the enthalpy of its parts, to within 17 J/kg. If it fogs, it's at the first hundredth of a degree at which saturated air has that enthalpy.
- Evaporation keeps the air's enthalpy, to within 3 J/kg, and goes no further toward the wet bulb than the pad's efficiency. Reheating keeps its moisture. The chiller's and the heater's loads are the air's change in enthalpy.
- An hour's plan uses a listed treatment, keeps to the plant's limits, and ends inside the outline. With Cheapest chosen, the journey for the chart is that plan's.
- An hour is marked unreachable only if no settings of any listed treatment reach the outline.
- No settings of any listed treatment reach the outline for less than the hour's plan, and if some cost the same, the hour has the earlier treatment. This leaves out Evaporate + chill and Chill + reheat where the first stage runs by less than a tenth of a degree (see Token amounts, below).
- A treatment that's counted as outside air doing the job never runs the chiller or the heater. An hour that needs nothing, or only mixing, is always counted, whatever the prices.
- Each count is the number of hours that got that treatment, and the counts, with the unreachable, total the hours. The headline's number is the sum of the first four counts.
- The sort that the page calls gives each hour its own plan's treatment, electricity, water, drained water and cost. Each treatment's figures are its hours' added up, and the year's are all the hours'.
- The chiller's electricity is its load over its performance, rounded up to a joule, and an hour's cost is its electricity and water at the page's prices.
- Each line of a pasted text becomes an hour or is reported by its number, unless it's blank or a heading, or the whole text is refused. A heading is the one line that names the columns, or one at the top of an EPW file that starts with one of that format's keywords. Splitting the text into lines, choosing the headings, columns and units, and reading a line rightly are only tested.

In those, "settings" are whole percentages of return air and hundredths of a degree, and to "reach" the outline they mustn't make the room damper with each pass (see Return air, below). Nothing proves that the room would stay warm enough, and it may not (question 1).

The search is also proved never to panic. The other proofs are about calls that return.

Checked as the page runs: that saved settings and weather are in range, and not above saturation, when they're read back.

Only tested: that the saturation, humidity and enthalpy formulas match the handbook; where the return air lies, and which journeys can last, both of which the proofs take as given; turning figures for a kilogram of air into kilowatts, liters and dollars; handing the hours to the worker, and keeping its answer with the weather and settings that it's for; and everything that's drawn, dragged, saved or shown.

## Where the brief was silent

- **Cheapest** means the least cost of electricity and water, at the page's prices. Fans, pumps, the pad's bleed and the chiller's own water are left out.
- **Token amounts.** The search doesn't try the first of two paid stages at less than a tenth of a degree, unless that's all that the air needs or can take. Rounding makes such a touch look like a saving, and would file plain Chill or Reheat hours under two stages. That it would never save as much as 30 J/kg of electricity is only tested.
- **Return air is mixed in whole percentages,** which can step over a narrow corner of the outline. With the humidity edge at 40%, that sends 16 of the Cool coast's hours to the chiller or the heater.
- **The listed treatments** are the nine in the page's table, less those that need a stage that's switched off. Reheat and Chill + reheat may also mix.
- **Outside air does the job** in the hours whose cheapest treatment needs no chiller or heater.
- **Return air** is the outline's warmest air plus the servers' heat, and is as moist as the outside air, held within the outline. A plan may not evaporate into recirculated air past that moisture, by more than 0.05 g/kg, since the room would get damper with each pass. Return air of a fixed moisture would dry the room for free, and overstate the answer.
- **The air** is at sea level, from −60 to 60 °C, and saturates over liquid water. Evaporation follows constant enthalpy, which is close to constant wet bulb.
- **The presets** follow ASHRAE's classes, without their floor of 8% humidity.
- **The headings** are the first line, of the top thirty, that names the columns and has hours under it. A later table is read by its own headings, though that line is reported as unread. A table with no headings has to be two numbers to a line, perhaps after a date and a time.
- **Of several temperature or humidity columns,** one that says outside, outdoor or OA is read first, and one that says indoor, supply, max or the like is read last. Otherwise it's the leftmost, and a humidity before a dew point. The dialog names the two that it read.
- **Each pasted line is taken as one hour,** starting at midnight, whatever its time says. A line that can't be read is reported and counted apart, and so is any line above the headings, since a station's latitude and longitude can't be told from an hour. A reading just past saturation, up to 105% or a degree of dew point, is taken as saturated.

## The code

It's all in site/src. rules/ has the physics, the search and the tallies, in whole numbers, and proofs/ has the longer proofs: start with cheapest_plan and sorted_year. weather/ reads and makes up weather, and chart/ has the geometry. None of those has vars or views, which are in state/ and views/.

The page uses Stet's look, icons, data table, tabs, dialog, tooltips, shortcuts, uploads and undo. It leaves extra/zoomable, since a drag on the chart moves a point and the scales fit the weather by themselves. It leaves extra/sortable's dragging, since that has a finger rest before it lifts anything.
