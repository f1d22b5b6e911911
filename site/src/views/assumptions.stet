// What the figures take for granted.
pub view Assumptions() {
  <footer>
    <p>
      <b>"How an hour is sorted. "</b>
      "Each listed treatment is tried at its thriftiest, and the hour gets the one that costs least in electricity and water. "
      "But air isn't preheated just to save 5 mg/kg of water or less, in an hour that outside air could do. "
      "A tie goes to the one that's higher in the table. Switching a stage off strikes out the treatments that need it."
    </p>
    <p>
      <b>"Shifting the weather. "</b>
      "Every hour is made that much warmer or cooler, within −60 to 60 °C. It keeps its moisture in g/kg, so its humidity changes. "
      "An hour that's cooled past its dew point is saturated, and the dew isn't counted as drained. "
      "Air that you type or drag isn't shifted, and 0 brings back the weather as it was supplied."
    </p>
    <p>
      <b>"The make-up unit. "</b>
      "Pretreat chills or heats just the outside air, and is billed for that share of the airflow. It needs the chiller or the heater to be on. "
      "Air that's damper than the whole outline can be predried, just far enough, and air that's below the lowest dew point can be preheated for the pad. "
      "Those hours don't count as outside air doing the job."
    </p>
    <p>
      <b>"Return air. "</b>
      "Servers add heat and no water, so return air is the intake plus their heat, up to 60 °C. "
      "It's as moist as the air that leaves Pretreat, held within the outline. Sending it round again can't dry or dampen the room. "
      "When you set the legs by hand, return air stays where it was, and the page says if the room wouldn't stay at that temperature, or would get drier or damper."
    </p>
    <p>
      <b>"What's left out. "</b>
      "This is a first estimate, at sea level. It ignores fans, pumps, the pad's bleed and the chiller's own water. "
      "The sample years are made up, and the presets leave out ASHRAE's floor of 8% humidity."
    </p>
  </footer>
}
