// The fields that zoom in on part of the typical day.
import ../../share/slots { Hour, Hours, hour_label }

// `on.zoom` gets the hours that were chosen.
pub view ZoomControls(shown: Hours, whole: Hours, on.zoom: Hours) {
  <div class="row screen-only zoom" role="group" aria-label="Zoom">
    <HourChoice
      label="From"
      hour={shown.start}
      earliest={whole.start}
      latest={whole.end - 1}
      on.choose={on.zoom(Hours { start: value, end: max(shown.end, value + 1) })}
    />
    <HourChoice
      label="To"
      hour={shown.end}
      earliest={whole.start + 1}
      latest={whole.end}
      on.choose={on.zoom(Hours { start: min(shown.start, value - 1), end: value })}
    />
    <button disabled={shown == whole} on.click={on.zoom(whole)}>"Whole day"</button>
  </div>
}

// Only the address remembers a zoom, so the field is never stored as unsaved typing.
view HourChoice(label: Str, hour: Hour, earliest: Int, latest: Int, on.choose: Hour) {
  <label>
    {label}
    <select aria-label={label} data-never-store="" value={hour} on.change={on.choose(value)}>
      for choice in earliest..=latest { <option value={choice}>{hour_label(choice)}</option> }
    </select>
  </label>
}
