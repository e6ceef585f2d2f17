// A cargo bike, with a child in each seat and the freight written on its box.
import ../../share/load { Load }

const box_left = 104
const seat_width = 16

pub view BikePicture(load: Load) {
  live box_width = max(48 + min(load.bulk(), 200) / 4, 12 + load.seats * seat_width)
  live box_right = box_left + @box_width
  live first_seat = box_left + (@box_width - (load.seats - 1) * seat_width) / 2

  <svg
    class="bike-picture"
    viewBox="0 0 {@box_right + 36} 104"
    role="img"
    aria-label="A cargo bike for {load.in_words()}"
  >
    <circle class="wheel" cx="28" cy="77" r="24"/>
    <circle class="wheel" cx={@box_right + 15} cy="84" r="17"/>
    <path class="frame" d="M28 77 L50 42 L62 82 Z M50 42 L92 50 M62 82 L94 62 M88 22 L98 86"/>
    <path
      class="frame"
      d="M62 82 L98 86 H{@box_right - 12} L{@box_right + 8} 58 L{@box_right + 15} 84"
    />
    <path class="grip" d="M50 42 L47 31 M39 30 H56 M88 22 L76 19"/>
    for seat in 0..load.seats {
      x = @first_seat + seat * seat_width
      <g class="child">
        <rect x={x - 6} y="38" width="12" height="14" rx="5"/>
        <circle cx={x} cy="30" r="6"/>
      </g>
    }
    if load.seats == 0 and load.kilos > 0 {
      <rect class="crate" x={box_left + 6} y="24" width={@box_width / 2} height="26" rx="2"/>
      <rect
        class="crate"
        x={box_left + 8 + @box_width / 2}
        y="34"
        width={@box_width / 2 - 16}
        height="16"
        rx="2"
      />
    }
    <path class="box" d="M{box_left - 2} 48 H{@box_right} L{@box_right - 14} 81 H{box_left + 2} Z"/>
    if load.kilos > 0 {
      <text x={box_left + @box_width / 2 - 3} y="68">"{load.kilos} kg"</text>
    }
  </svg>
}
