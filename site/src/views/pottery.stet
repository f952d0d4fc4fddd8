// Drawings of pots, to scale in millimeters.
import ../rules/pots { Form, Glaze, Pot }

// The origin is the middle of the foot. Handles and spouts stay inside the pot's footprint.
table outline(form: Form) -> Literal {
  :mug    => "M-52-99H26L28-82C64-88 64-20 28-22V-10Q28 0 18 0H-44Q-54 0-54-10Z M28-70V-34C48-34 48-73 28-70Z"
  :bowl   => "M-74-69H74C72-36 54-15 28-8V0H-28V-8C-54-15-72-36-74-69Z"
  :plate  => "M-104-29H104Q94-12 52-6V0H-52V-6Q-94-12-104-29Z"
  :teapot => "M-32 0Q-50-12-55-32C-78-40-72-70-85-92L-72-96C-62-82-64-70-54-68Q-48-92-28-100Q-22-113-6-115C-16-134 16-134 6-115Q22-113 28-100L42-91C96-116 98-30 53-28Q48-10 32 0Z M49-81Q58-62 56-41C80-46 82-94 49-81Z"
  :jug    => "M-42 0C-72-44-68-84-40-118Q-32-146-56-179Q-20-170 20-177L16-158C78-166 72-96 46-70Q50-34 26 0Z M15-145Q14-118 28-104L41-84C56-106 60-150 15-145Z"
  :vase   => "M-30 0C-36-50-64-100-64-146C-64-188-18-192-17-218Q-17-238-30-249H30Q17-238 17-218C18-192 64-188 64-146C64-100 36-50 30 0Z"
}

table bloom(glaze: Glaze) -> Literal {
  :honey   => "url(#bloom-honey)"
  :oatmeal => "url(#bloom-oatmeal)"
  :cobalt  => "url(#bloom-cobalt)"
  :celadon => "url(#bloom-celadon)"
  :tenmoku => "url(#bloom-tenmoku)"
  :oxblood => "url(#bloom-oxblood)"
}

// The paints that every drawing of a pot refers to. The page draws this once.
pub view Paints() {
  <svg class="paints" aria-hidden="true">
    <linearGradient id="sheen">
      <stop offset="0" stop-color="#000" stop-opacity="0.2"/>
      <stop offset="0.27" stop-color="#fff" stop-opacity="0.34"/>
      <stop offset="0.45" stop-color="#fff" stop-opacity="0"/>
      <stop offset="0.5" stop-color="#000" stop-opacity="0"/>
      <stop offset="1" stop-color="#000" stop-opacity="0.32"/>
    </linearGradient>
    <linearGradient id="bare-foot" gradientUnits="userSpaceOnUse" x1="0" y1="-9" x2="0" y2="-7">
      <stop offset="0" stop-color="#c79b6e" stop-opacity="0"/>
      <stop offset="1" stop-color="#c79b6e"/>
    </linearGradient>
    for glaze in Glaze.all {
      <linearGradient id="bloom-{glaze.name}" class="glaze-{glaze.name}" x2="0" y2="1">
        <stop class="bloom-stop" offset="0" stop-opacity="0.95"/>
        <stop class="bloom-stop" offset="0.18" stop-opacity="0.4"/>
        <stop class="bloom-stop" offset="0.6" stop-opacity="0"/>
      </linearGradient>
    }
    <pattern
      id="crystals"
      width="38"
      height="34"
      patternUnits="userSpaceOnUse"
      patternTransform="rotate(20)"
    >
      <path class="crystals" d="M5 6h0M22 11h0M13 23h0M32 27h0M31 3h0"/>
    </pattern>
    <pattern id="cracks" width="70" height="80" patternUnits="userSpaceOnUse">
      <path
        class="cracks"
        d="M20 0 32 22 18 44 28 62 20 80M32 22 54 30 70 20M0 20 8 38 18 44M28 62 50 56"
      />
    </pattern>
  </svg>
}

// A pot from the side, for use inside an <svg>. Once it's fired, the `heat` shows in its glaze.
pub view Profile(pot: Pot, heat: Int? = none) {
  shape = outline(pot.form)

  <g class="glaze-{pot.glaze.name}">
    <path class="body" d={shape}/>
    if heat is some(degrees) { <Finish pot={pot} heat={degrees}/> }
    <path d={shape} fill="url(#bare-foot)"/>
    <path d={shape} fill="url(#sheen)"/>
  </g>
}

// The best heat blooms and crystallizes a glaze. Too little leaves it chalky, and too much burns
// it.
view Finish(pot: Pot, heat: Int) {
  (shape, grade) = (outline(pot.form), pot.glaze.grade_at(heat))

  if grade == :prize {
    <path class="bloom" d={shape} fill={bloom(pot.glaze)}/>
    <path d={shape} fill="url(#crystals)"/>
  }
  if not grade.is_good() {
    <path
      class={if heat > pot.glaze.ideal { "overfired" } else { "underfired" }}
      class.ruined={grade == :waster}
      d={shape}
    />
  }
  if grade == :waster { <path d={shape} fill="url(#cracks)"/> }
}

// A pot from the side, as a picture of its own. The font size around it stands for 100 mm.
pub view Portrait(pot: Pot, heat: Int? = none) {
  (radius, height) = (pot.form.radius + 2, pot.form.height + 2)

  <svg
    class="portrait"
    viewBox="{-radius} {-height} {2 * radius} {height}"
    style.width="{F64(radius) / 50.0}em"
    aria-hidden="true"
  >
    <Profile pot={pot} heat={heat}/>
  </svg>
}
