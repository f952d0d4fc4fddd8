// A pot from above, with what the fire is forecast to make of it.
import ../rules/ledger { Neighbor }
import ../rules/outlook { Outlook }
import ../rules/pots { Form, Pot }

// The radius of a pot's body, and that of its mouth, its well or its lid.
table rings(form: Form) -> (Int, Int) {
  :mug    => (42, 35)
  :bowl   => (71, 62)
  :plate  => (101, 68)
  :teapot => (60, 34)
  :jug    => (52, 36)
  :vase   => (61, 32)
}

// A handle or a spout, as a line from the body to the edge of the footprint.
table limbs(form: Form) -> Literal {
  :mug    => "M38 0H47"
  :teapot => "M56 0H77M-56 0H-77"
  :jug    => "M48 0H57"
  else    => ""
}

pub view Footprint(pot: Pot, owner: Neighbor?, outlook: Outlook?) {
  (body, mouth) = rings(pot.form)

  <g class="glaze-{pot.glaze.name}">
    <circle class="reach" r={pot.form.radius - 1}/>
    <circle class="shadow" cx="3" cy="2" r={body}/>
    <path class="limbs" d={limbs(pot.form)} transform="rotate(35)"/>
    <circle class="body" r={body}/>
    <circle r={body} fill="url(#sheen)"/>
    <circle class="mouth" r={mouth}/>
    if outlook is some(seen) {
      <text class="verdict {seen.grade.name}" y="1">
        "{seen.grade.label}{if seen.safety == :at_risk { "?" } else { "" }}"
      </text>
      <text class="heat" y="19">"{seen.heat}°"</text>
    }
    if owner is some(neighbor) {
      <rect class="tag" x="-27" y="-42" width="54" height="21" rx="4"/>
      <text class="owner" y="-26">{neighbor.label}</text>
    }
  </g>
}
