// The whole kiln from the side, in millimeters. The origin is the floor at the firebox's end.
import ../rules/equipment { Chamber }
import ../rules/kiln { Kiln }
import ../rules/pots { Pot }
import ./fire_art { Flame }
import ./pottery { Profile }

pub view KilnSection(
  kiln: Kiln,
  pots: Map<Int, Pot>,
  selected: Int? = none,
  is_burning: Bool = false,
  on.select: Int,
) {
  (width, height) = (kiln.chamber.width, kiln.chamber.height)

  <svg
    class="section"
    class.burning={is_burning}
    viewBox="-110 {-height - 125} {width + 220} {height + 160}"
    role="img"
    aria-label="The kiln from the side, with {kiln.load.size.with_noun("pot", "pots")}"
  >
    <Masonry chamber={kiln.chamber}/>
    for shelf in 0..kiln.shelving.count {
      <g
        class="level"
        role="presentation"
        class.selected={selected == shelf}
        transform="translate(0 {-kiln.elevation(shelf)})"
        on.click={on.select(shelf)}
      >
        <Level kiln={kiln} pots={pots} shelf={shelf}/>
      </g>
    }
    if is_burning { <Blaze chamber={kiln.chamber}/> }
  </svg>
}

view Masonry(chamber: Chamber) {
  (width, height) = (chamber.width, chamber.height)

  <g class="masonry" fill="url(#bricks)">
    <rect x={width + 30} y={-height - 85} width="62" height={height + 110}/>
    <rect x={width + 22} y={-height - 103} width="78" height="22" rx="4"/>
    <path d="M-102 25V-100Q-102-150-30-160V25Z"/>
    <path d="M-42 25V{-height - 25}Q{width / 2} {-height - 175} {width + 42} {-height - 25}V25Z"/>
  </g>
  <rect class="ground" x="-110" y="22" width={width + 220} height="13" rx="6"/>
  <rect class="inside" x="-14" y={-height} width={width + 28} height={height}/>
  <path class="inside" d="M-86 0V-80Q-86-118-13-124V0Z"/>
  <g transform="translate(-50 0) scale(1.5 1.8)"><Flame beat={0}/></g>
}

// One shelf with its posts and its pots, where the origin is on the shelf's top face.
view Level(kiln: Kiln, pots: Map<Int, Pot>, shelf: Int) {
  (width, headroom) = (kiln.chamber.width, kiln.headroom(shelf))
  standing = kiln.load.filter((_, placed) => placed.spot.shelf == shelf).into_list()

  <rect class="room" y={-headroom} width={width} height={headroom}/>
  <rect class="slab" x="-10" width={width + 20} height={kiln.shelving.thickness} rx="3"/>
  if shelf + 1 < kiln.shelving.count {
    <path class="posts" d="M-5 0v{-headroom}M{width + 5} 0v{-headroom}"/>
  }
  for (id, placed) in standing.sorted_by(((_, it)) => it.spot.y) key id {
    pot = pots.get(id) else continue
    <g class="ware" transform="translate({placed.spot.x} 0)"><Profile pot={pot}/></g>
  }
}

view Blaze(chamber: Chamber) {
  (width, height) = (chamber.width, chamber.height)

  <rect class="glow" x="-14" y={-height} width={width + 28} height={height}/>
  for index in 0..6 {
    <g
      class="tongue"
      transform="translate({width * (2 * index + 1) / 12} 0) scale({F64(width) / 170.0} {F64(height * (9 - index)) / 560.0})"
    >
      <Flame beat={index}/>
    </g>
    <circle
      class="smoke"
      cx={width + 61}
      cy={-height - 110}
      r="26"
      style.animation-delay="{-300 * index}ms"
    />
  }
}
