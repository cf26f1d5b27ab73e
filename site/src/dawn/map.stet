// The map of the chases, drawn like a page of a naturalist's notebook.
import ../art/props { bird_outline, egg_outline, fish_outline, fox_outline }
import ../look { Sign, coat }
import ../rules/beach { dune_line, shore_line }
import ../rules/fox { Name }
import ../rules/plans { Plan }
import ../rules/plover { Pose }
import ../rules/point { Point }
import ../rules/senses { plume_edge, plume_length }
import ../rules/visit { Track }
import ./chart { Caption, Pin }
import ./record { Chase }

// The map begins this far up, so that the names have the land beyond the dunes' crest to
// themselves.
pub const top = -15
pub const map_height = 1040

// `zoom` is how many times it has been enlarged.
pub view ChaseMap(
  plan: Plan,
  nest: Point,
  hollow: Point?,
  eggs: Int,
  chases: [Chase],
  captions: [Caption],
  pins: [Pin],
  is_midway: Bool,
  zoom: F64,
) {
  <svg
    class="map"
    viewBox="0 {top} 2000 {map_height}"
    role="img"
    aria-label="A map of the night's chases"
  >
    <Land/>
    <Scent nest={nest} wind={plan.wind}/>
    if hollow is some(place) { <Hollow place={place}/> }
    <Nest nest={nest} eggs={eggs}/>
    <Trails chases={chases} zoom={zoom}/>
    for caption in captions { <FoxName caption={caption}/> }
    for i, fish in plan.fish key i {
      <path
        d={fish_outline}
        fill={Sign.fish.ink}
        transform="translate({fish.x} {fish.y}) scale(1.4)"
      />
    }
    // The lines all go down first, so that none crosses a number.
    <g class="pin-lines">
      for pin in pins {
        <line x1={pin.doubt.place.x} y1={pin.doubt.place.y} x2={pin.label.x} y2={pin.label.y}/>
      }
    </g>
    for pin in pins { <DoubtPin pin={pin}/> }
    if is_midway and chases.last() is some(latest) { <Counters latest={latest}/> }
  </svg>
}

fn wavy_line(y: F64) -> Text { "M 0 {y} q 50 -12 100 0" + " t 100 0".repeat(19) }

pub view Land() {
  <pattern
    id="stipple"
    width="90"
    height="70"
    patternUnits="userSpaceOnUse"
    patternTransform="rotate(17)"
  >
    <path class="stipple" d="M 8 9 h 2 M 40 22 h 4 M 71 8 h 1 M 22 47 h 3 M 58 58 h 1 M 80 39 h 3"/>
  </pattern>
  <rect class="paper" width={beach.width} height={beach.height}/>
  <rect fill="url(#stipple)" width={beach.width} height={beach.height}/>
  <path class="dunes" d="{wavy_line(dune_line)} V {top} H 0 Z"/>
  for i in 0..27 {
    <path
      class="marram"
      d="M {30 + i * 75} {172 - i * 17 % 30} l -10 -15 m 10 15 v -21 m 0 21 l 11 -16"
    />
  }
  for depth in [25, 55, 85] {
    <path class="sea" d="{wavy_line(shore_line + F64(depth))} V {beach.height} H 0 Z"/>
  }
  for i, boulder in beach.boulders key i {
    <path
      class="boulder"
      d="M -10 -1 L -7 -8 L 1 -10 L 8 -6 L 10 2 L 5 9 L -4 9 Z M -4 5 H 3 M 3 5 L 6 0"
      transform="translate({boulder.center.x} {boulder.center.y}) scale({boulder.radius / 10.0})"
    />
  }
}

pub view Scent(nest: Point, wind: Point) {
  live edge = Point.at_angle(plume_edge.acos()) * plume_length

  <path
    class="scent"
    d="M 0 0 L {@edge.x} {-@edge.y} A {plume_length} {plume_length} 0 0 1 {@edge.x} {@edge.y} Z"
    transform="translate({nest.x} {nest.y}) rotate({wind.angle().to_degrees()})"
  />
}

view Nest(nest: Point, eggs: Int) {
  <g class="nest" transform="translate({nest.x} {nest.y})">
    <circle r="36"/>
    for i in 0..eggs {
      <path d={egg_outline} transform="rotate({35 + i * 90}) translate(15) scale(1.2)"/>
    }
  </g>
}

pub view Hollow(place: Point) {
  <circle class="hollow" cx={place.x} cy={place.y} r="32"/>
}

fn points(places: [Point]) -> Text {
  places.map(place => "{place.x.to_fixed(0)},{place.y.to_fixed(0)}").join(" ")
}

// Her trails all go on top of the foxes' wider ones, so that both show where he walked in her
// track.
view Trails(chases: [Chase], zoom: F64) {
  for past in chases key past.name {
    for i, leg in chart.fox_legs(past.tracks) key i {
      <FoxTrail sign={leg.kind} places={leg.places} zoom={zoom}/>
    }
  }
  for past in chases key past.name {
    for i, leg in chart.bird_legs(past.tracks) key i {
      <BirdTrail pose={leg.kind} places={leg.places} zoom={zoom}/>
    }
  }
}

// A trail's width and its dashes are in pixels, so that they can be made out on a small map, and
// don't swell as it's enlarged.
view FoxTrail(sign: Sign, places: [Point], zoom: F64 = 1.0) {
  <polyline
    class="trail fox course-{sign.name}"
    points={points(places)}
    stroke={sign.ink}
    stroke-width={if sign is :round | :home { 4.5 / zoom } else { 6.0 / zoom }}
    vector-effect="non-scaling-stroke"
  />
}

view BirdTrail(pose: Pose, places: [Point], zoom: F64 = 1.0) {
  <polyline
    class="trail pose-{pose.name}"
    points={points(places)}
    stroke-width={if pose == :limping { 2.5 / zoom } else { 1.5 / zoom }}
    stroke-dasharray={dashes(pose, zoom)}
    vector-effect="non-scaling-stroke"
  />
}

fn dashes(pose: Pose, zoom: F64) -> Text {
  match pose {
    :limping => "none"
    :sound => "0 {4.0 / zoom}"
    :taking_off | :flying => "{6.0 / zoom} {5.0 / zoom}"
  }
}

view FoxName(caption: Caption) {
  <path class="leader" d="M {caption.x} 74 L {caption.start.x} {caption.start.y}"/>
  <text class="name" x={caption.x} y="62">{caption.name.title}</text>
}

// These show where they both were at the moment that the replay has reached.
view Counters(latest: Chase) {
  Track { fox, bird, .. } = latest.tracks.last() else return

  <g class="counters">
    <path
      d={fox_outline}
      fill={coat(latest.name)}
      transform="translate({fox.x} {fox.y}) scale(2.6)"
    />
    <path d={bird_outline} fill="#fffaf0" transform="translate({bird.x} {bird.y}) scale(2.4)"/>
  </g>
}

view DoubtPin(pin: Pin) {
  <g class="pin">
    <circle class="spot" cx={pin.doubt.place.x} cy={pin.doubt.place.y} r="7"/>
    <g transform="translate({pin.label.x} {pin.label.y})"><PinHead pin={pin}/></g>
  </g>
}

// A disc, a diamond, a square and a shield tell whose a pin is, with no need for its color.
table pin_outline(name: Name) -> Str {
  :bracken => "M -25 0 A 25 25 0 0 1 25 0 A 25 25 0 0 1 -25 0 Z"
  :sorrel  => "M 0 -30 L 30 0 L 0 30 L -30 0 Z"
  :flint   => "M -21 -21 H 21 V 21 H -21 Z"
  :ash     => "M -25 -16 H 25 L 16 12 L 0 30 L -16 12 Z"
}

pub view PinHead(pin: Pin) {
  <g class="pin-head">
    <path d={pin_outline(pin.name)} fill={coat(pin.name)}/>
    <text y="10">"{pin.number}"</text>
  </g>
}

const swatch: List<Point> = [Point(8.0, 10.0), Point(52.0, 10.0)]

pub view Legend(has_hollow: Bool) {
  <ul class="legend">
    for sign in Sign.all {
      <li>
        <svg viewBox="0 0 60 20" aria-hidden="true">
          <FoxTrail sign={sign} places={swatch}/>
        </svg>
        {sign.errand}
      </li>
    }
    <PoseKey pose={:limping} label="You, limping"/>
    <PoseKey pose={:sound} label="running"/>
    <PoseKey pose={:flying} label="flying"/>
    if has_hollow {
      <li>
        <svg viewBox="-70 -36 140 72" aria-hidden="true"><Hollow place={Point {}}/></svg>
        "Last summer's scrape"
      </li>
    }
  </ul>
}

view PoseKey(pose: Pose, label: Str) {
  <li>
    <svg viewBox="0 0 60 20" aria-hidden="true">
      <BirdTrail pose={pose} places={swatch}/>
    </svg>
    {label}
  </li>
}
