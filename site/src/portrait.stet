// Small pictures that go beside the words.
import ./art/props { egg_outline }
import ./look { Sign, coat }
import ./rules/fox { Name }
import ./rules/life { clutch }

// The style sheet sets his ears differently for each sign, so they can be read without the color.
pub view FoxFace(name: Name, ears: Sign) {
  <svg class="face ears-{ears.name}" viewBox="-60 -62 120 108" aria-hidden="true">
    <g class="ear left"><Ear name={name} ears={ears}/></g>
    <g transform="scale(-1 1)"><g class="ear right"><Ear name={name} ears={ears}/></g></g>
    <path d="M -30 -8 L -42 14 Q -22 24 -7 41 H 7 Q 22 24 42 14 L 30 -8" fill="#fff1dc"/>
    <path
      d="M -38 7 Q -32 -23 0 -23 Q 32 -23 38 7 Q 12 9 6 37 H -6 Q -12 9 -38 7"
      fill={coat(name)}
    />
    <path
      d="M -23 -2 Q -12 -4 -9 7 Q -20 7 -23 -2 M 23 -2 Q 12 -4 9 7 Q 20 7 23 -2"
      fill="#2a1c1c"
    />
    <ellipse cy="37" rx="6.5" ry="5" fill="#2a1c1c"/>
  </svg>
}

view Ear(name: Name, ears: Sign) {
  <path d="M -32 -6 Q -39 -38 -24 -58 Q -6 -42 -4 -10" fill={coat(name)}/>
  <path
    d="M -28 -8 Q -33 -33 -24 -49 Q -12 -36 -10 -10"
    fill={ears.color}
    stroke="#2a1c1c"
    stroke-width="2.5"
  />
}

pub view Eggs(count: Int) {
  <svg class="eggs" viewBox="0 0 72 22" role="img" aria-label="{count} of {clutch} eggs">
    for i in 0..clutch {
      <path
        d={egg_outline}
        class.lost={i >= count}
        transform="translate({9 + i * 18} 11) rotate(90)"
      />
    }
  </svg>
}
