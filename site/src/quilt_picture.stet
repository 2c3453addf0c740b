// Draws a quilt from the block and the color that its customer chose.
import ../../share/quilt { Block, Color, Details }

// A block is 12 units square. Its main fabric and its accent lie on a plain ground.
table main_patches(block: Block) -> Literal {
  :star         => "M3 3V0L6 3 9 0V3H12L9 6 12 9H9V12L6 9 3 12V9H0L3 6 0 3Z"
  :nine_patch   => "M0 0H4V4H0ZM8 0H12V4H8ZM0 8H4V12H0ZM8 8H12V12H8Z"
  :pinwheel     => "M0 0H6V6ZM12 12H6V6Z"
  :log_cabin    => "M0 0H12V1.5H1.5V12H0ZM3 3H9V4.5H4.5V9H3Z"
  :flying_geese => "M0 3 3 0 6 3ZM0 9 3 6 6 9ZM6 3 9 6 12 3ZM6 9 9 12 12 9Z"
  :churn_dash   => "M4 0V4H0ZM8 0V4H12ZM0 8H4V12ZM12 8H8V12Z"
}

table accent_patches(block: Block) -> Literal {
  :star         => "M6 3 9 6 6 9 3 6Z"
  :nine_patch   => "M4 4H8V8H4Z"
  :pinwheel     => "M12 0V6H6ZM0 12V6H6Z"
  :log_cabin    => "M12 1.5V12H1.5V10.5H10.5V1.5ZM9 4.5V9H4.5V7.5H7.5V4.5Z"
  :flying_geese => "M0 6 3 3 6 6ZM0 12 3 9 6 12ZM6 0 9 3 12 0ZM6 6 9 9 12 6Z"
  :churn_dash   => "M4 2H8V4H4ZM8 4H10V8H8ZM4 8H8V10H4ZM2 4H4V8H2Z"
}

pub view BlockPicture(block: Block, color: Color) {
  <svg class="block fabric-{color.name}" viewBox="0 0 12 12" aria-hidden="true">
    <Patches block={block} x={0} y={0}/>
  </svg>
}

// Nine blocks, with sashing between them.
pub view QuiltPicture(details: Details) {
  <svg class="quilt fabric-{details.color.name}" viewBox="0 0 44 44" aria-hidden="true">
    <rect class="accent" width="44" height="44"/>
    <rect class="binding" width="44" height="44"/>
    for place in 0..9 {
      <Patches block={details.block} x={3 + place % 3 * 13} y={3 + place / 3 * 13}/>
    }
  </svg>
}

view Patches(block: Block, x: Int, y: Int) {
  <g transform="translate({x} {y})">
    <rect class="ground" width="12" height="12"/>
    <path class="main" d={main_patches(block)}/>
    <path class="accent" d={accent_patches(block)}/>
  </g>
}
