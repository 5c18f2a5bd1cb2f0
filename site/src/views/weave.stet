// How tweed looks: pale, wide and open while it's slack, and dark and close once it's tight.
import ../rules/cloth { felted_length, slackest_length }
import ../rules/tweed { Tweed }

// From 0 for felt to 1 for the slackest cloth.
pub fn slackness(length: F64) -> F64 {
  (length - F64(felted_length)) / F64(slackest_length - felted_length)
}

table hue_and_saturation(tweed: Tweed) -> (Int, Int) {
  :crotal  => (22, 56)
  :heather => (305, 24)
  :minch   => (188, 38)
}

// The patterns that `Swatch` uses. The page needs them once.
pub view Patterns() {
  <svg width="0" height="0" aria-hidden="true">
    <pattern id="herringbone" width="8" height="24" patternUnits="userSpaceOnUse">
      <path
        class="warp"
        d="M-8 0l12 12M0 0l12 12M-4 12l-12 12M4 12l-12 12M12 12l-12 12M20 12l-12 12"
      />
      <path class="weft" d="M-12 0l12 12M-4 0l12 12M4 0l12 12M8 12l-12 12M16 12l-12 12"/>
    </pattern>
    <pattern id="flecks" width="53" height="41" patternUnits="userSpaceOnUse">
      <path class="fleck gorse" d="M6 7l3 2M38 27l3 -2M21 36l2 2"/>
      <path class="fleck sky" d="M29 9l3 -2M11 24l2 2M47 14l2 2"/>
    </pattern>
  </svg>
}

// A piece of tweed, cut to the shape of an SVG path.
pub view Swatch(outline: Str, tweed: Tweed, length: F64) {
  (hue, saturation) = hue_and_saturation(tweed)
  slack = slackness(length)

  <path
    class="dye"
    d={outline}
    fill="hsl({hue} {saturation}% {(20.0 + 32.0 * slack).round_to(1)}%)"
  />
  <path d={outline} fill="url(#herringbone)" opacity={0.2 + 0.8 * slack}/>
  <path d={outline} fill="url(#flecks)"/>
}
