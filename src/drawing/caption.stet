// The caption under the plan, which has the verdict, a key to the colours and a scale bar.
import markup
import ../audit { Plan }
import ../units
import ./canvas { View, in_pixels, margin, number }
import ./marking { Marker }
import ./palette

// In pixels.
const marker_gap = 20.0  // under the lowest marker
const height = 70.0
const site_key_height = 26.0

// The key has a second row if the plan has a site, that is, surfacing or an obstacle.
pub type Caption { top: F64, has_site_key: Bool }

// It goes under the plan and all of the markers.
pub fn Caption.new(plan: Plan, markers: [Marker], view: View) -> Caption {
  var top = view.bottom()
  for marker in markers {
    top = max(top, in_pixels(marker.frame.bottom()) + marker_gap)
  }

  Caption { top, has_site_key: plan.surfacing is not none or not plan.obstacles.is_empty() }
}

pub fn Caption.bottom(self) -> F64 {
  @top + height + if @has_site_key { site_key_height } else { 0 }
}

pub fn Caption.paint(self, verdict: Str, view: View) -> Html {
  // The scale bar's length is a power of ten.
  var bar = 1
  while F64(bar * 10) * view.scale <= 300 { bar *= 10 }
  second_row: Html = if @has_site_key { site_key() } else { "" }
  """
    <g transform="translate({number(margin)} {number(@top)})">
    <text font-weight="bold">{verdict}</text>
    <rect y="20" width="16" height="16" fill="{palette.key_zone}" stroke="{palette.key_zone_edge}"/><text x="22" y="33">zone</text>
    <rect x="90" y="20" width="16" height="16" fill="{palette.key_illegal_overlap}"/><text x="112" y="33">illegal overlap</text>
    <rect x="245" y="20" width="16" height="16" fill="{palette.intrusion}"/><text x="267" y="33">intrusion</text>
    <path d="M400 23v10h{number(F64(bar) * view.scale)}v-10" fill="none" stroke="{palette.edge}"/>
    <text x="{number(408 + F64(bar) * view.scale)}" y="33">{units.in_metres(bar).without_trailing_zeros()} m</text>
    {second_row}</g>
    """
}

fn site_key() -> Html {
  """
    <rect y="46" width="16" height="16" fill="{palette.area}" stroke="{palette.area_edge}"/><text x="22" y="59">surfacing</text>
    <rect x="120" y="46" width="16" height="16" fill="{palette.obstacle}" stroke="{palette.edge}"/><text x="142" y="59">obstacle</text>
    <rect x="245" y="46" width="16" height="16" fill="{palette.key_unprotected}"/><text x="267" y="59">off, thin, short or poor surfacing</text>

    """
}
