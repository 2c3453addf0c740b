import ../../src/summary { Summary }

pub view StatusBadge(quilt: Summary) {
  <span class="badges">
    <span class="badge {quilt.status.tone}">{quilt.status.label}</span>
    if quilt.is_at_risk { <span class="badge danger">"At risk"</span> }
    <LateBadge quilt={quilt}/>
  </span>
}

pub view LateBadge(quilt: Summary) {
  if quilt.is_top_late { <span class="badge warning">"Top is late"</span> }
}
