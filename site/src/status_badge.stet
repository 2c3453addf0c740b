import ../../src/summary { Summary }

pub view StatusBadge(quilt: Summary) {
  <span class="badges">
    <span class="badge {quilt.status.tone}">{quilt.status.label}</span>
    <WarningBadges quilt={quilt}/>
  </span>
}

pub view WarningBadges(quilt: Summary) {
  if quilt.is_at_risk { <span class="badge danger">"At risk"</span> }
  <LateTopBadge quilt={quilt}/>
}

pub view LateTopBadge(quilt: Summary) {
  if quilt.is_top_late { <span class="badge warning">"Top is late"</span> }
}
