import ../../src/summary { Summary }

pub view StatusBadge(quilt: Summary) {
  <span class="badge {quilt.status.tone}">{quilt.status.label}</span>
}
