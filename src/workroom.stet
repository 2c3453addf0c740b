// What the quilter sees of all the quilts together.
import server/backend { Staff }
import ./access
import ./state { State }
import ./summary { Summary }

export query all_quilts(staff: Staff, db: State) -> List<Summary> {
  summary.of_all(db, access.all_quilts(db, staff))
}
