// The studio's details: where to bring a top, and whose clock says what day it is.
import calls { Edit }
import text_search
import tzdata
import server/backend { Staff, Tx, User }
import ./saved_schedule
import ./state { Directions, State, Studio }

// The zone is optional only because its field can be cleared.
pub data Settings { directions: Directions, time_zone: Text? }

fn Settings.new(studio: Studio) -> Settings {
  Settings { directions: studio.directions, time_zone: studio.time_zone }
}

export query settings(_user: User, db: State) -> Settings { Settings(db.studio) }

export mutation save(_: Staff, edit db: State, edit tx: Tx, change: Edit<Settings>) -> Settings {
  settings = change.over(Settings(db.studio))
  time_zone = settings.time_zone else ""
  if tzdata.load(time_zone) is none { fail calls.invalid("Choose a time zone from the list.") }
  was = db.today(tx.now).day_number()
  db.studio = Studio { ..db.studio, directions: settings.directions, time_zone }
  today = db.today(tx.now).day_number()

  // A late top's hours may have been promised to others. On a failure, the store undoes the edit.
  if saved_schedule.promised_rows(db.jobs)
      .any(((_, job)) => job.is_top_late(was) and not job.is_top_late(today)) {
    fail calls.invalid(
      "That time zone would turn the date back, and take a late top's promise off hold. Check the top in, or try again tomorrow."
    )
  }

  settings
}

// The first few zones whose names have what was typed, such as "new york".
export query time_zones(_: Staff, typed: Text) -> List<Text> {
  var found = tzdata.names().filter(name => {
    text_search.contains(name.replace("_", " "), typed.replace("_", " "))
  })

  found.truncate(20)
  found
}
